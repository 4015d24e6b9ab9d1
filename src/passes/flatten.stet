// Replaces each loop that has a break with an aside for its turn, and a fact about how it ended.
// The passes that follow then know nothing of breaks.
//
// That fact repeats the loops inside this one, so it's only made where a claim can see it.

import ../../logic { Value, Variable }
import ../steps { Label, Step, dead_end }
import ../definitions/meaning { Naming, Scene, World }
import ../definitions/misses { all_pass, any_missed, can_miss, passes }
import ../lemmas/mentions { are_fresh, is_fresh_in, steps_define, steps_mention }
import ../lemmas/renaming { same_steps }
import ../lemmas/showing { all_shown }
import ../lemmas/step_labels { step_labels, steps_labels }
import ../lemmas/step_sizes { breakables_in, no_peak, peak_in, peak_join, step_size, steps_size }
import ./names { Names, names_can_hold }
import ./prune { prune }
import ./sight { is_idle, live_after_each }
import ./ways_out { condition_to_pass }

// The names that this needs are later versions of `reached`, a boolean that the task doesn't write.
pub fn flatten(steps: [Step], reached: Variable) -> List<Step> {
  proved require every value: Value {
    if steps_mention(steps, value) and value.variable == reached { value.version <= 0 }
  }

  claim every world: World {
    if every naming: Naming { all_shown(result, Scene { world, naming }) } {
      every naming: Naming { all_shown(steps, Scene { world, naming }) }
    }
  }

  claim every world: World {
    every label: Label {
      can_miss(result, label, world) == can_miss(steps, label, world)
    }
  }

  claim if are_fresh(steps) { are_fresh(result) }
  claim steps_labels(result) == steps_labels(steps)
  claim peak_in(result) <= 3 * peak_in(steps) + breakables_in(steps)

  var names = Names(reached)
  spec no_names = names
  flat = flatten_block(steps, false, edit names)
  proof names_are_harmless(flat, steps, no_names, names)
  flat
}

// As in sight.stet, a place is live if a claim can see it.
fn flatten_block(steps: [Step], is_end_live: Bool, edit names: Names) -> List<Step> {
  proved require has_no_names(steps, names)
  claim names.extend(old names)
  claim stands_for(result, steps, is_end_live, old names, names)
  claim stays_fresh(result, steps, old names, names)
  claim steps_labels(result) == steps_labels(steps)
  claim stays_small(result, steps)

  live = live_after_each(steps, is_end_live)
  var flat = List<Step>()
  for at, step in steps {
    // The flat steps so far stand for those that are done, and keep their definitions fresh.
    invariant stands_for(flat, steps[..at], at == 0 or live[at - 1], old names, names)
    invariant stays_fresh(flat, steps[..at], old names, names)
    invariant steps_labels(flat) == steps_labels(steps[..at])
    invariant stays_small(flat, steps[..at])

    spec middle = names
    more = flatten_step(step, live[at], edit names)
    proof flat_join(
      flat,
      more,
      steps[..at],
      [step],
      at == 0 or live[at - 1],
      live[at],
      old names,
      middle,
      names,
    )
    proof peak_join(flat, more)
    flat.append(more)
  }

  flat
}

fn flatten_step(step: Step, is_end_live: Bool, edit names: Names) -> List<Step> {
  proved require has_no_names([step], names)
  claim names.extend(old names)
  claim stands_for(result, [step], is_end_live, old names, names)
  claim stays_fresh(result, [step], old names, names)
  claim steps_labels(result) == step_labels(step)
  claim stays_small(result, [step])

  match step {
    :define(_, _) | :given(_) | :show(_, _) => [step]
    :branch(test, then, otherwise) => {
      flat_then = flatten_block(then, is_end_live, edit names)
      flat_otherwise = flatten_block(otherwise, is_end_live, edit names)
      [:branch(test, Frozen.of(flat_then), Frozen.of(flat_otherwise))]
    }
    :aside(inner) => [:aside(Frozen.of(flatten_block(inner, false, edit names)))]
    // To the claims inside a loop, a break is just a dead end.
    :leave(_, _) => [dead_end()]
    :breakable(turn, _, _) => {
      aside = Step.aside(Frozen.of(flatten_block(turn, false, edit names)))

      // If no claim can see the place after this loop, then each later one that depends on it
      // either shows `true` or is past another dead end. Those are true whatever is given here, so
      // a dead end hides no false claim, and saves working out how the loop ended.
      if not is_end_live { return [aside, dead_end()] }

      spec middle = names
      ending = given_to_pass(step, edit names)
      proof loop_is_flat(step, aside, ending, old names, middle, names)
      proof no_peak(ending)
      proof peak_join([aside], ending)
      [aside] + ending
    }
  }
}

// Gives that the step has passed, after defining the names that this needs.
fn given_to_pass(step: Step, edit names: Names) -> List<Step> {
  proved require has_no_names([step], names)
  claim names.extend(old names)
  claim passes_for(result, step, old names, names)
  claim steps_labels(result) == []
  claim steps_size(result) <= 3 * step_size(step) + 1

  earlier = names.definitions.size
  last = Step.given(condition_to_pass(prune(step), edit names))
  names.since(earlier) + [last]
}

// The rest is only for proofs.

spec fn has_no_names(steps: [Step], names: Names) -> Bool {
  every value: Value { not (steps_mention(steps, value) and names.is_name(value)) }
}

// True if the flat steps pass or miss only where the others do, and do so wherever the new names
// hold. They needn't pass if no claim can tell.
spec fn stands_for(
  flat: [Step],
  steps: [Step],
  is_end_live: Bool,
  earlier: Names,
  names: Names,
) -> Bool {
  every scene: Scene {
    (all_pass(steps, scene) or not all_pass(flat, scene))
      and (every label: Label {
        any_missed(steps, label, scene) or not any_missed(flat, label, scene)
      })
      and (not names.hold_since(earlier, scene) or are_alike(flat, steps, is_end_live, scene))
  }
}

spec fn are_alike(flat: [Step], steps: [Step], is_end_live: Bool, scene: Scene) -> Bool {
  (not is_end_live or all_pass(flat, scene) == all_pass(steps, scene))
    and all_shown(flat, scene) == all_shown(steps, scene)
    and every label: Label {
      any_missed(flat, label, scene) == any_missed(steps, label, scene)
    }
}

// True if the flat steps add only names, and define each of them before it's used.
spec fn stays_fresh(flat: [Step], steps: [Step], earlier: Names, names: Names) -> Bool {
  every value: Value {
    if names.is_name(value) {
      is_fresh_in(flat, value)
        and not (steps_mention(flat, value) and names.lack(value))
        and not (steps_define(flat, value) and earlier.have(value))
    } else {
      (is_fresh_in(flat, value) or not is_fresh_in(steps, value))
        and (steps_mention(steps, value) or not steps_mention(flat, value))
        and (steps_define(steps, value) or not steps_define(flat, value))
    }
  }
}

// A claim is either inside a loop or after it, so it never has both the turn and the fact that
// repeats it.
spec fn stays_small(flat: [Step], steps: [Step]) -> Bool {
  steps_size(flat) <= 3 * steps_size(steps) + breakables_in(steps)
    and peak_in(flat) <= 3 * peak_in(steps) + breakables_in(steps)
}

// True if the flat steps show nothing, define only new names, and pass where the step and they do.
spec fn passes_for(flat: [Step], step: Step, earlier: Names, names: Names) -> Bool {
  (every one in flat { one is :define(_, _) | :given(_) })
    and (every scene: Scene {
      all_pass(flat, scene) == (passes(step, scene) and names.hold_since(earlier, scene))
    })
    and every value: Value {
      is_fresh_in(flat, value)
        and (not steps_mention(flat, value) or steps_mention([step], value) or names.have(value))
        and (not steps_define(flat, value) or earlier.lack(value))
    }
}

proof fn flat_join(
  first: [Step],
  second: [Step],
  steps: [Step],
  more: [Step],
  is_middle_live: Bool,
  is_end_live: Bool,
  earlier: Names,
  middle: Names,
  names: Names,
) {
  require middle.extend(earlier), names.extend(middle)
  require is_middle_live or is_idle(more, is_end_live)
  require stands_for(first, steps, is_middle_live, earlier, middle),
    stands_for(second, more, is_end_live, middle, names)
  require stays_fresh(first, steps, earlier, middle), stays_fresh(second, more, middle, names)
  claim stands_for(first + second, steps + more, is_end_live, earlier, names)
  claim stays_fresh(first + second, steps + more, earlier, names)

  prove every scene: Scene {
    every label: Label {
      any_missed(first + second, label, scene)
          == (any_missed(first, label, scene)
            or (all_pass(first, scene) and any_missed(second, label, scene)))
        and any_missed(steps + more, label, scene)
          == (any_missed(steps, label, scene)
            or (all_pass(steps, scene) and any_missed(more, label, scene)))
    }
  }
}

proof fn loop_is_flat(
  step: Step,
  aside: Step,
  ending: [Step],
  earlier: Names,
  middle: Names,
  names: Names,
) {
  require middle.extend(earlier), names.extend(middle), has_no_names([step], names)
  require step is :breakable(turn, _, _)
    and aside is :aside(flat)
    and stands_for(flat, turn, false, earlier, middle)
    and stays_fresh(flat, turn, earlier, middle)
  require passes_for(ending, step, middle, names)
  claim stands_for([aside] + ending, [step], true, earlier, names)
  claim stays_fresh([aside] + ending, [step], earlier, names)
}

// Any values can be completed so that the names hold, and the steps can't tell the difference.
proof fn names_are_harmless(flat: [Step], steps: [Step], no_names: Names, names: Names) {
  require has_no_names(steps, names), stands_for(flat, steps, false, no_names, names)
  claim every world: World {
    every naming: Naming {
      any completed: Naming {
        is_like(flat, Scene { world, naming: completed }, steps, Scene { world, naming })
      }
    }
  }

  prove every world: World {
    every naming: Naming {
      scene = Scene { world, naming }
      is_like(
        flat,
        Scene { world, naming: names.completed(scene, names.definitions.size) },
        steps,
        scene,
      )
    }
  } by {
    start = Scene { world, naming }
    completed = names.completed(start, names.definitions.size)
    names_can_hold(names, start, names.definitions.size)
    same_steps(steps, start, completed)
    prove names.hold_since(no_names, start.renamed(completed))
  }
}

spec fn is_like(flat: [Step], completed: Scene, steps: [Step], scene: Scene) -> Bool {
  all_shown(flat, completed) == all_shown(steps, scene) and every label: Label {
    any_missed(flat, label, completed) == any_missed(steps, label, scene)
  }
}
