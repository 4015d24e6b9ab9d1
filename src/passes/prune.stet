// Leaves out the parts of a loop that are on no path to its end, such as whatever comes after its
// last break. They may be most of the task, and would be traced again for each loop around them.
//
// Here a place is live if a path from it gets to the end of that loop. See liveness.stet.

import ../../logic { Value }
import ../steps { Step, dead_end }
import ../definitions/meaning { Scene }
import ../definitions/misses { all_pass, any_leaves, passes }
import ../lemmas/mentions { step_mentions, steps_mention }
import ../lemmas/showing { Target }
import ../lemmas/step_sizes { step_size, steps_size }
import ./liveness { Landings, lands_live }

pub fn prune(step: Step) -> Step {
  claim every scene: Scene { passes(result, scene) == passes(step, scene) }
  claim every value: Value {
    if step_mentions(result, value) { step_mentions(step, value) }
  }

  claim step_size(result) <= step_size(step)

  var landings = Landings()
  prune_step(step, true, edit landings) else dead_end()
}

// `is_live` is about the place before the steps.
data Pruned { steps: List<Step>, is_live: Bool }

fn prune_block(steps: [Step], is_end_live: Bool, edit landings: Landings) -> Pruned {
  claim landings == old landings
  claim agree(result.steps, steps, is_end_live, landings)
  claim result.is_live or agree(in_place_of_dead(is_end_live), steps, is_end_live, landings)
  claim is_part_of(result.steps, steps)

  var latest_first = List<Step>(), is_live = is_end_live
  for at, step in reverse steps {
    invariant landings == old landings
    invariant agree(latest_first.reversed(), steps[at..], is_end_live, landings)
    invariant is_live or latest_first == in_place_of_dead(is_end_live)
    invariant is_part_of(latest_first.reversed(), steps[at..])

    spec rest = latest_first.reversed()
    remains = prune_step(step, is_live, edit landings)
    proof pruned_join(steps[at..], remains, is_live, rest, is_end_live, landings)
    is_live = remains is not none
    if remains is some(one) {
      latest_first.push(one)
    } else {
      latest_first = in_place_of_dead(is_end_live)
    }
  }

  Pruned { steps: latest_first.reversed(), is_live }
}

// Returns none if the place before the step is dead.
fn prune_step(step: Step, is_end_live: Bool, edit landings: Landings) -> Step? {
  claim landings == old landings
  claim agree(as_steps(result, is_end_live), [step], is_end_live, landings)
  claim is_part_of(as_steps(result, is_end_live), [step])

  match step {
    :given(_) if step.is_dead_end() => none
    :define(_, _) | :given(_) | :show(_, _) | :aside(_) => if is_end_live { step } else { none }
    :branch(test, then, otherwise) => {
      then_arm = prune_block(then, is_end_live, edit landings)
      otherwise_arm = prune_block(otherwise, is_end_live, edit landings)
      if not then_arm.is_live and not otherwise_arm.is_live { return none }
      Step.branch(test, Frozen.of(then_arm.steps), Frozen.of(otherwise_arm.steps))
    }
    :leave(levels, _) => if lands_live(levels, landings) { step } else { none }
    :breakable(turn, by_test, exit) => {
      landings.push(is_end_live)
      last_turn = prune_block(turn, false, edit landings)
      _ = landings.pop()
      no_turn = prune_block(by_test, is_end_live, edit landings)
      if not last_turn.is_live and not no_turn.is_live { return none }
      Step.breakable(Frozen.of(last_turn.steps), Frozen.of(no_turn.steps), exit)
    }
  }
}

// What stands for steps that get nowhere. It only has to say so if their end is live.
fn in_place_of_dead(is_end_live: Bool) -> List<Step> {
  if is_end_live { [dead_end()] } else { [] }
}

// The rest is only for proofs.

spec fn as_steps(remains: Step?, is_end_live: Bool) -> [Step] {
  if remains is some(one) { [one] } else { in_place_of_dead(is_end_live) }
}

// True if both get to the same places, among those that are live.
spec fn agree(pruned: [Step], steps: [Step], is_end_live: Bool, landings: [Bool]) -> Bool {
  every scene: Scene {
    (not is_end_live or all_pass(pruned, scene) == all_pass(steps, scene))
      and every target: Target {
        if 1 <= target.levels <= landings.size and landings[landings.size - target.levels] {
          any_leaves(pruned, target.levels, target.exit, scene)
            == any_leaves(steps, target.levels, target.exit, scene)
        }
      }
  }
}

spec fn is_part_of(pruned: [Step], steps: [Step]) -> Bool {
  steps_size(pruned) <= steps_size(steps) and every value: Value {
    if steps_mention(pruned, value) { steps_mention(steps, value) }
  }
}

proof fn pruned_join(
  steps: [Step],
  remains: Step?,
  is_live: Bool,
  rest: [Step],
  is_end_live: Bool,
  landings: [Bool],
) {
  spec pruned = if remains is some(one) { [one] + rest } else { in_place_of_dead(is_end_live)[..] }

  require steps.size > 0, agree(as_steps(remains, is_live), [steps[0]], is_live, landings)
  require agree(rest, steps[1..], is_end_live, landings),
    is_live or rest == in_place_of_dead(is_end_live)

  claim agree(pruned, steps, is_end_live, landings)

  split([steps[0]], steps[1..], steps)
  if remains is some(one) { split([one], rest, pruned) }
}

proof fn split(first: [Step], second: [Step], both: [Step]) {
  require both == first + second
  claim every scene: Scene {
    all_pass(both, scene) == (all_pass(first, scene) and all_pass(second, scene))
      and every target: Target {
        any_leaves(both, target.levels, target.exit, scene)
          == (any_leaves(first, target.levels, target.exit, scene)
            or (all_pass(first, scene) and any_leaves(second, target.levels, target.exit, scene)))
      }
  }
}
