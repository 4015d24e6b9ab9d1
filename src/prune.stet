// Leaves out the parts of a loop that are on no path to its end, such as whatever comes after its
// last break. They may be most of the task, and would be traced again for each loop around them.

import ../logic { Value, truth }
import ./meaning { Scene }
import ./mentions { step_mentions, steps_mention }
import ./sizes { step_size, steps_size }
import ./steps { Step, Target, all_pass, any_leaves, passes }

pub fn prune(step: Step) -> Step {
  claim every scene: Scene { passes(result, scene) == passes(step, scene) }
  claim every value: Value {
    if step_mentions(result, value) { step_mentions(step, value) }
  }

  claim step_size(result) <= step_size(step)

  var landings = List<Bool>()
  prune_step(step, true, edit landings) else :given(truth(false))
}

// `is_wanted` says whether any path through the steps gets to a place that's wanted.
data Pruned { steps: List<Step>, is_wanted: Bool }

// `is_end_wanted` says whether the place after the steps is on a path to the end of the loop.
// `landings` says the same of the place after each loop around them, from that one inward, and is
// left as it was.
fn prune_block(steps: [Step], is_end_wanted: Bool, edit landings: List<Bool>) -> Pruned {
  claim landings == old landings
  claim agree(result.steps, steps, is_end_wanted, landings)
  claim result.is_wanted or agree(dead_end(is_end_wanted), steps, is_end_wanted, landings)
  claim is_part_of(result.steps, steps)

  var latest_first = List<Step>(), is_wanted = is_end_wanted
  for at, step in reverse steps {
    invariant landings == old landings
    invariant agree(latest_first.reversed(), steps[at..], is_end_wanted, landings)
    invariant is_wanted or latest_first == dead_end(is_end_wanted)
    invariant is_part_of(latest_first.reversed(), steps[at..])

    spec rest = latest_first.reversed()
    kept = prune_step(step, is_wanted, edit landings)
    proof pruned_join(steps[at..], kept, is_wanted, rest, is_end_wanted, landings)
    is_wanted = kept is not none
    if kept is some(one) { latest_first.push(one) } else { latest_first = dead_end(is_end_wanted) }
  }

  Pruned { steps: latest_first.reversed(), is_wanted }
}

// Returns none if no path through the step gets to a place that's wanted.
fn prune_step(step: Step, is_end_wanted: Bool, edit landings: List<Bool>) -> Step? {
  claim landings == old landings
  claim agree(or_dead_end(result, is_end_wanted), [step], is_end_wanted, landings)
  claim is_part_of(or_dead_end(result, is_end_wanted), [step])

  match step {
    :given(term) if term.shape is :truth(false) => none
    :define(_, _) | :given(_) | :show(_, _) | :aside(_) => if is_end_wanted { step } else { none }
    :branch(test, then, otherwise) => {
      then_arm = prune_block(then, is_end_wanted, edit landings)
      otherwise_arm = prune_block(otherwise, is_end_wanted, edit landings)
      if not then_arm.is_wanted and not otherwise_arm.is_wanted { return none }
      Step.branch(test, Frozen.of(then_arm.steps), Frozen.of(otherwise_arm.steps))
    }
    :leave(levels, _) => if lands_well(levels, landings) { step } else { none }
    :breakable(turn, by_test, exit) => {
      landings.push(is_end_wanted)
      last_turn = prune_block(turn, false, edit landings)
      _ = landings.pop()
      no_turn = prune_block(by_test, is_end_wanted, edit landings)
      if not last_turn.is_wanted and not no_turn.is_wanted { return none }
      Step.breakable(Frozen.of(last_turn.steps), Frozen.of(no_turn.steps), exit)
    }
  }
}

// True if a break of so many levels lands in a place that's wanted.
fn lands_well(levels: Int, landings: [Bool]) -> Bool {
  1 <= levels <= landings.size and landings[landings.size - levels]
}

// What stands for steps that get nowhere. It only has to say so if their end is wanted.
fn dead_end(is_end_wanted: Bool) -> List<Step> {
  if is_end_wanted { [:given(truth(false))] } else { [] }
}

// The rest is only for proofs.

spec fn or_dead_end(kept: Step?, is_end_wanted: Bool) -> [Step] {
  if kept is some(one) { [one] } else { dead_end(is_end_wanted) }
}

// True if both get to the same places, among those that are wanted.
spec fn agree(pruned: [Step], steps: [Step], is_end_wanted: Bool, landings: [Bool]) -> Bool {
  every scene: Scene {
    (not is_end_wanted or all_pass(pruned, scene) == all_pass(steps, scene))
      and every target: Target {
        if 1 <= target.levels <= landings.size and landings[landings.size - target.levels] {
          any_leaves(pruned, target.levels, target.exit, scene)
            == any_leaves(steps, target.levels, target.exit, scene)
        }
      }
  }
}

spec fn is_part_of(pruned: [Step], steps: [Step]) -> Bool {
  steps_size(pruned) <= steps_size(steps) and every value: Value {
    if steps_mention(pruned, value) { steps_mention(steps, value) }
  }
}

proof fn pruned_join(
  steps: [Step],
  kept: Step?,
  is_wanted: Bool,
  rest: [Step],
  is_end_wanted: Bool,
  landings: [Bool],
) {
  spec pruned = if kept is some(one) { [one] + rest } else { dead_end(is_end_wanted)[..] }

  require steps.size > 0, agree(or_dead_end(kept, is_wanted), [steps[0]], is_wanted, landings)
  require agree(rest, steps[1..], is_end_wanted, landings),
    is_wanted or rest == dead_end(is_end_wanted)

  claim agree(pruned, steps, is_end_wanted, landings)

  split([steps[0]], steps[1..], steps)
  if kept is some(one) { split([one], rest, pruned) }
}

proof fn split(first: [Step], second: [Step], both: [Step]) {
  require both == first + second
  claim every scene: Scene {
    all_pass(both, scene) == (all_pass(first, scene) and all_pass(second, scene))
      and every target: Target {
        any_leaves(both, target.levels, target.exit, scene)
          == (any_leaves(first, target.levels, target.exit, scene)
            or (all_pass(first, scene) and any_leaves(second, target.levels, target.exit, scene)))
      }
  }
}
