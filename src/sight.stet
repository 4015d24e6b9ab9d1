// Finds the places that a claim can see, which are those that a path to it goes through. What's
// known anywhere else is in no claim, and needn't be worked out.

import ./meaning { Scene }
import ./steps { Label, Step, all_pass, all_shown, any_missed }

// For each of these steps, whether the place after it is seen.
pub fn seen_after_each(steps: [Step], is_end_seen: Bool) -> List<Bool> {
  claim result.size == steps.size
  claim every at, is_seen in result {
    if at + 1 == steps.size {
      is_seen == is_end_seen
    } else {
      is_seen or is_idle([steps[at + 1]], result[at + 1])
    }
  }

  var seen = List.filled(steps.size, is_end_seen)
  for at in reverse 1..steps.size { seen[at - 1] = is_seen_before(steps[at], seen[at]) }
  seen
}

fn is_start_seen(steps: [Step], is_end_seen: Bool) -> Bool {
  claim result or is_idle(steps, is_end_seen)

  var is_seen = is_end_seen
  for step in reverse steps { is_seen = is_seen_before(step, is_seen) }

  is_seen
}

fn is_seen_before(step: Step, is_end_seen: Bool) -> Bool {
  claim result or is_idle([step], is_end_seen)

  match step {
    :define(_, _) => is_end_seen
    :given(term) => is_end_seen and term.shape is not :truth(false)
    // A claim of `true` is settled without a look at what leads to it.
    :show(_, goal) => is_end_seen or goal.shape is not :truth(true)
    :branch(_, then, otherwise) =>
      is_start_seen(then, is_end_seen) or is_start_seen(otherwise, is_end_seen)
    :aside(turn) | :breakable(turn, _, _) => is_end_seen or is_start_seen(turn, false)
    :leave(_, _) => false
  }
}

// True if the steps never miss, and never get to a place that's seen.
pub spec fn is_idle(steps: [Step], is_end_seen: Bool) -> Bool {
  every scene: Scene {
    all_shown(steps, scene)
      and (every label: Label { not any_missed(steps, label, scene) })
      and not (is_end_seen and all_pass(steps, scene))
  }
}
