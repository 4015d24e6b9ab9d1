// Finds the places that a claim can see. What's known anywhere else is in no claim, and needn't be
// worked out.
//
// Here a place is live if a path from it gets to a claim. See liveness.stet.

import ../steps { Label, Step }
import ../definitions/meaning { Scene }
import ../definitions/misses { all_pass, any_missed }
import ../lemmas/showing { all_shown }

// For each of these steps, whether the place after it is live.
pub fn live_after_each(steps: [Step], is_end_live: Bool) -> List<Bool> {
  claim result.size == steps.size
  claim every at, is_live in result {
    if at + 1 == steps.size {
      is_live == is_end_live
    } else {
      is_live or is_idle([steps[at + 1]], result[at + 1])
    }
  }

  var live = List.filled(steps.size, is_end_live)
  for at in reverse 1..steps.size { live[at - 1] = is_live_before(steps[at], live[at]) }
  live
}

fn is_start_live(steps: [Step], is_end_live: Bool) -> Bool {
  claim result or is_idle(steps, is_end_live)

  var is_live = is_end_live
  for step in reverse steps { is_live = is_live_before(step, is_live) }

  is_live
}

fn is_live_before(step: Step, is_end_live: Bool) -> Bool {
  claim result or is_idle([step], is_end_live)

  match step {
    :define(_, _) => is_end_live
    :given(_) => is_end_live and not step.is_dead_end()
    // A claim of `true` is settled without a look at what leads to it.
    :show(_, goal) => is_end_live or goal.shape is not :truth(true)
    :branch(_, then, otherwise) =>
      is_start_live(then, is_end_live) or is_start_live(otherwise, is_end_live)
    :aside(turn) | :breakable(turn, _, _) => is_end_live or is_start_live(turn, false)
    :leave(_, _) => false
  }
}

// True if the steps never miss, and never get to a place that's live.
pub spec fn is_idle(steps: [Step], is_end_live: Bool) -> Bool {
  every scene: Scene {
    all_shown(steps, scene)
      and (every label: Label { not any_missed(steps, label, scene) })
      and not (is_end_live and all_pass(steps, scene))
  }
}
