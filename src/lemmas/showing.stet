// What it means for steps to show all that they have to, and the other words that proofs about
// steps share.

import ../../logic { Value }
import ../steps { Label, Step }
import ../definitions/meaning { Scene, holds }
import ../definitions/misses { all_pass, any_missed }

// Where a break may go, for a claim about every such place.
pub spec data Target { levels: Int, exit: List<Value> }

// True if what these steps have to show is so, wherever the steps before it pass.
pub spec fn all_shown(steps: [Step], scene: Scene) -> Bool {
  every at in 0..steps.size {
    if all_pass(steps[..at], scene) { is_shown(steps[at], scene) }
  }
}

pub spec fn is_shown(step: Step, scene: Scene) -> Bool {
  match step {
    :define(_, _) | :given(_) | :leave(_, _) => true
    :show(_, goal) => holds(goal, scene)
    :branch(test, then, otherwise) => if holds(test, scene) {
      all_shown(then, scene)
    } else {
      all_shown(otherwise, scene)
    }
    :aside(inner) | :breakable(inner, _, _) => all_shown(inner, scene)
  }
}

pub spec fn miss_alike(simplified: [Step], steps: [Step], scene: Scene) -> Bool {
  every label: Label {
    any_missed(simplified, label, scene) == any_missed(steps, label, scene)
  }
}

pub proof fn missed_join(first: [Step], second: [Step], label: Label, scene: Scene) {
  claim all_pass(first + second, scene) == (all_pass(first, scene) and all_pass(second, scene))
  claim any_missed(first + second, label, scene)
    == (any_missed(first, label, scene)
      or (all_pass(first, scene) and any_missed(second, label, scene)))
}
