// What it means for steps to miss, and for a claim to be false. The promise that simplifying
// changes no verdict compares the two.

import ../../backward { Claim }
import ../../logic { Value }
import ../steps { Handover, Label, Step }
import ./labels { label_of }
import ./meaning { Naming, Scene, World, holds, meaning }

// True if what these steps define and give is so.
pub spec fn all_pass(steps: [Step], scene: Scene) -> Bool {
  every step in steps { passes(step, scene) }
}

pub spec fn passes(step: Step, scene: Scene) -> Bool {
  match step {
    :define(value, term) => scene.value(value) == meaning(term, scene)
    :given(term) => holds(term, scene)
    :show(_, _) | :aside(_) => true
    :branch(test, then, otherwise) => if holds(test, scene) {
      all_pass(then, scene)
    } else {
      all_pass(otherwise, scene)
    }
    :leave(_, _) => false
    :breakable(turn, by_test, exit) => all_pass(by_test, scene) or any_leaves(turn, 1, exit, scene)
  }
}

// True if the steps pass as far as a break that goes this many loops out from them, and the values
// there are those of `exit`.
pub spec fn any_leaves(steps: [Step], levels: Int, exit: [Value], scene: Scene) -> Bool {
  any at in 0..steps.size {
    all_pass(steps[..at], scene) and leaves(steps[at], levels, exit, scene)
  }
}

pub spec fn leaves(step: Step, levels: Int, exit: [Value], scene: Scene) -> Bool {
  match step {
    :define(_, _) | :given(_) | :show(_, _) | :aside(_) => false
    :branch(test, then, otherwise) => if holds(test, scene) {
      any_leaves(then, levels, exit, scene)
    } else {
      any_leaves(otherwise, levels, exit, scene)
    }
    :leave(own, handovers) => own == levels and arrive(handovers, exit, scene)
    :breakable(turn, _, _) => levels > 0 and any_leaves(turn, levels + 1, exit, scene)
  }
}

pub spec fn arrive(handovers: [Handover], exit: [Value], scene: Scene) -> Bool {
  every one in handovers {
    one.at < exit.size and scene.value(exit[one.at]) == scene.value(one.value)
  }
}

// True if a step with this label has something to show that isn't so, where those before it pass.
pub spec fn any_missed(steps: [Step], label: Label, scene: Scene) -> Bool {
  any at in 0..steps.size {
    all_pass(steps[..at], scene) and is_missed(steps[at], label, scene)
  }
}

pub spec fn is_missed(step: Step, label: Label, scene: Scene) -> Bool {
  match step {
    :define(_, _) | :given(_) | :leave(_, _) => false
    :show(own, goal) => label == own and not holds(goal, scene)
    :branch(test, then, otherwise) => if holds(test, scene) {
      any_missed(then, label, scene)
    } else {
      any_missed(otherwise, label, scene)
    }
    :aside(inner) | :breakable(inner, _, _) => any_missed(inner, label, scene)
  }
}

pub spec fn any_false(claims: [Claim], label: Label, scene: Scene) -> Bool {
  claims.any(one => label_of(one) == label and not one.is_true(scene))
}

pub spec fn has_false_claim(claims: [Claim], label: Label, world: World) -> Bool {
  any naming: Naming { any_false(claims, label, Scene { world, naming }) }
}

pub spec fn can_miss(steps: [Step], label: Label, world: World) -> Bool {
  any naming: Naming { any_missed(steps, label, Scene { world, naming }) }
}
