// What a task becomes once its variables are replaced with named values.

import ../backward { Kind }
import ../logic { Term, Value, truth }
import ./arrays { same_items_same_array }
import ./meaning { Scene, holds, meaning }
import ./mentions { mentions }
import ./sizes { size_of }

// Which claim a step is to become. The fields are those of a Claim.
pub data Label { kind: Kind, source: Text, jump: Text? = none }

// Steps are listed in the order of the program. Each is known to those that come after it.
pub type Step =
  | define(Value, Term)
  | given(Term)
  | show(Frozen<Label>, Term)  // This becomes a claim.
  | branch(Term, Frozen<List<Step>>, Frozen<List<Step>>)
  | aside(Frozen<List<Step>>)  // What's given in here isn't known afterward.
  // A break, with its levels and the values that it hands to the end of its loop. Only
  // `flatten` is given this case and the next, and it replaces them.
  | leave(Int, List<Handover>)
  // A loop that has a break in it. This has its turn, which is like an aside, what's given if it
  // ends by its test, and its exit, which is the values that its variables have afterward.
  | breakable(Frozen<List<Step>>, Frozen<List<Step>>, Frozen<List<Value>>)

// A variable's value at a break, and the position of the one that it becomes in the loop's exit.
pub data Handover { at: Size, value: Value }

// A step that no path gets past, so that every claim after it is true. It ends each path that jumps
// away, and it stands in for steps that are in a dead place, as liveness.stet has it.
pub fn dead_end() -> Step { :given(truth(false)) }

pub fn Step.is_dead_end(self) -> Bool { self is :given(term) and term.shape is :truth(false) }

// What a definition says, as a term.
pub fn equation(value: Value, term: Term) -> Term {
  claim every scene: Scene {
    holds(result, scene) == (scene.value(value) == meaning(term, scene))
  } by {
    if scene.value(value) is :array(items) {
      same_items_same_array(items, meaning(term, scene).items())
    }
  }

  claim every used: Value {
    mentions(result, used) == (used == value or mentions(term, used))
  }

  claim size_of(result) == 2 + size_of(term)

  Term.of_shape(:apply(:equal, [Term.of_shape(:value(value)), term]))
}

// True if what these steps define and give is so.
pub spec fn all_pass(steps: [Step], scene: Scene) -> Bool {
  every step in steps { passes(step, scene) }
}

pub spec fn passes(step: Step, scene: Scene) -> Bool {
  match step {
    :define(value, term) => scene.value(value) == meaning(term, scene)
    :given(term) => holds(term, scene)
    :show(_, _) | :aside(_) => true
    :branch(test, then, otherwise) => if holds(test, scene) {
      all_pass(then, scene)
    } else {
      all_pass(otherwise, scene)
    }
    :leave(_, _) => false
    :breakable(turn, by_test, exit) => all_pass(by_test, scene) or any_leaves(turn, 1, exit, scene)
  }
}

// True if the steps pass as far as a break that goes this many loops out from them, and the values
// there are those of `exit`.
pub spec fn any_leaves(steps: [Step], levels: Int, exit: [Value], scene: Scene) -> Bool {
  any at in 0..steps.size {
    all_pass(steps[..at], scene) and leaves(steps[at], levels, exit, scene)
  }
}

pub spec fn leaves(step: Step, levels: Int, exit: [Value], scene: Scene) -> Bool {
  match step {
    :define(_, _) | :given(_) | :show(_, _) | :aside(_) => false
    :branch(test, then, otherwise) => if holds(test, scene) {
      any_leaves(then, levels, exit, scene)
    } else {
      any_leaves(otherwise, levels, exit, scene)
    }
    :leave(own, handovers) => own == levels and arrive(handovers, exit, scene)
    :breakable(turn, _, _) => levels > 0 and any_leaves(turn, levels + 1, exit, scene)
  }
}

// Where a break may go, for a claim about every such place.
pub spec data Target { levels: Int, exit: List<Value> }

pub spec fn arrive(handovers: [Handover], exit: [Value], scene: Scene) -> Bool {
  every one in handovers {
    one.at < exit.size and scene.value(exit[one.at]) == scene.value(one.value)
  }
}

// True if what these steps have to show is so, wherever the steps before it pass.
pub spec fn all_shown(steps: [Step], scene: Scene) -> Bool {
  every at in 0..steps.size {
    if all_pass(steps[..at], scene) { is_shown(steps[at], scene) }
  }
}

pub spec fn is_shown(step: Step, scene: Scene) -> Bool {
  match step {
    :define(_, _) | :given(_) | :leave(_, _) => true
    :show(_, goal) => holds(goal, scene)
    :branch(test, then, otherwise) => if holds(test, scene) {
      all_shown(then, scene)
    } else {
      all_shown(otherwise, scene)
    }
    :aside(inner) | :breakable(inner, _, _) => all_shown(inner, scene)
  }
}

// True if a step with this label has something to show that isn't so, where those before it pass.
pub spec fn any_missed(steps: [Step], label: Label, scene: Scene) -> Bool {
  any at in 0..steps.size {
    all_pass(steps[..at], scene) and is_missed(steps[at], label, scene)
  }
}

pub spec fn is_missed(step: Step, label: Label, scene: Scene) -> Bool {
  match step {
    :define(_, _) | :given(_) | :leave(_, _) => false
    :show(own, goal) => label == own and not holds(goal, scene)
    :branch(test, then, otherwise) => if holds(test, scene) {
      any_missed(then, label, scene)
    } else {
      any_missed(otherwise, label, scene)
    }
    :aside(inner) | :breakable(inner, _, _) => any_missed(inner, label, scene)
  }
}

pub spec fn miss_alike(simplified: [Step], steps: [Step], scene: Scene) -> Bool {
  every label: Label {
    any_missed(simplified, label, scene) == any_missed(steps, label, scene)
  }
}

pub proof fn missed_join(first: [Step], second: [Step], label: Label, scene: Scene) {
  claim all_pass(first + second, scene) == (all_pass(first, scene) and all_pass(second, scene))
  claim any_missed(first + second, label, scene)
    == (any_missed(first, label, scene)
      or (all_pass(first, scene) and any_missed(second, label, scene)))
}
