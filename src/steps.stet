// What a task becomes once its variables are replaced with named values.

import ../backward { Kind }
import ../logic { Term, Value, truth }
import ./definitions/arrays { same_items_same_array }
import ./definitions/meaning { Scene, holds, meaning }
import ./definitions/sizes { size_of }
import ./lemmas/mentions { mentions }

// Which claim a step is to become. The fields are those of a Claim.
pub data Label { kind: Kind, source: Text, jump: Text? = none }

// Steps are listed in the order of the program. Each is known to those that come after it.
pub type Step =
  | define(Value, Term)
  | given(Term)
  | show(Frozen<Label>, Term)  // This becomes a claim.
  | branch(Term, Frozen<List<Step>>, Frozen<List<Step>>)
  | aside(Frozen<List<Step>>)  // What's given in here isn't known afterward.
  // A break, with its levels and the values that it hands to the end of its loop. Only
  // `flatten` is given this case and the next, and it replaces them.
  | leave(Int, List<Handover>)
  // A loop that has a break in it. This has its turn, which is like an aside, what's given if it
  // ends by its test, and its exit, which is the values that its variables have afterward.
  | breakable(Frozen<List<Step>>, Frozen<List<Step>>, Frozen<List<Value>>)

// A variable's value at a break, and the position of the one that it becomes in the loop's exit.
pub data Handover { at: Size, value: Value }

// A step that no path gets past, so that every claim after it is true. It ends each path that jumps
// away, and it stands in for steps that are in a dead place, as liveness.stet has it.
pub fn dead_end() -> Step { :given(truth(false)) }

pub fn Step.is_dead_end(self) -> Bool { self is :given(term) and term.shape is :truth(false) }

// What a definition says, as a term.
pub fn equation(value: Value, term: Term) -> Term {
  claim every scene: Scene {
    holds(result, scene) == (scene.value(value) == meaning(term, scene))
  } by {
    if scene.value(value) is :array(items) {
      same_items_same_array(items, meaning(term, scene).items())
    }
  }

  claim every used: Value {
    mentions(result, used) == (used == value or mentions(term, used))
  }

  claim size_of(result) == 2 + size_of(term)

  Term.of_shape(:apply(:equal, [Term.of_shape(:value(value)), term]))
}
