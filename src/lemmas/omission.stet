// The lemmas that show that leaving out a definition never makes a true claim false.
//
// Take any values that fit the facts that remain. Going forward, give each value that was left
// out the one that its definition says. That disturbs nothing before it, since it's fresh, and no
// later fact, since none needed it. So all the steps then pass.

import ../../logic { Term, Value }
import ../steps { Step }
import ../definitions/meaning { Naming, Scene, holds, meaning }
import ../definitions/misses { all_pass, passes }
import ./mentions { are_fresh, mentions, step_defines, step_mentions, steps_define }
import ./renaming { same_meaning, same_step }

// True if the steps pass under this naming, which only changes values that they define and that
// aren't needed.
spec fn completes(naming: Naming, scene: Scene, steps: [Step], needed: Set<Value>) -> Bool {
  all_pass(steps, scene.renamed(naming)) and every value: Value {
    if needed.has(value) or not steps_define(steps, value) {
      scene.renamed(naming).value(value) == scene.value(value)
    }
  }
}

spec fn can_pass(scene: Scene, steps: [Step], needed: Set<Value>) -> Bool {
  any naming: Naming { completes(naming, scene, steps, needed) }
}

// True if the fact says all that the steps do about the values that are needed.
pub spec fn sums_up(fact: Term?, steps: [Step], needed: Set<Value>) -> Bool {
  every scene: Scene {
    if fact is some(term) and not holds(term, scene) {
      true
    } else {
      can_pass(scene, steps, needed)
    }
  }
}

pub spec fn all_sum_up(facts: [Term], steps: [Step], needed: Set<Value>) -> Bool {
  every scene: Scene {
    if facts.all(fact => holds(fact, scene)) { can_pass(scene, steps, needed) }
  }
}

pub spec fn is_within(term: Term, values: Set<Value>) -> Bool {
  every value: Value {
    if mentions(term, value) { values.has(value) }
  }
}

pub spec fn is_subset(some_values: Set<Value>, values: Set<Value>) -> Bool {
  every value: Value {
    if some_values.has(value) { values.has(value) }
  }
}

pub proof fn nothing_to_sum_up(needed: Set<Value>) {
  claim all_sum_up([], [], needed)

  prove every scene: Scene { completes(scene.naming, scene, [], needed) }
}

// A step needs no new values wherever it already passes.
pub proof fn step_stated(fact: Term?, step: Step, needed: Set<Value>) {
  require every scene: Scene {
    passes(step, scene) or (fact is some(term) and not holds(term, scene))
  }

  claim sums_up(fact, [step], needed)

  prove every scene: Scene {
    if passes(step, scene) { completes(scene.naming, scene, [step], needed) }
  }
}

pub proof fn definition_left_out(step: Step, needed: Set<Value>) {
  require are_fresh([step]), step is :define(value, _) and not needed.has(value)
  claim sums_up(none, [step], needed)

  prove every scene: Scene { can_pass(scene, [step], needed) } by {
    if step is :define(value, term) {
      naming = Naming.set(scene.naming, value.variable, value.version, meaning(term, scene))
      same_meaning(term, scene, naming)
    }
  }
}

pub proof fn branch_summed_up(
  fact: Term,
  step: Step,
  then_fact: Term,
  otherwise_fact: Term,
  needed: Set<Value>,
  more_needed: Set<Value>,
) {
  require are_fresh([step]), is_subset(needed, more_needed)
  require step is :branch(test, then, otherwise)
    and sums_up(then_fact, then, needed)
    and sums_up(otherwise_fact, otherwise, more_needed)
    and every scene: Scene {
      holds(fact, scene)
        == holds(if holds(test, scene) { then_fact } else { otherwise_fact }, scene)
    }

  claim sums_up(fact, [step], needed)

  prove every scene: Scene {
    if holds(fact, scene) { can_pass(scene, [step], needed) }
  } by {
    if step is :branch(test, then, otherwise) {
      arm = if holds(test, scene) { then } else { otherwise }
      prove can_pass(scene, arm, needed)
      prove every naming: Naming {
        if completes(naming, scene, arm, needed) { completes(naming, scene, [step], needed) }
      } by {
        same_meaning(test, scene, naming)
      }
    }
  }
}

// `needed_later` has the values that are needed after all the steps, and those that the later
// steps' facts mention.
pub proof fn one_more_summed_up(
  steps: [Step],
  fact: Term?,
  later: [Term],
  needed_later: Set<Value>,
  needed: Set<Value>,
) {
  spec facts = if fact is some(term) { later + [term] } else { later }

  require steps.size > 0, are_fresh(steps), is_subset(needed, needed_later)
  require sums_up(fact, [steps[0]], needed_later), all_sum_up(later, steps[1..], needed)
  require every term in later { is_within(term, needed_later) }

  claim all_sum_up(facts, steps, needed)

  prove every scene: Scene {
    if facts.all(term => holds(term, scene)) { can_pass(scene, steps, needed) }
  } by {
    prove every naming: Naming {
      if completes(naming, scene, [steps[0]], needed_later) { can_pass(scene, steps, needed) }
    } by {
      middle = scene.renamed(naming)
      prove every term in later { holds(term, middle) } by { same_meaning(term, scene, naming) }
      prove every last: Naming {
        if completes(last, middle, steps[1..], needed) { completes(last, scene, steps, needed) }
      } by {
        prove every value: Value {
          steps_define(steps, value)
              == (step_defines(steps[0], value) or steps_define(steps[1..], value))
            and not (step_mentions(steps[0], value) and steps_define(steps[1..], value))
        }

        same_step(steps[0], middle, last)
      }
    }
  }
}

// A counterexample to a claim gives one to the steps that it was made from.
pub proof fn counterexample_restored(fact: Term, path: [Step], goal: Term, needed: Set<Value>) {
  require sums_up(fact, path, needed), is_within(goal, needed)
  claim every scene: Scene {
    if holds(fact, scene) and not holds(goal, scene) {
      any naming: Naming {
        all_pass(path, scene.renamed(naming)) and not holds(goal, scene.renamed(naming))
      }
    }
  }

  prove every scene: Scene {
    every naming: Naming {
      if completes(naming, scene, path, needed) {
        holds(goal, scene.renamed(naming)) == holds(goal, scene)
      }
    }
  } by {
    if completes(naming, scene, path, needed) { same_meaning(goal, scene, naming) }
  }
}
