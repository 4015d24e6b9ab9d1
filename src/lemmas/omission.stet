// The lemmas that show that leaving out a definition never makes a true claim false.
//
// Take any values that fit the facts that were kept. Going forward, give each value that was left
// out the one that its definition says. That disturbs nothing before it, since it's fresh, and no
// later fact, since none needed it. So all the steps then pass.

import ../../logic { Term, Value }
import ../steps { Step }
import ../definitions/meaning { Naming, Scene, holds, meaning }
import ../definitions/misses { all_pass, passes }
import ./mentions { are_fresh, mentions, step_defines, step_mentions, steps_define }
import ./renaming { same_meaning, same_step }

// True if the steps pass under this naming, which only changes values that they define and that
// aren't kept.
spec fn completes(naming: Naming, scene: Scene, steps: [Step], kept: Set<Value>) -> Bool {
  all_pass(steps, scene.renamed(naming)) and every value: Value {
    if kept.has(value) or not steps_define(steps, value) {
      scene.renamed(naming).value(value) == scene.value(value)
    }
  }
}

spec fn can_pass(scene: Scene, steps: [Step], kept: Set<Value>) -> Bool {
  any naming: Naming { completes(naming, scene, steps, kept) }
}

// True if the fact says all that the steps do about the values that are kept.
pub spec fn sums_up(fact: Term?, steps: [Step], kept: Set<Value>) -> Bool {
  every scene: Scene {
    if fact is some(term) and not holds(term, scene) { true } else { can_pass(scene, steps, kept) }
  }
}

pub spec fn all_sum_up(facts: [Term], steps: [Step], kept: Set<Value>) -> Bool {
  every scene: Scene {
    if facts.all(fact => holds(fact, scene)) { can_pass(scene, steps, kept) }
  }
}

pub spec fn is_within(term: Term, values: Set<Value>) -> Bool {
  every value: Value {
    if mentions(term, value) { values.has(value) }
  }
}

pub spec fn is_subset(some_values: Set<Value>, values: Set<Value>) -> Bool {
  every value: Value {
    if some_values.has(value) { values.has(value) }
  }
}

pub proof fn nothing_to_sum_up(kept: Set<Value>) {
  claim all_sum_up([], [], kept)

  prove every scene: Scene { completes(scene.naming, scene, [], kept) }
}

// A step needs no new values wherever it already passes.
pub proof fn step_kept(fact: Term?, step: Step, kept: Set<Value>) {
  require every scene: Scene {
    passes(step, scene) or (fact is some(term) and not holds(term, scene))
  }

  claim sums_up(fact, [step], kept)

  prove every scene: Scene {
    if passes(step, scene) { completes(scene.naming, scene, [step], kept) }
  }
}

pub proof fn definition_left_out(step: Step, kept: Set<Value>) {
  require are_fresh([step]), step is :define(value, _) and not kept.has(value)
  claim sums_up(none, [step], kept)

  prove every scene: Scene { can_pass(scene, [step], kept) } by {
    if step is :define(value, term) {
      naming = Naming.set(scene.naming, value.variable, value.version, meaning(term, scene))
      same_meaning(term, scene, naming)
    }
  }
}

pub proof fn branch_summed_up(
  fact: Term,
  step: Step,
  then_fact: Term,
  otherwise_fact: Term,
  kept: Set<Value>,
  more_kept: Set<Value>,
) {
  require are_fresh([step]), is_subset(kept, more_kept)
  require step is :branch(test, then, otherwise)
    and sums_up(then_fact, then, kept)
    and sums_up(otherwise_fact, otherwise, more_kept)
    and every scene: Scene {
      holds(fact, scene)
        == holds(if holds(test, scene) { then_fact } else { otherwise_fact }, scene)
    }

  claim sums_up(fact, [step], kept)

  prove every scene: Scene {
    if holds(fact, scene) { can_pass(scene, [step], kept) }
  } by {
    if step is :branch(test, then, otherwise) {
      arm = if holds(test, scene) { then } else { otherwise }
      prove can_pass(scene, arm, kept)
      prove every naming: Naming {
        if completes(naming, scene, arm, kept) { completes(naming, scene, [step], kept) }
      } by {
        same_meaning(test, scene, naming)
      }
    }
  }
}

// `needed` has the values that are kept, and those that the later steps' facts mention.
pub proof fn one_more_summed_up(
  steps: [Step],
  fact: Term?,
  later: [Term],
  needed: Set<Value>,
  kept: Set<Value>,
) {
  spec facts = if fact is some(term) { later + [term] } else { later }

  require steps.size > 0, are_fresh(steps), is_subset(kept, needed)
  require sums_up(fact, [steps[0]], needed), all_sum_up(later, steps[1..], kept)
  require every term in later { is_within(term, needed) }

  claim all_sum_up(facts, steps, kept)

  prove every scene: Scene {
    if facts.all(term => holds(term, scene)) { can_pass(scene, steps, kept) }
  } by {
    prove every naming: Naming {
      if completes(naming, scene, [steps[0]], needed) { can_pass(scene, steps, kept) }
    } by {
      middle = scene.renamed(naming)
      prove every term in later { holds(term, middle) } by { same_meaning(term, scene, naming) }
      prove every last: Naming {
        if completes(last, middle, steps[1..], kept) { completes(last, scene, steps, kept) }
      } by {
        prove every value: Value {
          steps_define(steps, value)
              == (step_defines(steps[0], value) or steps_define(steps[1..], value))
            and not (step_mentions(steps[0], value) and steps_define(steps[1..], value))
        }

        same_step(steps[0], middle, last)
      }
    }
  }
}

// A counterexample to a claim gives one to the steps that it was made from.
pub proof fn counterexample_restored(fact: Term, path: [Step], goal: Term, kept: Set<Value>) {
  require sums_up(fact, path, kept), is_within(goal, kept)
  claim every scene: Scene {
    if holds(fact, scene) and not holds(goal, scene) {
      any naming: Naming {
        all_pass(path, scene.renamed(naming)) and not holds(goal, scene.renamed(naming))
      }
    }
  }

  prove every scene: Scene {
    every naming: Naming {
      if completes(naming, scene, path, kept) {
        holds(goal, scene.renamed(naming)) == holds(goal, scene)
      }
    }
  } by {
    if completes(naming, scene, path, kept) { same_meaning(goal, scene, naming) }
  }
}
