// What it means for claims to match the steps that they were made from, and the lemmas that show
// it.

import ../../backward { Claim }
import ../../logic { Term, Value }
import ../steps { Label, Step }
import ../definitions/meaning { Naming, Scene, World, holds }
import ../definitions/misses { all_pass, any_false, any_missed, can_miss, has_false_claim }
import ./mentions { are_fresh, fresh_join, is_fresh_in, is_made_from }
import ./showing { miss_alike }

// True if a claim is false just when a step with its label misses at the end of the path, though
// perhaps for other intermediate values.
pub spec fn matches(claims: [Claim], path: [Step], steps: [Step]) -> Bool {
  every label: Label {
    every scene: Scene {
      if any_false(claims, label, scene) {
        any naming: Naming { is_missed_after(path, steps, label, scene.renamed(naming)) }
      } else {
        not is_missed_after(path, steps, label, scene)
      }
    }
  }
}

spec fn is_missed_after(path: [Step], steps: [Step], label: Label, scene: Scene) -> Bool {
  all_pass(path, scene) and any_missed(steps, label, scene)
}

// Claims that match the simplified steps are false just where the original steps can miss.
pub proof fn verdicts_agree(claims: [Claim], simplified: [Step], steps: [Step]) {
  require matches(claims, [], simplified),
    every scene: Scene { miss_alike(simplified, steps, scene) }
  claim every world: World {
    every label: Label {
      has_false_claim(claims, label, world) == can_miss(steps, label, world)
    }
  }
}

pub proof fn fresh_on_the_way(path: [Step], steps: [Step], at: Int) {
  spec longer = path + steps[..at]

  require are_fresh(path + steps), 0 <= at < steps.size

  claim are_fresh(longer) and are_fresh(longer + [steps[at]])
  claim if steps[at] is :aside(inner) { are_fresh(longer + inner) }
}

// The claims of `arm` match it under `test`, provided that its definitions are fresh there.
pub spec fn matches_under(claims: [Claim], path: [Step], test: Term, arm: [Step]) -> Bool {
  longer = path + [Step.given(test)]
  if are_fresh(longer + arm) { matches(claims, longer, arm) } else { true }
}

pub proof fn branch_matches(
  path: [Step],
  step: Step,
  opposite: Term,
  then_claims: [Claim],
  otherwise_claims: [Claim],
) {
  require are_fresh(path + [step])
  require step is :branch(test, then, otherwise)
    and is_made_from(opposite, [test])
    and (every scene: Scene { holds(opposite, scene) == not holds(test, scene) })
    and matches_under(then_claims, path, test, then)
    and matches_under(otherwise_claims, path, opposite, otherwise)
  claim matches(then_claims + otherwise_claims, path, [step])

  if step is :branch(test, then, otherwise) {
    (to_then, to_otherwise) = (path + [Step.given(test)], path + [Step.given(opposite)])
    prove every value: Value {
      is_fresh_in(to_then + then, value) and is_fresh_in(to_otherwise + otherwise, value)
    } by {
      fresh_join(path, [step], value)
      fresh_join(path, [Step.given(test)], value)
      fresh_join(path, [Step.given(opposite)], value)
      fresh_join(to_then, then, value)
      fresh_join(to_otherwise, otherwise, value)
    }

    prove every label: Label {
      every scene: Scene {
        is_missed_after(path, [step], label, scene)
          == (is_missed_after(to_then, then, label, scene)
            or is_missed_after(to_otherwise, otherwise, label, scene))
      }
    }
  }
}

pub proof fn one_more_matches(
  path: [Step],
  steps: [Step],
  at: Int,
  earlier: [Claim],
  more: [Claim],
) {
  require 0 <= at < steps.size
  require matches(earlier, path, steps[..at]), matches(more, path + steps[..at], [steps[at]])
  claim matches(earlier + more, path, steps[..at + 1])

  prove every label: Label {
    every scene: Scene {
      is_missed_after(path, steps[..at + 1], label, scene)
        == (is_missed_after(path, steps[..at], label, scene)
          or is_missed_after(path + steps[..at], [steps[at]], label, scene))
    }
  }
}
