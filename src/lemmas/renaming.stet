// The lemmas that show that a term or a step only depends on the values that it mentions.

import ../../logic { Term, Value }
import ../steps { Label, Step }
import ../definitions/meaning { Naming, Scene, meaning }
import ../definitions/misses { all_pass, any_leaves, any_missed, is_missed, leaves, passes }
import ./mentions { mentions, step_mentions, steps_mention }
import ./showing { Target, all_shown, is_shown }

pub proof fn same_meaning(term: Term, scene: Scene, naming: Naming) {
  require every value: Value {
    if mentions(term, value) { scene.renamed(naming).value(value) == scene.value(value) }
  }

  claim meaning(term, scene.renamed(naming)) == meaning(term, scene)

  match term.shape {
    :number(_) | :truth(_) | :variable(_) => {}
    :value(value) => prove mentions(term, value)
    :apply(_, operands) => prove every operand in operands {
      meaning(operand, scene.renamed(naming)) == meaning(operand, scene)
    } by {
      same_meaning(operand, scene, naming)
    }
    :quantify(_, bound, body) => prove every one in scene.world.domain {
      meaning(body, scene.renamed(naming).set(bound, one)) == meaning(body, scene.set(bound, one))
    } by {
      same_meaning(body, scene.set(bound, one), naming)
    }
  }
}

spec fn act_alike(step: Step, a: Scene, b: Scene) -> Bool {
  passes(step, a) == passes(step, b)
    and is_shown(step, a) == is_shown(step, b)
    and (every label: Label { is_missed(step, label, a) == is_missed(step, label, b) })
    and every target: Target {
      if every value in target.exit { a.value(value) == b.value(value) } {
        leaves(step, target.levels, target.exit, a) == leaves(step, target.levels, target.exit, b)
      }
    }
}

pub spec fn all_act_alike(steps: [Step], a: Scene, b: Scene) -> Bool {
  all_pass(steps, a) == all_pass(steps, b)
    and all_shown(steps, a) == all_shown(steps, b)
    and (every label: Label { any_missed(steps, label, a) == any_missed(steps, label, b) })
    and every target: Target {
      if every value in target.exit { a.value(value) == b.value(value) } {
        any_leaves(steps, target.levels, target.exit, a)
          == any_leaves(steps, target.levels, target.exit, b)
      }
    }
}

pub proof fn same_steps(steps: [Step], scene: Scene, naming: Naming) {
  require every value: Value {
    if steps_mention(steps, value) { scene.renamed(naming).value(value) == scene.value(value) }
  }

  claim all_act_alike(steps, scene.renamed(naming), scene)

  prove every step in steps { act_alike(step, scene.renamed(naming), scene) } by {
    same_step(step, scene, naming)
  }

  prove every at in 0..=steps.size {
    all_pass(steps[..at], scene.renamed(naming)) == all_pass(steps[..at], scene)
  }
}

pub proof fn same_step(step: Step, scene: Scene, naming: Naming) {
  require every value: Value {
    if step_mentions(step, value) { scene.renamed(naming).value(value) == scene.value(value) }
  }

  claim act_alike(step, scene.renamed(naming), scene)

  match step {
    :define(_, term) | :given(term) | :show(_, term) => same_meaning(term, scene, naming)
    :branch(test, then, otherwise) => {
      same_meaning(test, scene, naming)
      same_steps(then, scene, naming)
      same_steps(otherwise, scene, naming)
    }
    :aside(inner) => same_steps(inner, scene, naming)
    :leave(_, _) => {}
    :breakable(turn, by_test, _) => {
      same_steps(turn, scene, naming)
      same_steps(by_test, scene, naming)
    }
  }
}
