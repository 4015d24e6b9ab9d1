// Writes short values in place of their names, and folds what that leaves.

import ../../logic { Term, Value, Variable }
import ../steps { Step }
import ../definitions/meaning { Datum, Scene, meaning }
import ../definitions/misses { all_pass, passes }
import ../definitions/sizes { size_of }
import ../lemmas/mentions {
  are_fresh, is_fresh_in, mentions, step_mentions, steps_define, steps_mention,
}
import ../lemmas/showing { all_shown, is_shown, miss_alike }
import ../lemmas/step_labels { step_labels, steps_labels }
import ../lemmas/step_sizes { peak_in, peak_of, step_size, steps_size }
import ./fold { fold, fold_quantifier }

// A larger term keeps its name. So each name grows by at most this factor, where writing out
// `x := x + x` every time would double the claim at each statement.
const max_inlined_size = 7

// A longer constant keeps its name too, or `x := x * x` would double its digits each time.
const max_inlined_bits = 128

// The short values that have been defined on the way to a step.
type Known = Map<Value, Term>

spec fn is_right(known: Known, scene: Scene) -> Bool {
  has_right_sorts(known) and every value, term in known {
    has_no_variables(term) and meaning(term, scene) == scene.value(value)
  }
}

spec fn has_right_sorts(known: Known) -> Bool {
  every value, term in known { term.sort == value.variable.sort }
}

spec fn is_short(known: Known) -> Bool {
  every _, term in known { size_of(term) <= max_inlined_size }
}

spec fn brings_in(known: Known, value: Value) -> Bool {
  any _, term in known { mentions(term, value) }
}

// True if each value that's fresh in `steps` is so in `simplified`, unless `known` brought it in.
spec fn stay_fresh(simplified: [Step], steps: [Step], known: Known) -> Bool {
  every value: Value {
    steps_define(simplified, value) == steps_define(steps, value)
      and (not steps_mention(simplified, value)
        or steps_mention(steps, value)
        or brings_in(known, value))
      and (is_fresh_in(simplified, value)
        or not is_fresh_in(steps, value)
        or (brings_in(known, value) and steps_define(steps, value)))
  }
}

spec fn stay_small(simplified: [Step], steps: [Step]) -> Bool {
  steps_size(simplified) <= max_inlined_size * steps_size(steps)
    and peak_in(simplified) <= max_inlined_size * peak_in(steps)
}

pub fn simplify(steps: [Step]) -> List<Step> {
  claim every scene: Scene { all_shown(result, scene) == all_shown(steps, scene) }

  claim every scene: Scene { miss_alike(result, steps, scene) }
  claim if are_fresh(steps) { are_fresh(result) }
  claim steps_labels(result) == steps_labels(steps)
  claim peak_in(result) <= max_inlined_size * peak_in(steps)

  var known = Known()
  simplify_block(steps, edit known)
}

fn simplify_block(steps: [Step], edit known: Known) -> List<Step> {
  claim every value, term in known { (old known).get(value) == term }
  claim every scene: Scene {
    if is_right(old known, scene) {
      all_pass(result, scene) == all_pass(steps, scene)
        and all_shown(result, scene) == all_shown(steps, scene)
        and miss_alike(result, steps, scene)
    }
  }

  claim if has_right_sorts(old known) and are_fresh(steps) { stay_fresh(result, steps, old known) }
  claim steps_labels(result) == steps_labels(steps)
  claim if is_short(old known) { stay_small(result, steps) }

  var simplified = List<Step>()
  for at, step in steps {
    invariant if has_right_sorts(old known) and are_fresh(steps) {
      has_right_sorts(known) and stay_fresh(simplified, steps[..at], old known)
    }

    invariant every value: Value {
      if brings_in(known, value) {
        brings_in(old known, value) or steps_mention(steps[..at], value)
      }
    }

    invariant steps_labels(simplified) == steps_labels(steps[..at])
    invariant if is_short(old known) { is_short(known) and stay_small(simplified, steps[..at]) }

    invariant every scene: Scene {
      if is_right(old known, scene) {
        all_pass(simplified, scene) == all_pass(steps[..at], scene)
          and all_shown(simplified, scene) == all_shown(steps[..at], scene)
          and miss_alike(simplified, steps[..at], scene)
          and (not all_pass(simplified, scene) or is_right(known, scene))
      }
    }

    simplified.push(simplify_step(step, edit known))
  }

  // Another arm, or a loop's exit, may use the same names for other values.
  for at, step in steps {
    invariant every value, term in known {
      (old known).get(value) == term or any later in steps[at..] { defines(later, value) }
    }

    if step is :define(value, _) { _ = known.swap_remove(value) }
  }

  simplified
}

fn simplify_step(step: Step, edit known: Known) -> Step {
  claim every value, term in known { (old known).get(value) == term or defines(step, value) }
  claim every scene: Scene {
    if is_right(old known, scene) {
      passes(result, scene) == passes(step, scene)
        and is_shown(result, scene) == is_shown(step, scene)
        and miss_alike([result], [step], scene)
        and (not passes(step, scene) or is_right(known, scene))
    }
  }

  claim if has_right_sorts(old known) and are_fresh([step]) {
    has_right_sorts(known) and stay_fresh([result], [step], old known)
  }

  claim every value: Value {
    if brings_in(known, value) { brings_in(old known, value) or step_mentions(step, value) }
  }

  claim step_labels(result) == step_labels(step)
  claim if is_short(old known) {
    is_short(known)
      and step_size(result) <= max_inlined_size * step_size(step)
      and peak_of(result) <= max_inlined_size * peak_of(step)
  }

  match step {
    :define(value, term) => {
      simplified = simplify_term(term, known)
      if simplified.size() <= max_inlined_size and is_plain(simplified) {
        known[value] = simplified
      }

      :define(value, simplified)
    }
    :given(term) => :given(simplify_term(term, known))
    :show(label, goal) => :show(label, simplify_term(goal, known))
    :branch(test, then, otherwise) => {
      simplified_test = simplify_term(test, known)
      simplified_then = simplify_block(then, edit known)
      simplified_otherwise = simplify_block(otherwise, edit known)
      :branch(simplified_test, Frozen.of(simplified_then), Frozen.of(simplified_otherwise))
    }
    :aside(inner) => :aside(Frozen.of(simplify_block(inner, edit known)))
    :leave(_, _) | :breakable(_, _, _) => panic("breaks are flattened first")
  }
}

fn simplify_term(term: Term, known: Known) -> Term {
  claim if has_right_sorts(known) { result.sort == term.sort }
  claim every scene: Scene {
    if is_right(known, scene) { meaning(result, scene) == meaning(term, scene) }
  }

  claim every value: Value {
    if mentions(result, value) { mentions(term, value) or brings_in(known, value) }
  }

  claim if is_short(known) { size_of(result) <= max_inlined_size * size_of(term) }

  match term.shape {
    :number(_) | :truth(_) | :variable(_) => term
    :value(value) => known.get(value) else term
    :apply(operator, operands) => {
      simplified = operands.map(operand => simplify_term(operand, known))

      // The same operator is then applied to the same data.
      prove every scene: Scene {
        if is_right(known, scene) {
          simplified.map(operand => meaning(operand, scene))
            == operands.map(operand => meaning(operand, scene))
        }
      }

      fold(operator, simplified)
    }
    :quantify(quantifier, bound, body) => {
      simplified = simplify_term(body, known)
      prove every scene: Scene {
        every one in scene.world.domain {
          if is_right(known, scene) {
            meaning(simplified, scene.set(bound, one)) == meaning(body, scene.set(bound, one))
          }
        }
      } by {
        if is_right(known, scene) { stays_right(known, scene, bound, one) }
      }

      fold_quantifier(quantifier, bound, simplified)
    }
  }
}

// A plain term has no variables, so it means the same under any quantifier.
fn is_plain(term: Term) -> Bool {
  claim if result { has_no_variables(term) }

  match term.shape {
    :number(n) => n.magnitude.bit_length() <= max_inlined_bits
    :truth(_) | :value(_) => true
    :apply(_, operands) => operands.all(operand => is_plain(operand))
    :variable(_) | :quantify(_, _, _) => false
  }
}

spec fn defines(step: Step, value: Value) -> Bool {
  step is :define(defined, _) and defined == value
}

spec fn has_no_variables(term: Term) -> Bool {
  match term.shape {
    :number(_) | :truth(_) | :value(_) => true
    :apply(_, operands) => operands.all(operand => has_no_variables(operand))
    :variable(_) | :quantify(_, _, _) => false
  }
}

proof fn ignores_state(term: Term, scene: Scene, bound: Variable, datum: Datum) {
  require has_no_variables(term)
  claim meaning(term, scene.set(bound, datum)) == meaning(term, scene)

  if term.shape is :apply(_, operands) {
    prove every operand in operands {
      meaning(operand, scene.set(bound, datum)) == meaning(operand, scene)
    } by {
      ignores_state(operand, scene, bound, datum)
    }
  }
}

// What's known outside a quantifier is still right inside it, so nothing is captured.
proof fn stays_right(known: Known, scene: Scene, bound: Variable, datum: Datum) {
  require is_right(known, scene)
  claim is_right(known, scene.set(bound, datum))

  prove every _, term in known {
    meaning(term, scene.set(bound, datum)) == meaning(term, scene)
  } by {
    ignores_state(term, scene, bound, datum)
  }
}
