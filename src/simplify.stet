// Writes short values in place of their names, and folds what that leaves.

import ../logic { Term, Value }
import ./fold { fold, fold_quantifier }
import ./pull_back { Step }

// A larger term keeps its name. So each name grows by at most this factor, where writing out
// `x := x + x` every time would double the claim at each statement.
const max_inlined_size = 7

// A longer constant keeps its name too, or `x := x * x` would double its digits each time.
const max_inlined_bits = 128

// The short values that have been defined on the way to a step.
type Known = Map<Value, Term>

pub fn simplify(steps: [Step]) -> List<Step> {
  var known = Known()
  simplify_block(steps, edit known)
}

fn simplify_block(steps: [Step], edit known: Known) -> List<Step> {
  var simplified = List<Step>()
  for step in steps { simplified.push(simplify_step(step, edit known)) }

  // Another arm, or a loop's exit, may use the same names for other values.
  for step in steps {
    if step is :define(value, _) { _ = known.swap_remove(value) }
  }

  simplified
}

fn simplify_step(step: Step, edit known: Known) -> Step {
  match step {
    :define(value, term) => {
      simplified = simplify_term(term, known)
      if simplified.size() <= max_inlined_size and is_plain(simplified) {
        known[value] = simplified
      }

      :define(value, simplified)
    }
    :given(term) => :given(simplify_term(term, known))
    :show(kind, source, goal) => :show(kind, source, simplify_term(goal, known))
    :branch(test, then, otherwise) => {
      simplified_test = simplify_term(test, known)
      simplified_then = simplify_block(then, edit known)
      simplified_otherwise = simplify_block(otherwise, edit known)
      :branch(simplified_test, Frozen.of(simplified_then), Frozen.of(simplified_otherwise))
    }
    :aside(inner) => :aside(Frozen.of(simplify_block(inner, edit known)))
  }
}

fn simplify_term(term: Term, known: Known) -> Term {
  match term.shape {
    :number(_) | :truth(_) | :variable(_) => term
    :value(value) => known.get(value) else term
    :apply(operator, operands) =>
      fold(operator, operands.map(operand => simplify_term(operand, known)))
    :quantify(quantifier, bound, body) =>
      fold_quantifier(quantifier, bound, simplify_term(body, known))
  }
}

// A plain term has no variables, so it means the same under any quantifier.
fn is_plain(term: Term) -> Bool {
  match term.shape {
    :number(n) => n.magnitude.bit_length() <= max_inlined_bits
    :truth(_) | :value(_) => true
    :apply(_, operands) => operands.all(operand => is_plain(operand))
    :variable(_) | :quantify(_, _, _) => false
  }
}
