// Simplifies the terms in each step.

import ../logic { Term }
import ./fold { fold, fold_quantifier }
import ./pull_back { Step }

pub fn simplify(steps: [Step]) -> List<Step> { steps.map(step => simplify_step(step)) }

fn simplify_step(step: Step) -> Step {
  match step {
    :define(value, term) => :define(value, simplify_term(term))
    :given(term) => :given(simplify_term(term))
    :show(kind, source, goal) => :show(kind, source, simplify_term(goal))
    :branch(test, then, otherwise) =>
      :branch(simplify_term(test), Frozen.of(simplify(then)), Frozen.of(simplify(otherwise)))
    :aside(inner) => :aside(Frozen.of(simplify(inner)))
  }
}

fn simplify_term(term: Term) -> Term {
  match term.shape {
    :number(_) | :truth(_) | :variable(_) | :value(_) => term
    :apply(operator, operands) => fold(operator, operands.map(operand => simplify_term(operand)))
    :quantify(quantifier, bound, body) => fold_quantifier(quantifier, bound, simplify_term(body))
  }
}
