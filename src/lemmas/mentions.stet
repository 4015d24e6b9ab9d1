// Which values a term or a step mentions, and what it means for a definition to be fresh.

import ../../logic { Term, Value }
import ../steps { Step }

pub spec fn mentions(term: Term, value: Value) -> Bool {
  match term.shape {
    :number(_) | :truth(_) | :variable(_) => false
    :value(found) => found == value
    :apply(_, operands) => operands.any(operand => mentions(operand, value))
    :quantify(_, _, body) => mentions(body, value)
  }
}

// True if `term` mentions no value that `parts` don't.
pub spec fn is_made_from(term: Term, parts: [Term]) -> Bool {
  every value: Value {
    if mentions(term, value) { parts.any(part => mentions(part, value)) }
  }
}

pub spec fn steps_mention(steps: [Step], value: Value) -> Bool {
  steps.any(step => step_mentions(step, value))
}

pub spec fn step_mentions(step: Step, value: Value) -> Bool {
  match step {
    :define(defined, term) => defined == value or mentions(term, value)
    :given(term) | :show(_, term) => mentions(term, value)
    :branch(test, then, otherwise) =>
      mentions(test, value) or steps_mention(then, value) or steps_mention(otherwise, value)
    :aside(inner) => steps_mention(inner, value)
    :leave(_, handovers) => handovers.any(one => one.value == value)
    :breakable(turn, by_test, exit) =>
      steps_mention(turn, value) or steps_mention(by_test, value) or exit.has(value)
  }
}

pub spec fn steps_define(steps: [Step], value: Value) -> Bool {
  steps.any(step => step_defines(step, value))
}

pub spec fn step_defines(step: Step, value: Value) -> Bool {
  match step {
    :define(defined, _) => defined == value
    :given(_) | :show(_, _) | :leave(_, _) => false
    :branch(_, then, otherwise) => steps_define(then, value) or steps_define(otherwise, value)
    :aside(inner) | :breakable(inner, _, _) => steps_define(inner, value)
  }
}

// True if each definition is of a value that nothing has mentioned on the way there, and has
// that value's sort. It can then always be met, so a claim that doesn't need it may leave it out.
pub spec fn are_fresh(steps: [Step]) -> Bool {
  every value: Value { is_fresh_in(steps, value) }
}

pub spec fn is_fresh_in(steps: [Step], value: Value) -> Bool {
  every at in 0..steps.size {
    is_fresh_at(steps[at], value)
      and not (step_defines(steps[at], value) and steps_mention(steps[..at], value))
  }
}

pub spec fn is_fresh_at(step: Step, value: Value) -> Bool {
  match step {
    :define(defined, term) => defined != value
      or (value.version != 0 and term.sort == value.variable.sort and not mentions(term, value))
    :given(_) | :show(_, _) | :leave(_, _) => true
    :branch(test, then, otherwise) => is_fresh_in(then, value)
      and is_fresh_in(otherwise, value)
      and not (mentions(test, value) and step_defines(step, value))
    :aside(inner) | :breakable(inner, _, _) => is_fresh_in(inner, value)
  }
}

pub proof fn fresh_join(first: [Step], second: [Step], value: Value) {
  claim steps_mention(first + second, value)
    == (steps_mention(first, value) or steps_mention(second, value))
  claim steps_define(first + second, value)
    == (steps_define(first, value) or steps_define(second, value))
  claim is_fresh_in(first + second, value)
    == (is_fresh_in(first, value)
      and is_fresh_in(second, value)
      and not (steps_mention(first, value) and steps_define(second, value)))
}
