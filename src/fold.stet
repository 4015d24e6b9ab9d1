// Builds terms in their simplest obvious form. No rule makes a term larger or changes its value.

import big { Integer }
import ../logic { Operator, Quantifier, Term, Variable, big_number, number, truth }

// Applies an operator to operands that are already folded.
pub fn fold(operator: Operator, operands: [Term]) -> Term {
  simpler(operator, operands) else Term.of_shape(:apply(operator, operands))
}

pub fn fold_quantifier(quantifier: Quantifier, bound: Variable, body: Term) -> Term {
  if body.shape is :truth(_) { body } else { Term.of_shape(:quantify(quantifier, bound, body)) }
}

fn simpler(operator: Operator, operands: [Term]) -> Term? {
  match (operator, operands) {
    (:add, [a, b]) => sum(a, b)
    (:subtract, [a, b]) => difference(a, b)
    (:multiply, [a, b]) => product(a, b)
    (:divide, [a, b]) => big_number((try division(a, b)).quotient)
    (:modulo, [a, b]) => big_number((try division(a, b)).remainder)
    (:negate, [a]) => negative(a)
    (:equal | :unequal | :less | :at_most | :greater | :at_least, [a, b]) =>
      truth(try decide(operator, try ordering(a, b)))
    (:opposite, [a]) => opposite(a)
    (:all_of, _) => all_of(operands)
    (:any_of, _) => any_of(operands)
    (:implies, [a, b]) => implication(a, b)
    (:if_else, [test, a, b]) => choice(test, a, b)
    (:item, [items, index]) => item(items, index)
    else => none
  }
}

// Arithmetic

// An integer term, seen as a constant that's added to the rest of it, if there is any.
data Offset { base: Term?, amount: Integer }

fn offset_of(term: Term) -> Offset {
  match term.shape {
    :number(n) => Offset { base: none, amount: n }
    :apply(:add, [base, last]) if last.shape is :number(n) => Offset { base, amount: n }
    :apply(:subtract, [base, last]) if last.shape is :number(n) => Offset { base, amount: n.neg() }
    else => Offset { base: term, amount: Integer.from_int(0) }
  }
}

fn shifted(term: Term, shift: Integer) -> Term {
  offset = offset_of(term)
  amount = offset.amount.add(shift)
  base = offset.base else return big_number(amount)
  if amount.is_zero() { return base }
  operator: Operator = if amount.negative { :subtract } else { :add }
  Term.of_shape(:apply(operator, [base, big_number(amount.abs())]))
}

// Returns a - b, if that's plainly a constant.
fn distance(a: Term, b: Term) -> Integer? {
  (first, second) = (offset_of(a), offset_of(b))
  if first.base == second.base { first.amount.sub(second.amount) } else { none }
}

fn sum(a: Term, b: Term) -> Term? {
  if b.shape is :number(n) { return shifted(a, n) }
  if a.shape is :number(n) { return shifted(b, n) }
  none
}

fn difference(a: Term, b: Term) -> Term? {
  if b.shape is :number(n) { return shifted(a, n.neg()) }
  big_number(try distance(a, b))
}

fn product(a: Term, b: Term) -> Term? {
  if a.shape is :number(m) and b.shape is :number(n) { return big_number(m.mul(n)) }
  if is_number(a, 0) or is_number(b, 0) { return number(0) }
  if is_number(a, 1) { return b }
  if is_number(b, 1) { return a }
  none
}

fn is_number(term: Term, wanted: Int) -> Bool { term.shape is :number(n) and n.to_int() == wanted }

// Euclidean division of two constants. Division by zero is left as it's written.
fn division(a: Term, b: Term) -> big.Division? {
  :number(dividend) = a.shape else return none
  :number(divisor) = b.shape else return none
  floored = try dividend.div_rem_floor(divisor.abs())
  quotient = if divisor.negative { floored.quotient.neg() } else { floored.quotient }
  big.Division { quotient, remainder: floored.remainder }
}

fn negative(term: Term) -> Term? {
  match term.shape {
    :number(n) => big_number(n.neg())
    :apply(:negate, [inner]) => inner
    else => none
  }
}

// Comparisons

// Returns -1, 0 or 1 if `a` is plainly less than, equal to or greater than `b`.
fn ordering(a: Term, b: Term) -> Int? {
  if a.sort is :integer { return (try distance(a, b)).sign() }
  if a == b { 0 } else { none }
}

fn decide(comparison: Operator, sign: Int) -> Bool? {
  match comparison {
    :equal => sign == 0
    :unequal => sign != 0
    :less => sign < 0
    :at_most => sign <= 0
    :greater => sign > 0
    :at_least => sign >= 0
    else => none
  }
}

fn opposite_comparison(comparison: Operator) -> Operator? {
  match comparison {
    :equal => :unequal
    :unequal => :equal
    :less => :at_least
    :at_most => :greater
    :greater => :at_most
    :at_least => :less
    else => none
  }
}

// Logic

pub fn opposite(test: Term) -> Term {
  match test.shape {
    :truth(is_true) => truth(not is_true)
    :apply(:opposite, [inner]) => inner
    :apply(operator, operands) if opposite_comparison(operator) is some(reversed) =>
      Term.of_shape(:apply(reversed, operands))
    else => Term.of_shape(:apply(:opposite, [test]))
  }
}

pub fn all_of(tests: [Term]) -> Term {
  parts = tests.flat_map(test => conjuncts(test))
  if parts.any(part => part.shape is :truth(false)) { return truth(false) }
  match parts {
    [] => truth(true)
    [only] => only
    else => Term.of_shape(:apply(:all_of, parts))
  }
}

pub fn conjuncts(test: Term) -> List<Term> {
  match test.shape {
    :truth(true) => []
    :apply(:all_of, parts) => parts
    else => [test]
  }
}

fn any_of(tests: [Term]) -> Term {
  parts = tests.flat_map(test => disjuncts(test))
  if parts.any(part => part.shape is :truth(true)) { return truth(true) }
  match parts {
    [] => truth(false)
    [only] => only
    else => Term.of_shape(:apply(:any_of, parts))
  }
}

fn disjuncts(test: Term) -> List<Term> {
  match test.shape {
    :truth(false) => []
    :apply(:any_of, parts) => parts
    else => [test]
  }
}

fn implication(premise: Term, conclusion: Term) -> Term {
  if premise.shape is :truth(is_true) {
    return if is_true { conclusion } else { truth(true) }
  }

  if conclusion.shape is :truth(false) { return opposite(premise) }
  if conclusion.shape is :truth(true) or premise == conclusion { return truth(true) }
  Term.of_shape(:apply(:implies, [premise, conclusion]))
}

fn choice(test: Term, then: Term, otherwise: Term) -> Term? {
  if test.shape is :truth(is_true) {
    return if is_true { then } else { otherwise }
  }

  if then == otherwise { return then }
  match (then.shape, otherwise.shape) {
    (_, :truth(true)) => implication(test, then)
    (:truth(true), _) => implication(opposite(test), otherwise)
    (_, :truth(false)) => all_of([test, then])
    (:truth(false), _) => all_of([opposite(test), otherwise])
    else => none
  }
}

// Arrays

fn item(items: Term, index: Term) -> Term? {
  :apply(:with_item, [earlier, written_index, written]) = items.shape else return none
  if (try distance(index, written_index)).is_zero() { return written }
  item(earlier, index) else Term.of_shape(:apply(:item, [earlier, index]))
}
