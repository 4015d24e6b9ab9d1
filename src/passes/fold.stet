// Builds terms in their simplest obvious form. No rule makes a term larger or changes its value.

import big { Integer }
import ../../logic { Operator, Quantifier, Term, Variable, big_number, number, result_sort, truth }
import ../definitions/meaning { Scene, applied, are_equal, holds, meaning, number_of, quotient_of }
import ../definitions/sizes { size_of, total_size }
import ../lemmas/mentions { is_made_from }

// Applies an operator to operands that are already folded.
pub fn fold(operator: Operator, operands: [Term]) -> Term {
  require result_sort(operator, operands) is not none
  claim is_application(result, operator, operands)
  claim is_made_from(result, operands)
  claim size_of(result) <= 1 + total_size(operands)

  simpler(operator, operands) else Term.of_shape(:apply(operator, operands))
}

pub spec fn is_application(term: Term, operator: Operator, operands: [Term]) -> Bool {
  result_sort(operator, operands) == term.sort and every scene: Scene {
    meaning(term, scene)
      == applied(operator, operands.map(operand => meaning(operand, scene)), scene.world)
        .as_sort(term.sort)
  }
}

pub fn fold_quantifier(quantifier: Quantifier, bound: Variable, body: Term) -> Term {
  require body.sort is :boolean
  claim result.sort is :boolean
  claim every scene: Scene {
    holds(result, scene) == match quantifier {
      :for_all => every one in scene.world.domain { holds(body, scene.set(bound, one)) }
      :exists => any one in scene.world.domain { holds(body, scene.set(bound, one)) }
    }
  }

  claim size_of(result) <= 1 + size_of(body)

  if body.shape is :truth(_) { body } else { Term.of_shape(:quantify(quantifier, bound, body)) }
}

fn simpler(operator: Operator, operands: [Term]) -> Term? {
  proved require result_sort(operator, operands) is not none
  claim if result is some(term) { is_application(term, operator, operands) }
  claim if result is some(term) { is_made_from(term, operands) }
  claim if result is some(term) { size_of(term) <= 1 + total_size(operands) }

  match (operator, operands) {
    (:add, [a, b]) => sum(a, b)
    (:subtract, [a, b]) => difference(a, b)
    (:multiply, [a, b]) => product(a, b)
    (:divide, [a, b]) => big_number((try division(a, b)).quotient)
    (:modulo, [a, b]) => big_number((try division(a, b)).remainder)
    (:negate, [a]) => negative(a)
    (:equal | :unequal | :less | :at_most | :greater | :at_least, [a, b]) =>
      comparison(operator, a, b)
    (:opposite, [a]) => opposite(a)
    (:all_of, _) => all_of(operands)
    (:any_of, _) => any_of(operands)
    (:implies, [a, b]) => implication(a, b)
    (:if_else, [test, a, b]) => choice(test, a, b)
    (:item, [items, index]) => item(items, index)
    else => none
  }
}

// Arithmetic

// An integer term, seen as a constant that's added to the rest of it, if there is any.
data Offset { base: Term?, amount: Integer }

fn offset_of(term: Term) -> Offset {
  proved require term.sort is :integer
  claim if result.base is some(base) { base.sort is :integer }
  claim every scene: Scene {
    number_of(term, scene)
      == result.amount.value() + if result.base is some(base) { number_of(base, scene) } else { 0 }
  }

  match term.shape {
    :number(n) => Offset { base: none, amount: n }
    :apply(:add, [base, last]) if last.shape is :number(n) => Offset { base, amount: n }
    :apply(:subtract, [base, last]) if last.shape is :number(n) => Offset { base, amount: n.neg() }
    else => Offset { base: term, amount: Integer.from_int(0) }
  }
}

fn shifted(term: Term, shift: Integer) -> Term {
  proved require term.sort is :integer
  claim result.sort is :integer
  claim every scene: Scene {
    number_of(result, scene) == number_of(term, scene) + shift.value()
  }

  claim size_of(result) <= size_of(term) + 2

  offset = offset_of(term)
  amount = offset.amount.add(shift)
  base = offset.base else return big_number(amount)
  if amount.is_zero() { return base }
  operator: Operator = if amount.negative { :subtract } else { :add }
  Term.of_shape(:apply(operator, [base, big_number(amount.abs())]))
}

// Returns a - b, if that's plainly a constant.
fn distance(a: Term, b: Term) -> Integer? {
  proved require a.sort is :integer and b.sort is :integer
  claim if result is some(n) {
    every scene: Scene { n.value() == number_of(a, scene) - number_of(b, scene) }
  }

  (first, second) = (offset_of(a), offset_of(b))
  if first.base == second.base { first.amount.sub(second.amount) } else { none }
}

fn sum(a: Term, b: Term) -> Term? {
  proved require a.sort is :integer and b.sort is :integer
  claim if result is some(term) { is_application(term, :add, [a, b]) }

  if b.shape is :number(n) { return shifted(a, n) }
  if a.shape is :number(n) { return shifted(b, n) }
  none
}

fn difference(a: Term, b: Term) -> Term? {
  proved require a.sort is :integer and b.sort is :integer
  claim if result is some(term) { is_application(term, :subtract, [a, b]) }

  if b.shape is :number(n) { return shifted(a, n.neg()) }
  big_number(try distance(a, b))
}

fn product(a: Term, b: Term) -> Term? {
  proved require a.sort is :integer and b.sort is :integer
  claim if result is some(term) { is_application(term, :multiply, [a, b]) }

  if a.shape is :number(m) and b.shape is :number(n) { return big_number(m.mul(n)) }
  if is_number(a, 0) or is_number(b, 0) { return number(0) }
  if is_number(a, 1) { return b }
  if is_number(b, 1) { return a }
  none
}

fn is_number(term: Term, wanted: Int) -> Bool { term.shape is :number(n) and n.to_int() == wanted }

// Euclidean division of two constants. Division by zero is left as it's written.
fn division(a: Term, b: Term) -> big.Division? {
  claim if result is some(found) {
    a.shape is :number(m)
      and b.shape is :number(n)
      and n.value() != 0
      and found.quotient.value() == quotient_of(m.value(), n.value())
      and found.remainder.value() == m.value().floor_mod(n.value().abs())
  }

  :number(dividend) = a.shape else return none
  :number(divisor) = b.shape else return none
  floored = try dividend.div_rem_floor(divisor.abs())
  quotient = if divisor.negative { floored.quotient.neg() } else { floored.quotient }
  big.Division { quotient, remainder: floored.remainder }
}

fn negative(term: Term) -> Term? {
  proved require term.sort is :integer
  claim if result is some(found) { is_application(found, :negate, [term]) }

  match term.shape {
    :number(n) => big_number(n.neg())
    :apply(:negate, [inner]) => inner
    else => none
  }
}

// Comparisons

fn comparison(operator: Operator, a: Term, b: Term) -> Term? {
  proved require result_sort(operator, [a, b]) is not none and a.sort == b.sort
  claim if result is some(term) { is_application(term, operator, [a, b]) }

  truth(try decide(operator, try ordering(a, b)))
}

// Returns -1, 0 or 1 if `a` is plainly less than, equal to or greater than `b`.
fn ordering(a: Term, b: Term) -> Int? {
  proved require a.sort == b.sort
  claim if result is some(sign) {
    every scene: Scene {
      are_equal(meaning(a, scene), meaning(b, scene)) == (sign == 0)
    }
  }

  claim if result is some(sign) and a.sort is :integer {
    every scene: Scene { sign == (number_of(a, scene) - number_of(b, scene)).sign() }
  }

  if a.sort is :integer { return (try distance(a, b)).sign() }
  if a == b { 0 } else { none }
}

fn decide(operator: Operator, sign: Int) -> Bool? {
  match operator {
    :equal => sign == 0
    :unequal => sign != 0
    :less => sign < 0
    :at_most => sign <= 0
    :greater => sign > 0
    :at_least => sign >= 0
    else => none
  }
}

fn opposite_comparison(operator: Operator) -> Operator? {
  match operator {
    :equal => :unequal
    :unequal => :equal
    :less => :at_least
    :at_most => :greater
    :greater => :at_most
    :at_least => :less
    else => none
  }
}

// Logic

pub fn opposite(test: Term) -> Term {
  require test.sort is :boolean
  claim result.sort is :boolean
  claim every scene: Scene { holds(result, scene) == not holds(test, scene) }
  claim is_made_from(result, [test])
  claim size_of(result) <= 1 + size_of(test)

  match test.shape {
    :truth(is_true) => truth(not is_true)
    :apply(:opposite, [inner]) => inner
    :apply(operator, operands) if opposite_comparison(operator) is some(reversed) =>
      Term.of_shape(:apply(reversed, operands))
    else => Term.of_shape(:apply(:opposite, [test]))
  }
}

pub fn all_of(tests: [Term]) -> Term {
  require every test in tests { test.sort is :boolean }
  claim result.sort is :boolean
  claim every scene: Scene {
    holds(result, scene) == tests.all(test => holds(test, scene))
  }

  claim is_made_from(result, tests)
  claim size_of(result) <= 1 + total_size(tests)

  var parts = List<Term>()
  for at, test in tests {
    invariant total_size(parts) <= total_size(tests[..at])
    invariant every part in parts { part.sort is :boolean }
    invariant every part in parts { is_made_from(part, tests) }
    invariant every scene: Scene {
      parts.all(part => holds(part, scene)) == tests[..at].all(done => holds(done, scene))
    }

    parts.append(conjuncts(test))
  }

  if parts.any(part => part.shape is :truth(false)) { return truth(false) }
  match parts {
    [] => truth(true)
    [only] => only
    else => Term.of_shape(:apply(:all_of, parts))
  }
}

pub fn conjuncts(test: Term) -> List<Term> {
  claim if test.sort is :boolean {
    every part in result { part.sort is :boolean }
  }

  claim every scene: Scene { holds(test, scene) == result.all(part => holds(part, scene)) }
  claim total_size(result) <= size_of(test)

  match test.shape {
    :truth(true) => []
    :apply(:all_of, parts) => parts
    else => [test]
  }
}

pub fn any_of(tests: [Term]) -> Term {
  proved require every test in tests { test.sort is :boolean }
  claim result.sort is :boolean
  claim every scene: Scene {
    holds(result, scene) == tests.any(test => holds(test, scene))
  }

  claim is_made_from(result, tests)
  claim size_of(result) <= 1 + total_size(tests)

  var parts = List<Term>()
  for at, test in tests {
    invariant total_size(parts) <= total_size(tests[..at])
    invariant every part in parts { part.sort is :boolean }
    invariant every part in parts { is_made_from(part, tests) }
    invariant every scene: Scene {
      parts.any(part => holds(part, scene)) == tests[..at].any(done => holds(done, scene))
    }

    parts.append(disjuncts(test))
  }

  if parts.any(part => part.shape is :truth(true)) { return truth(true) }
  match parts {
    [] => truth(false)
    [only] => only
    else => Term.of_shape(:apply(:any_of, parts))
  }
}

fn disjuncts(test: Term) -> List<Term> {
  claim if test.sort is :boolean {
    every part in result { part.sort is :boolean }
  }

  claim every scene: Scene { holds(test, scene) == result.any(part => holds(part, scene)) }
  claim total_size(result) <= size_of(test)

  match test.shape {
    :truth(false) => []
    :apply(:any_of, parts) => parts
    else => [test]
  }
}

fn implication(premise: Term, conclusion: Term) -> Term {
  proved require premise.sort is :boolean and conclusion.sort is :boolean
  claim is_application(result, :implies, [premise, conclusion])
  claim size_of(result) <= 1 + size_of(premise) + size_of(conclusion)

  if premise.shape is :truth(is_true) {
    return if is_true { conclusion } else { truth(true) }
  }

  if conclusion.shape is :truth(false) { return opposite(premise) }
  if conclusion.shape is :truth(true) or premise == conclusion { return truth(true) }
  Term.of_shape(:apply(:implies, [premise, conclusion]))
}

fn choice(test: Term, then: Term, otherwise: Term) -> Term? {
  proved require test.sort is :boolean and then.sort == otherwise.sort
  claim if result is some(term) { is_application(term, :if_else, [test, then, otherwise]) }
  claim if result is some(term) { size_of(term) <= 1 + total_size([test, then, otherwise]) }

  if test.shape is :truth(is_true) {
    return if is_true { then } else { otherwise }
  }

  if then == otherwise { return then }
  match (then.shape, otherwise.shape) {
    (_, :truth(true)) => implication(test, then)
    (:truth(true), _) => implication(opposite(test), otherwise)
    (_, :truth(false)) => all_of([test, then])
    (:truth(false), _) => all_of([opposite(test), otherwise])
    else => none
  }
}

// Arrays

fn item(items: Term, index: Term) -> Term? {
  proved require items.sort is :array and index.sort is :integer
  claim if result is some(term) { is_application(term, :item, [items, index]) }
  claim if result is some(term) { is_made_from(term, [items, index]) }
  claim if result is some(term) { size_of(term) <= size_of(items) + size_of(index) }

  :apply(:with_item, [earlier, written_index, written]) = items.shape else return none
  if (try distance(index, written_index)).is_zero() { return written }
  item(earlier, index) else Term.of_shape(:apply(:item, [earlier, index]))
}
