// The terms that programs, goals and claims are made of.
//
// A term is an integer of any size, a boolean or an array. The functions that build one fail if
// its parts don't fit together, so every Term makes sense. Copying a term takes constant time.

pub module

import big
import ./src/notation
import ./src/definitions/sizes { size_of }

// An array has an integer at every integer index, and no length.
pub type Sort = integer | boolean | array

pub data Variable { name: Text, sort: Sort }

// One of the values that a variable has during a run. Version 0 is its value at the start, and
// later versions are the names that claims give to intermediate values.
pub data Value { variable: Variable, version: Int }

// A function about which only the assumptions say anything.
pub data Function { name: Text, parameters: List<Sort>, returns: Sort }

pub type Operator =
  | add
  | subtract
  | multiply
  | divide
  | modulo
  | negate
  | equal
  | unequal
  | less
  | at_most
  | greater
  | at_least
  | opposite
  | all_of
  | any_of
  | implies
  | if_else
  | item
  | with_item
  | call(Function)

pub type Quantifier = for_all | exists

// A quantifier binds a variable and never a value. That's why a term that's made of values can be
// substituted anywhere without being captured.
pub type Shape =
  | number(big.Integer)
  | truth(Bool)
  | variable(Variable)
  | value(Value)
  | apply(Operator, List<Term>)
  | quantify(Quantifier, Variable, Term)

pub type Term { pub readonly shape: Frozen<Shape>, pub readonly sort: Sort }
  where sort_of(shape) == sort

pub Term is Equal

Term is Shown {
  fn text(self) -> Text { notation.text_of(self) }
}

pub type TermError = wrong_operands(Operator, List<Sort>) | wrong_sort(Sort, Sort) | not_a_variable

TermError is Shown {
  fn text(self) -> Text {
    match self {
      :wrong_operands(:call(function), sorts) =>
        "{notation.name_text(function.name)} can't be applied to {sorts}"
      :wrong_operands(operator, sorts) => "{operator} can't be applied to {sorts}"
      :wrong_sort(expected, found) => "expected {expected}, but found {found}"
      :not_a_variable => "expected a variable"
    }
  }
}

// Returns none if the parts don't fit together.
fn sort_of(shape: Shape) -> Sort? {
  match shape {
    :number(_) => :integer
    :truth(_) => :boolean
    :variable(variable) => variable.sort
    :value(value) => value.variable.sort
    :apply(operator, operands) => result_sort(operator, operands)
    :quantify(_, _, body) => if body.sort is :boolean { :boolean } else { none }
  }
}

internal fn result_sort(operator: Operator, operands: [Term]) -> Sort? {
  (fits, sort): (Bool, Sort) = match operator {
    :add | :subtract | :multiply | :divide | :modulo =>
      (have_sorts(operands, [:integer, :integer]), :integer)
    :negate => (have_sorts(operands, [:integer]), :integer)
    :equal | :unequal => (operands is [a, b] and a.sort == b.sort, :boolean)
    :less | :at_most | :greater | :at_least =>
      (have_sorts(operands, [:integer, :integer]), :boolean)
    :opposite => (have_sorts(operands, [:boolean]), :boolean)
    :all_of | :any_of => (operands.all(operand => operand.sort is :boolean), :boolean)
    :implies => (have_sorts(operands, [:boolean, :boolean]), :boolean)
    :if_else => {
      [condition, a, b] = operands else return none
      (condition.sort is :boolean and a.sort == b.sort, a.sort)
    }
    :item => (have_sorts(operands, [:array, :integer]), :integer)
    :with_item => (have_sorts(operands, [:array, :integer, :integer]), :array)
    :call(function) => (have_sorts(operands, function.parameters), function.returns)
  }

  if fits { sort } else { none }
}

fn have_sorts(terms: [Term], sorts: [Sort]) -> Bool {
  terms.size == sorts.size and every i in 0..terms.size { terms[i].sort == sorts[i] }
}

// For the package's own terms, whose parts are known to fit.
internal fn Term.of_shape(take shape: Shape) -> Term {
  sort = sort_of(shape) else panic("the package only builds terms whose parts fit")
  Term { shape: Frozen.of(shape), sort }
}

// Constants and variables

pub fn number(n: Int) -> Term { big_number(big.Integer.from_int(n)) }

pub fn big_number(take n: big.Integer) -> Term { Term.of_shape(:number(n)) }

pub fn truth(is_true: Bool) -> Term { Term.of_shape(:truth(is_true)) }

// Variables need no declaration. Two with the same name are the same variable.
pub fn variable(name: Str, sort: Sort) -> Term { Term.of_shape(:variable(Variable { name, sort })) }

pub fn integer(name: Str) -> Term { variable(name, :integer) }

pub fn boolean(name: Str) -> Term { variable(name, :boolean) }

pub fn array(name: Str) -> Term { variable(name, :array) }

// The value that this variable had when the run started.
pub fn Term.at_start(self) -> Term fails TermError {
  Term.of_shape(:value(Value { variable: @as_variable(), version: 0 }))
}

internal fn Term.as_variable(self) -> Variable fails TermError {
  :variable(found) = @shape else fail :not_a_variable
  found
}

internal fn Term.expect_sort(self, expected: Sort) fails TermError {
  if @sort != expected { fail :wrong_sort(expected, @sort) }
}

// Operators

spec fn Term.applies(self, operator: Operator, operands: [Term]) -> Bool {
  @shape is :apply(applied, parts) and applied == operator and parts == operands
}

// Applies any operator. Each one also has a function of its own, below.
pub fn apply(take operator: Operator, take operands: List<Term>) -> Term fails TermError {
  claim if succeeds { result.applies(old operator, old operands) }

  if result_sort(operator, operands) is none {
    fail :wrong_operands(operator, operands.map(operand => operand.sort))
  }

  Term.of_shape(:apply(operator, operands))
}

pub fn Term.plus(self, other: Term) -> Term fails TermError { apply(:add, [self, other]) }

pub fn Term.minus(self, other: Term) -> Term fails TermError { apply(:subtract, [self, other]) }

pub fn Term.times(self, other: Term) -> Term fails TermError { apply(:multiply, [self, other]) }

// Division is Euclidean, as in SMT-LIB, so a remainder is never negative. Dividing by zero gives
// an unknown number, which depends only on the dividend.
pub fn Term.divided_by(self, other: Term) -> Term fails TermError { apply(:divide, [self, other]) }

pub fn Term.modulo(self, other: Term) -> Term fails TermError { apply(:modulo, [self, other]) }

pub fn Term.negated(self) -> Term fails TermError { apply(:negate, [self]) }

// Compares two terms of any one sort.
pub fn Term.equal_to(self, other: Term) -> Term fails TermError { apply(:equal, [self, other]) }

pub fn Term.unequal_to(self, other: Term) -> Term fails TermError { apply(:unequal, [self, other]) }

pub fn Term.less_than(self, other: Term) -> Term fails TermError { apply(:less, [self, other]) }

pub fn Term.at_most(self, other: Term) -> Term fails TermError { apply(:at_most, [self, other]) }

pub fn Term.greater_than(self, other: Term) -> Term fails TermError {
  apply(:greater, [self, other])
}

pub fn Term.at_least(self, other: Term) -> Term fails TermError { apply(:at_least, [self, other]) }

// True where this condition is false.
pub fn Term.opposite(self) -> Term fails TermError { apply(:opposite, [self]) }

pub fn all_of(take conditions: List<Term>) -> Term fails TermError {
  claim if succeeds { result.applies(:all_of, old conditions) }

  apply(:all_of, conditions)
}

pub fn any_of(take conditions: List<Term>) -> Term fails TermError {
  claim if succeeds { result.applies(:any_of, old conditions) }

  apply(:any_of, conditions)
}

pub fn Term.implies(self, other: Term) -> Term fails TermError { apply(:implies, [self, other]) }

pub fn if_else(condition: Term, then: Term, otherwise: Term) -> Term fails TermError {
  apply(:if_else, [condition, then, otherwise])
}

pub fn Term.item(self, index: Term) -> Term fails TermError { apply(:item, [self, index]) }

// An array that's like this one except at `index`.
pub fn Term.with_item(self, index: Term, item: Term) -> Term fails TermError {
  apply(:with_item, [self, index, item])
}

// Calls a function about which only the assumptions say anything, such as `is_paid(order)`.
// `sort` is that of its result.
pub fn call(name: Str, take arguments: List<Term>, sort: Sort) -> Term {
  claim result.sort == sort
  claim result.shape is :apply(:call(called), operands)
    and called.name == name
    and operands == old arguments

  function = Function { name, parameters: arguments.map(argument => argument.sort), returns: sort }
  Term.of_shape(:apply(:call(function), arguments))
}

// Quantifiers

// Inside `body`, the bound variable hides a program's variable of the same name.
pub fn for_all(bound: Term, body: Term) -> Term fails TermError { quantify(:for_all, bound, body) }

pub fn exists(bound: Term, body: Term) -> Term fails TermError { quantify(:exists, bound, body) }

fn quantify(quantifier: Quantifier, bound: Term, body: Term) -> Term fails TermError {
  body.expect_sort(:boolean)
  Term.of_shape(:quantify(quantifier, bound.as_variable(), body))
}

// Counts the constants, names, operators and quantifiers in this term, as it would be written out.
pub fn Term.size(self) -> Int {
  claim result == size_of(self)

  match @shape {
    :number(_) | :truth(_) | :variable(_) | :value(_) => 1
    :apply(_, operands) => 1 + operands.sum(operand => operand.size())
    :quantify(_, _, body) => 1 + body.size()
  }
}
