// Claims for the printers to write, which tests then read back.

import big { Integer }
import ../backward { Claim, Kind, claims_for }
import ../logic { Operator, Sort, Term, Value, apply, big_number, call, number, truth, variable }
import ./small_world { Generator }

// The text of a claim doesn't give the sorts of its names, so here a name implies its sort.
pub fn sort_named(name: Str) -> Sort {
  if name.starts_with("p") or name == "reached" {
    :boolean
  } else if name.starts_with("a") {
    :array
  } else {
    :integer
  }
}

table initial(sort: Sort) -> Str {
  :integer => "x"
  :boolean => "p"
  :array   => "a"
}

pub fn value_named(name: Str, version: Int) -> Term {
  named = variable(name, sort_named(name)).as_variable()
  Term.of_shape(:value(Value { variable: named, version }))
}

// No two are the same, so that an operand can't be dropped or moved unnoticed.
fn operands_of(sorts: [Sort], first_version: Int) -> List<Term> {
  List.filled_by(sorts.size, at => value_named(initial(sorts[at]), first_version + at))
}

// Every operator, at every sort, with few operands and with many.
fn applications(first_version: Int) -> List<Term> {
  var signatures: List<(Operator, List<Sort>)> = [
    (:negate, [:integer]),
    (:opposite, [:boolean]),
    (:implies, [:boolean, :boolean]),
    (:item, [:array, :integer]),
    (:with_item, [:array, :integer, :integer]),
  ]

  for operator in [Operator.add, :subtract, :multiply, :divide, :modulo] {
    signatures.push((operator, [:integer, :integer]))
  }

  for operator in [Operator.less, :at_most, :greater, :at_least] {
    signatures.push((operator, [:integer, :integer]))
  }

  for count in [0, 1, 2, 5] {
    signatures.push((:all_of, List.filled(count, Sort.boolean)))
    signatures.push((:any_of, List.filled(count, Sort.boolean)))
  }

  var terms = List<Term>()
  for sort in Sort.all {
    signatures.extend([(:equal, [sort, sort]), (:unequal, [sort, sort])])
    signatures.push((:if_else, [:boolean, sort, sort]))
    for count in [0, 1, 5] {
      parameters = List.filled_by(count, at => Sort.all[at % 3])
      terms.push(call("{initial(sort)}{count}", operands_of(parameters, first_version), sort))
    }
  }

  terms + signatures.map(((operator, sorts)) => apply(operator, operands_of(sorts, first_version)))
}

// A term of each form, including the forms that have no operands.
fn forms() -> List<Term> {
  var terms = applications(10) + operands_of(Sort.all, 0)
  terms.extend([number(0), number(7), number(-7), truth(true), truth(false)])
  for sort in Sort.all {
    bound = variable(initial(sort), sort)
    body = bound.equal_to(bound.at_start())
    terms.extend([logic.for_all(bound, body), logic.exists(bound, body)])
  }

  terms
}

// Each form, in each place where it fits in each operator and quantifier.
pub fn nestings() -> List<Term> {
  var terms = List<Term>()
  for inner in forms() {
    terms.push(inner)
    if inner.sort is :boolean { terms.push(logic.for_all(logic.integer("y"), inner)) }
    for outer in applications(0) {
      :apply(operator, operands) = outer.shape else never
      for at, operand in operands {
        if operand.sort != inner.sort { continue }
        var changed = copy operands
        changed[at] = inner
        terms.push(apply(operator, changed))
      }
    }
  }

  terms
}

// The constants on each side of the sizes that a machine's integers have, and far beyond.
pub fn constants() -> List<Term> {
  var terms = List<Term>()
  for bits in [0, 31, 32, 53, 63, 64, 127, 128, 1000] {
    for offset in -1..=1 {
      n = Integer.from_int(1).shl(bits).add_int(offset)
      terms.extend([big_number(n), big_number(n.neg())])
    }
  }

  terms
}

// Far more operands than any fixed operator has.
pub fn wide_terms() -> List<Term> {
  operands = operands_of(List.filled(300, Sort.boolean), 0)
  [logic.all_of(operands), logic.any_of(operands), call("p_wide", operands, :boolean)]
}

// Words of either notation, and names that look like something else.
pub const odd_names: List<Text> = [
  "", "%", "%25", "2", "2nd", "-1", "x@1", "x@bound", "x y", "x)", "x;", "|", "\"", "\\", "é", "\n",
  "true", "false", "not", "and", "or", "implies", "if", "then", "else", "for", "all", "exists",
  "integer", "forall", "div", "_",
]

// Uses one name for a value, a bound variable and a function at once.
pub fn uses_of_name(name: Str) -> Term {
  bound = variable(name, sort_named(name))
  logic.exists(bound, call(name, [bound], bound.sort).equal_to(value_named(name, 12)))
}

// A claim that has the term both in a given and in its goal.
pub fn claim_about(term: Term) -> Claim {
  test = if term.sort is :boolean { term } else { call("p_{term.sort}", [term], :boolean) }
  Claim { kind: :goal, source: "sample", givens: [test, value_named("p", 99)], goal: test }
}

pub fn many_givens() -> Claim {
  givens = operands_of(List.filled(300, Sort.boolean), 1)
  Claim { kind: Kind.assertion, source: "sample", givens, goal: value_named("p", 0) }
}

pub fn random_claims(seed: u64) -> List<Claim> {
  var generator = Generator(seed)
  claims_for(generator.task())
    + claims_for(generator.task())
    + claims_for(generator.task(has_jumps: true))
}

// Removes the differences that neither notation keeps, none of which changes a term's value.
pub fn as_written(term: Term) -> Term {
  match term.shape {
    :number(n) if n.negative => big_number(n.abs()).negated()
    :number(_) | :truth(_) | :variable(_) | :value(_) => term
    :apply(:all_of, []) => truth(true)
    :apply(:any_of, []) => truth(false)
    :apply(:all_of | :any_of, [only]) => as_written(only)
    :apply(operator, operands) => apply(operator, operands.map(operand => as_written(operand)))
    :quantify(quantifier, bound, body) =>
      Term.of_shape(:quantify(quantifier, bound, as_written(body)))
  }
}
