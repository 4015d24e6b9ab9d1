// Reads each script as a strict solver would, and expects it to ask about the same claims. The
// reader follows the SMT-LIB standard, and shares nothing with the writer.

import big { Integer }
import ../backward { Claim }
import ../logic { Operator, Sort, Term, apply, big_number, truth }
import ../smt
import ./samples { as_written, claim_about }

type Expression = atom(Text) | list(List<Expression>)

type Unreadable { reason: Text }

const symbol_bytes =
  ascii_set("abcdefghijklmnopqrstuvwxyzABCDEFGHIJKLMNOPQRSTUVWXYZ0123456789~!@$%^&*_-+=<>.?/")

fn expressions_in(script: Str) -> List<Expression> {
  var open = List<List<Expression>>(), items = List<Expression>(), at = 0
  while script.get(at) is some(byte) {
    var end = at + 1
    match byte {
      ' ' | '\n' | '\r' | '\t' => {}
      ';' => end = at + (script.bytes[at..].find_where(b => b is '\n' | '\r') else script.size - at)
      '(' => open.push(replace(edit items, []))
      ')' => {
        inner = replace(edit items, open.pop() else fail Unreadable { reason: "a stray )" })
        items.push(:list(inner))
      }
      else => {
        end = script.skip(at, symbol_bytes)
        if end == at { fail Unreadable { reason: "byte {byte} outside a comment" } }
        items.push(:atom(script[at..end]))
      }
    }

    at = end
  }

  if not open.is_empty() { fail Unreadable { reason: "an unclosed (" } }
  items
}

fn sort_of(expression: Expression) -> Sort {
  match expression {
    :atom("Int") => :integer
    :atom("Bool") => :boolean
    :list([:atom("Array"), :atom("Int"), :atom("Int")]) => :array
    else => fail Unreadable { reason: "the sort {expression}" }
  }
}

table operator_of(symbol: Str, operand_count: Int) -> Operator? {
  "+"        | 2   => :add
  "-"        | 2   => :subtract
  "-"        | 1   => :negate
  "*"        | 2   => :multiply
  "div"      | 2   => :divide
  "mod"      | 2   => :modulo
  "="        | 2   => :equal
  "distinct" | 2   => :unequal
  "<"        | 2   => :less
  "<="       | 2   => :at_most
  ">"        | 2   => :greater
  ">="       | 2   => :at_least
  "not"      | 1   => :opposite
  "and"      | 2.. => :all_of
  "or"       | 2.. => :any_of
  "=>"       | 2   => :implies
  "ite"      | 3   => :if_else
  "select"   | 2   => :item
  "store"    | 3   => :with_item
  _          | _   => none
}

// Splits a symbol into the name that it spells and its suffix, as NOTES.md describes them.
fn name_and_suffix(symbol: Str) -> (Text, Text) {
  (spelling, suffix) = symbol.cut('@')
  if spelling.is_empty() or spelling[0].is_digit() or spelling[0] == '.' or suffix is none {
    fail Unreadable { reason: "the symbol {symbol}" }
  }

  name: Text = if spelling == "%" { "" } else { spelling.percent_decode() else never }
  (name, suffix else never)
}

// What has been declared and asserted. A constant is a function without parameters.
type Scope { symbols: Map<Text, (List<Sort>, Sort)> = Map(), assertions: List<Term> = [] }

fn Scope.declare(edit self, symbol: Str, parameters: [Expression], returns: Expression) {
  if @symbols.has(symbol) { fail Unreadable { reason: "{symbol} is declared twice" } }
  @symbols[symbol] = (parameters.map(parameter => sort_of(parameter)), sort_of(returns))
}

fn Scope.term(edit self, expression: Expression) -> Term {
  match expression {
    :atom("true") => truth(true)
    :atom("false") => truth(false)
    :atom(numeral) if numeral == "0" or numeral[0] is '1'..='9' =>
      big_number(Integer.parse_decimal(numeral) else fail Unreadable { reason: numeral })
    :atom(symbol) => @declared(symbol, [])
    :list([:atom(word), :list([:list([:atom(symbol), sort])]), body])
        if word is "forall" | "exists" => {
      outside = copy @symbols
      @symbols[symbol] = ([], sort_of(sort))
      (bound, inside) = (@declared(symbol, []), @term(body))
      @symbols = outside
      if word == "forall" { logic.for_all(bound, inside) } else { logic.exists(bound, inside) }
    }
    :list(items) => {
      [:atom(symbol), _, ..] = items else fail Unreadable { reason: "the term {expression}" }
      operands = items[1..].map(item => @term(item))
      operator = operator_of(symbol, operands.size) else return @declared(symbol, operands)
      apply(operator, operands)
    }
  }
}

fn Scope.declared(self, symbol: Str, operands: [Term]) -> Term {
  (parameters, sort) = @symbols.get(symbol) else fail Unreadable { reason: "{symbol} is unknown" }
  if operands.map(operand => operand.sort) != parameters {
    fail Unreadable { reason: "{symbol} has the wrong operands" }
  }

  (name, suffix) = name_and_suffix(symbol)
  if suffix == "fn" { return logic.call(name, operands, sort) }
  variable = logic.variable(name, sort)
  if suffix == "bound" { return variable }
  version = suffix.to_int() else fail Unreadable { reason: "the symbol {symbol}" }
  Term.of_shape(:value(logic.Value { variable: variable.as_variable(), version }))
}

// Returns all that's asserted at each `check-sat`.
fn questions_in(script: Str) -> List<List<Term>> {
  var scope = Scope {}, outer = List<Scope>(), questions = List<List<Term>>()
  for at, command in expressions_in(script) {
    match command {
      :list([:atom("set-logic"), :atom("ALL")]) if at == 0 => {}
      :list([:atom("push"), :atom("1")]) => outer.push(scope)
      :list([:atom("pop"), :atom("1")]) => scope = outer.pop()
        else fail Unreadable { reason: "pop" }
      :list([:atom("declare-const"), :atom(symbol), sort]) => scope.declare(symbol, [], sort)
      :list([:atom("declare-fun"), :atom(symbol), :list(parameters), sort]) =>
        scope.declare(symbol, parameters, sort)
      :list([:atom("assert"), asserted]) => {
        term = scope.term(asserted)
        scope.assertions.push(term)
      }
      :list([:atom("check-sat")]) => questions.push(scope.assertions)
      else => fail Unreadable { reason: "the command {command}" }
    }
  }

  questions
}

// A counterexample to a claim makes its givens true and its goal false.
fn question_for(asked: Claim) -> List<Term> {
  (asked.givens + [asked.goal.opposite()]).map(term => as_written(term))
}

fn expect_same_questions(claims: [Claim]) {
  for asked in claims {
    expect questions_in(smt.query(asked)) == [question_for(asked)]
  }

  expect questions_in(smt.script(claims)) == claims.map(asked => question_for(asked))
}

test "a solver reads each operator back, inside each other one" {
  expect_same_questions(samples.nestings().map(term => claim_about(term)))
}

test "a solver reads back a constant of any size" {
  expect_same_questions(samples.constants().map(term => claim_about(term)))
}

test "a solver reads back every operand, given and claim, however many there are" {
  expect_same_questions(samples.wide_terms().map(term => claim_about(term)))
  expect_same_questions([samples.many_givens()])
  expect_same_questions([])
}

test "a solver reads back any name, and never takes a source for a command" (text: Text) {
  for name in samples.odd_names + [text] {
    expect_same_questions([Claim { ..claim_about(samples.uses_of_name(name)), source: name }])
  }
}

test "a solver reads back the claims of a random task" (seed: u64) {
  expect_same_questions(samples.random_claims(seed))
}
