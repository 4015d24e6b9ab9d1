// Reads each claim's text as a careful person would, and expects to get the same claim. The reader
// has the usual precedence for arithmetic, and refuses what people could read in two ways, such as
// `p and q or r`, `not x == y` and `p == q == r`. It shares nothing with the writer.

import big { Integer }
import json
import ../backward { Claim }
import ../logic { Operator, Sort, Term, apply, big_number, truth, variable }
import ./samples { as_written, claim_about, sort_named, value_named }

type Unreadable { rest: Text }

const word_bytes = ascii_set_where(c => c.is_letter() or c.is_digit() or c == '_')

// A token is a word, a number, a quoted name or a sign.
fn token_end(text: Str, start: Int) -> Int {
  if word_bytes.has(text[start]) { return text.skip(start, word_bytes) }
  if text[start] != '"' {
    return start + if text.get(start + 1) == '=' { 2 } else { 1 }
  }

  var at = start + 1
  while text[at] != '"' {
    at += if text[at] == '\\' { 2 } else { 1 }
  }

  at + 1
}

type Reader { tokens: List<Text> = [], at: Int = 0 }

fn term_in(text: Str) -> Term {
  var reader = Reader {}, at = 0
  while at < text.size {
    end = token_end(text, at)
    reader.tokens.push(text[at..end])
    at = text.skip(end, " ")
  }

  term = reader.term()
  if reader.at < reader.tokens.size { fail reader.confusion() }
  term
}

fn Reader.confusion(self) -> Unreadable { Unreadable { rest: @tokens[@at..].join(" ") } }

fn Reader.next(edit self) -> Text {
  token = @tokens.get(@at) else fail @confusion()
  @at += 1
  token
}

fn Reader.accept(edit self, token: Str) -> Bool {
  is_next = @tokens.get(@at) == token
  if is_next { @at += 1 }
  is_next
}

fn Reader.pass(edit self, token: Str) {
  if not @accept(token) { fail @confusion() }
}

fn Reader.operator(edit self, signs: [(Str, Operator)]) -> Operator? {
  for (sign, operator) in signs {
    if @accept(sign) { return operator }
  }

  none
}

// A quantifier and an `else` take in all that follows them.
fn Reader.term(edit self) -> Term {
  if @accept("exists") { return logic.exists(@bound(), @term()) }
  if @accept("for") {
    @pass("all")
    return logic.for_all(@bound(), @term())
  }

  if not @accept("if") { return @implication() }
  test = @implication()
  @pass("then")
  then = @implication()
  @pass("else")
  logic.if_else(test, then, @term())
}

fn Reader.bound(edit self) -> Term {
  sort = Sort.from_name(@next()) else fail @confusion()
  name = @name()
  @pass(":")
  variable(name, sort)
}

fn Reader.implication(edit self) -> Term {
  premise = @connected()
  if @accept("implies") { premise.implies(@connected()) } else { premise }
}

fn Reader.connected(edit self) -> Term {
  var parts: List<Term> = [@negation()]
  while @accept("and") { parts.push(@negation()) }
  if parts.size > 1 { return logic.all_of(parts) }
  while @accept("or") { parts.push(@negation()) }
  if parts.size > 1 { logic.any_of(parts) } else { parts[0] }
}

fn Reader.negation(edit self) -> Term {
  if @accept("not") { @indexed().opposite() } else { @comparison() }
}

fn Reader.comparison(edit self) -> Term {
  left = @sum()
  operator = @operator([
    ("==", :equal),
    ("!=", :unequal),
    ("<", :less),
    ("<=", :at_most),
    (">", :greater),
    (">=", :at_least),
  ]) else return left
  apply(operator, [left, @sum()])
}

fn Reader.sum(edit self) -> Term {
  var left = @product()
  while @operator([("+", :add), ("-", :subtract)]) is some(operator) {
    left = apply(operator, [left, @product()])
  }

  left
}

fn Reader.product(edit self) -> Term {
  var left = @signed()
  while @operator([("*", :multiply), ("/", :divide), ("%", :modulo)]) is some(operator) {
    left = apply(operator, [left, @signed()])
  }

  left
}

fn Reader.signed(edit self) -> Term {
  if @accept("-") { @indexed().negated() } else { @indexed() }
}

fn Reader.indexed(edit self) -> Term {
  var term = @atom()
  while @accept("[") {
    index = @implication()
    term = if @accept(":=") { term.with_item(index, @implication()) } else { term.item(index) }
    @pass("]")
  }

  term
}

fn Reader.atom(edit self) -> Term {
  if @accept("true") { return truth(true) }
  if @accept("false") { return truth(false) }
  if @accept("(") {
    inner = @term()
    @pass(")")
    return inner
  }

  if @tokens.get(@at) is some(token) and token[0].is_digit() {
    return big_number(Integer.parse_decimal(@next()) else fail @confusion())
  }

  name = @name()
  if @accept("@") {
    return value_named(name, @next().to_int() else fail @confusion())
  }

  if not @accept("(") { return variable(name, sort_named(name)) }

  var arguments = List<Term>()
  while not @accept(")") {
    if not arguments.is_empty() { @pass(",") }
    arguments.push(@implication())
  }

  logic.call(name, arguments, sort_named(name))
}

fn Reader.name(edit self) -> Text {
  token = @next()
  if token[0] == '"' { return json.decode<Text>(token) }
  is_keyword = "true false not and or implies if then else for all exists".words().has(token)
  if is_keyword or not (token[0].is_letter() or token[0] == '_') { fail @confusion() }
  token
}

// The first line is the label, the last is the goal, and the givens are between them.
fn expect_same_claim(shown: Claim) {
  lines = "{shown}".replace("\r", "\n").split('\n').map(line => copy line)
  expect lines[0] == shown.label()

  var terms = List<Term>()
  for at in 1..lines.size {
    prefix = if at == lines.size - 1 { "  show " } else { "  given " }
    terms.push(term_in(lines[at].strip_prefix(prefix) else fail Unreadable { rest: lines[at] }))
  }

  expect terms == (shown.givens + [shown.goal]).map(term => as_written(term))
}

test "a person reads each operator back, inside each other one" {
  for term in samples.nestings() { expect_same_claim(claim_about(term)) }
}

test "a person reads back a constant of any size" {
  for term in samples.constants() { expect_same_claim(claim_about(term)) }
}

test "a person reads back every operand and given, however many there are" {
  for term in samples.wide_terms() { expect_same_claim(claim_about(term)) }
  expect_same_claim(samples.many_givens())
}

test "a person reads back any name" (text: Text) {
  for name in samples.odd_names + [text] {
    expect_same_claim(claim_about(samples.uses_of_name(name)))
  }
}

test "a person reads back a name whose control characters were escaped" {
  name = each("\u{7f}", "x\u{2028}y", "\u{10fe80}")
  expect_same_claim(claim_about(samples.uses_of_name(name)))
}

test "a source can't pass for a given or a goal" (text: Text) {
  for source in ["a\n  given false", "a\r  show true", "\u{feff}", text] {
    expect_same_claim(Claim { ..claim_about(truth(false)), source })
  }
}

test "a person reads back the claims of a random task" (seed: u64) {
  for made in samples.random_claims(seed) { expect_same_claim(made) }
}
