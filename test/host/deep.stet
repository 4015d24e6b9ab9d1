// A library that builds deep tasks, so that test/stack.py can run them on a host's small stack.

import backward { claims_for }
import backward/logic { Term, array, boolean, integer, number }
import backward/program {
  Statement, Task, assert, assign, assume, branch, break_loop, condition, fail_run,
}
import backward/smt
import ../../bench/blocks { loop_of }

// Sets x to j if k is j, for each j below the count.
export fn else_ifs(count: Size, max_nesting: Size) -> Text
    fails backward.Problem | logic.TermError {
  x = integer("x")
  var body = List<Statement>()
  for j in reverse 0..count {
    body = [branch("if", integer("k").equal_to(number(j)), [assign("set", x, number(j))], body)]
  }

  report(Task { body, goals: [condition("goal", x.at_least(number(0)))] }, max_nesting)
}

export fn long_sum(count: Size, max_nesting: Size) -> Text
    fails backward.Problem | logic.TermError {
  var total = integer("v0")
  for at in 1..count { total = total.plus(integer("v{at}")) }
  report(Task { body: [], goals: [condition("goal", total.at_least(number(0)))] }, max_nesting)
}

// What each level of a task's statements is.
pub type Nest =
  | then_arms
  | else_ifs
  | else_ifs_that_break
  | else_ifs_before_a_break
  | loops
  | loops_that_keep
  | loops_that_break_first
  | loops_that_break_last

// What each level of a term is. Between them, these go down each path of each recursion on terms.
pub type Chain =
  | left_operands
  | right_operands
  | signs
  | calls
  | choices
  | indexes
  | stores
  | negations
  | connectives
  | implications
  | quantifiers

// The statements and the terms at the bottom of them are both just as deep as `depth`. Each term is
// there twice, so that the copies get compared.
export fn deepest(nest: Nest, chain: Chain, depth: Size, max_nesting: Size) -> Text
    fails backward.Problem | logic.TermError {
  (deep, twin) = (deep_test(chain, depth), deep_test(chain, depth))
  var body: List<Statement> = [assign("set", boolean("q"), deep), assert("bottom", deep)]
  body.append([assume("twin", twin), assert("again", twin)])

  // A break under a branch is two levels below its loop, so the bottom has to be as well.
  body = nested(:then_arms, 0, body)
  is_in_loop = nest is :else_ifs_that_break | :else_ifs_before_a_break
  for level in (if is_in_loop { 3 } else { 2 })..depth { body = nested(nest, level, body) }
  if is_in_loop { body = [loop_of(boolean("p"), body + [break_loop("last")])] }

  goals = [condition("goal", boolean("q")), condition("goal", integer("x").at_least(number(0)))]
  report(Task { body, goals }, max_nesting)
}

// One loop has this many statements in a row, each of which is shallow.
export fn longest(nest: Nest, count: Size, max_nesting: Size) -> Text
    fails backward.Problem | logic.TermError {
  (a, x) = (array("a"), integer("x"))
  writes: List<Statement> = [assign("store", a, a.with_item(x, x)), assign("load", x, a.item(x))]
  turn = List.filled_by(count, at => nested(nest, at, writes)).flat_map(block => block)
  goals = [condition("goal", x.at_least(number(0)))]
  report(Task { body: [loop_of(boolean("p"), turn + [break_loop("last")])], goals }, max_nesting)
}

fn nested(nest: Nest, level: Int, take inner: List<Statement>) -> List<Statement> {
  (test, set) = (integer("k").equal_to(number(level)), assign("set", integer("x"), number(level)))
  p = boolean("p")
  fact = assume("fact", boolean("p{level}"))
  inner.push(fact)
  [
    match nest {
      :then_arms => branch("if", test, inner, [set])
      :else_ifs | :else_ifs_before_a_break => branch("if", test, [set], inner)
      :else_ifs_that_break => branch("if", test, [set, break_loop("break")], inner)
      :loops => loop_of(p, inner)
      :loops_that_keep => loop_of(p, inner + [fail_run("fail")])
      :loops_that_break_first => loop_of(p, [branch("if", test, [break_loop("break")])] + inner)
      :loops_that_break_last => loop_of(p, inner + [branch("if", test, [break_loop("break")])])
    },
  ]
}

// A condition that's this deep, and that simplifying doesn't make shallow.
fn deep_test(chain: Chain, depth: Size) -> Term {
  (a, p, y) = (array("a"), boolean("p"), integer("y"))
  var term = match chain {
    :negations | :connectives | :implications | :quantifiers => y.less_than(number(0))
    :stores => a.with_item(y, y)
    else => y
  }

  for level in (if chain is :stores { 4 } else { 2 })..depth {
    term = match chain {
      :left_operands => term.times(y)
      :right_operands => y.minus(term)
      :signs => if level % 2 == 0 { term.negated() } else { y.divided_by(term) }
      :calls => logic.call("f", [y, term], :integer)
      :choices => logic.if_else(p, number(level), term)
      :indexes => a.item(term)
      :stores => term.with_item(number(level), y)
      :negations => if level % 2 == 0 { term.opposite() } else { p.equal_to(term) }
      :connectives => logic.apply(if level % 2 == 0 { :all_of } else { :any_of }, [p, term])
      :implications => p.implies(term)
      :quantifiers => logic.for_all(y, term)
    }
  }

  if term.sort is :array { term = term.item(number(0)) }
  if term.sort is :boolean { term } else { term.less_than(integer("z")) }
}

// Counts the claims that come out as text and as SMT-LIB, unless the task is too deep.
fn report(task: Task, max_nesting: Size) -> Text {
  claims = claims_for(task, max_nesting) catch :too_deep(_) { return "too deep" }
  shown = claims.sum(made => "{made}".count("\n  show "))
  "{claims.size} claims, {shown} shown, {smt.script(claims).count("(check-sat)")} queries"
}
