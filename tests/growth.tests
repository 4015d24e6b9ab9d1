// The programs that make the textbook's rules blow up, and the deepest that's accepted.

import ../backward { Claim, claims_for, default_max_nesting }
import ../bench/blocks { bounded_loop, jump_step, loop_of, repeated }
import ../logic { Term, boolean, if_else, integer, number }
import ../program {
  Statement, Task, assign, branch, break_loop, choose, condition, continue_loop, fail_run,
  finish_run,
}
import ../smt
import ./linear { is_linear }

fn claims_of(take body: List<Statement>) -> List<Claim> {
  claims_for(Task { body, goals: [condition("goal", integer("x").at_least(integer("y")))] })
}

fn size_of(made: Claim) -> Int { made.goal.size() + made.givens.sum(given => given.size()) }

fn goal_claim(take body: List<Statement>) -> Int { size_of(claims_of(body).last() else never) }

fn largest_claim(take body: List<Statement>) -> Int {
  claims_of(body).map(made => size_of(made)).max() else never
}

test "each further branch adds the same amount to a claim" {
  (x, y) = (integer("x"), integer("y"))
  (grow_x, grow_y) = (assign("2", x, x.plus(y)), assign("3", y, y.times(x)))
  inner = branch("1", x.less_than(y), [grow_x], [grow_y])
  outer = branch("4", x.unequal_to(y), [inner, inner], [choose("5", y), inner])
  looping = loop_of(x.less_than(y), [inner], holds: x.at_most(y))
  expect is_linear(120, count => goal_claim(repeated([inner], count)))
  expect is_linear(120, count => goal_claim(repeated([outer], count)))
  expect is_linear(120, count => goal_claim(repeated([looping, inner], count)))
}

test "doubling a variable again and again doesn't double the claim" {
  x = integer("x")
  expect is_linear(120, count => goal_claim(repeated([assign("1", x, x.plus(x))], count)))
}

test "squaring a constant again and again doesn't double its digits" {
  x = integer("x")
  claims = claims_of([assign("1", x, number(3))] + List.filled(100, assign("2", x, x.times(x))))
  expect "{claims[0]}".size < 4000
}

// Each step uses the last one twice, so written out, this has more than 2^40 parts.
test "the largest of 40 values, as one term, is refused instead of hanging" {
  var largest = integer("x")
  for i in 1..40 {
    next = integer("v{i}")
    largest = if_else(largest.less_than(next), next, largest)
  }

  expect claims_of([assign("max", integer("x"), largest)]) fails :too_large("max")
}

test "the deepest statement can hold the deepest term" {
  set_time_limit(120s)
  x = integer("x")
  var term = x
  for _ in 1..default_max_nesting { term = term.times(integer("y")) }

  var statement = assign("innermost", x, term)
  for level in 1..default_max_nesting {
    statement = branch("if", boolean("p{level}"), [assign("then", x, number(level))], [statement])
  }

  claims = claims_of([statement])
  expect "{claims[0]}".count("if ") == default_max_nesting - 1
  expect smt.script(claims).count("(ite ") == default_max_nesting - 1
}

// Loops inside one another, each of which begins with a step that breaks.
fn nested_breaks(count: Size) -> List<Statement> {
  var body = List<Statement>()
  for _ in 0..count { body = [bounded_loop(jump_step(break_loop("break")) + body)] }
  body
}

// Each loop has a break after its inner loop, and the innermost has one to each loop around it. So
// every way out of every loop goes through all the loops inside it.
fn crossing_breaks(count: Size) -> List<Statement> {
  var body = List<Statement>()
  for levels in 1..=count { body.append(jump_step(break_loop("far", levels))) }
  for _ in 0..count { body = [bounded_loop(body + jump_step(break_loop("near")))] }
  body
}

test "hundreds of jumps get their claims" {
  step = jump_step(break_loop("break"))
  expect claims_of(repeated([bounded_loop(step)], 300)).size == 601
  expect claims_of([bounded_loop(repeated(step, 1000))]).size == 3
  expect claims_of(nested_breaks(30)).size == 61
  expect claims_of(repeated(jump_step(finish_run("finish")), 1000)).size == 1001
}

test "each further jump in a row adds the same amount to the largest claim" {
  step = jump_step(each(break_loop("1"), continue_loop("2"), finish_run("3"), fail_run("4")))
  expect is_linear(24, count => largest_claim([bounded_loop(repeated(step, count))]))
  expect is_linear(24, count => largest_claim(repeated([bounded_loop(step)], count)))
}

test "each further level of breaks adds the same amount to the largest claim" {
  expect is_linear(24, count => largest_claim(nested_breaks(count)))
  expect is_linear(24, count => largest_claim(crossing_breaks(count)))

  // Here each break is one branch deeper than the last.
  expect is_linear(24, count => {
    var body = List<Statement>()
    for _ in 0..count {
      body = [branch("if", boolean("p"), body), branch("if", boolean("q"), [break_loop("break")])]
    }

    largest_claim([bounded_loop(body)])
  })
}

// If x is y, sets a code and jumps.
fn coded_jump(code: Str, jump: Statement) -> List<Statement> {
  set = assign("set", integer(code), integer("x"))
  [branch("if", integer("x").equal_to(integer("y")), [set, jump])]
}

test "each further write on the way out adds the same amount to the largest claim" {
  step = coded_jump("code", each(break_loop("1"), fail_run("2"))) + jump_step(continue_loop("3"))
  expect is_linear(24, count => largest_claim([bounded_loop(repeated(step, count))]))
  expect is_linear(24, count => largest_claim(repeated([bounded_loop(step)], count)))
  expect is_linear(24, count => {
    var body = List<Statement>()
    for _ in 0..count { body = [bounded_loop(step + body)] }
    largest_claim(body)
  })
}

// This many loops inside one another, where the innermost writes as many variables and then jumps.
fn all_keeping(count: Size, jump: Statement) -> List<Statement> {
  var body = List.filled_by(count, at => choose("set", integer("v{at}"))) + [jump]
  for _ in 0..count { body = [bounded_loop(body)] }
  body
}

test "loops that all keep many variables don't make a claim grow with both numbers" {
  expect is_linear(24, count => largest_claim(all_keeping(count, break_loop("out", count))))

  // With no break, their old values are written in place, and add nothing.
  out = fail_run("out")
  expect largest_claim(all_keeping(72, out)) == largest_claim(all_keeping(24, out))
}

test "a loop can write a variable on its way out of a thousand others" {
  set_time_limit(120s)
  depth = 1000
  var body = coded_jump("code", fail_run("fail"))
  for _ in 2..depth { body = [bounded_loop(body), finish_run("finish")] }

  code = integer("code")
  goals = [condition("same", code.equal_to(code.at_start()))]
  claims = claims_for(Task { body, goals }, max_nesting: depth)
  expect claims.filter(made => made.source == "same").all(made => made.is_settled())
}

fn depth_of(term: Term) -> Int {
  match term.shape {
    :apply(_, operands) => 1 + (operands.map(operand => depth_of(operand)).max() else 0)
    else => 1
  }
}

test "jumps in a row aren't nesting, in the task or in its claims" {
  set_time_limit(120s)
  step = jump_step(each(break_loop("1"), fail_run("2")))
  body = [bounded_loop(repeated(step, 2 * default_max_nesting))]
  goals = [condition("goal", integer("x").at_least(integer("y")))]
  for made in claims_for(Task { body, goals }, max_nesting: 3) {
    expect made.givens.all(given => depth_of(given) < 10)
  }
}

test "the deepest statement can hold the deepest term, on the way to a break" {
  set_time_limit(120s)
  x = integer("x")
  var term = x
  for _ in 1..default_max_nesting { term = term.times(integer("y")) }

  var statement = assign("innermost", x, term)
  for level in 2..default_max_nesting {
    then = if level % 100 == 0 { break_loop("then") } else { assign("then", x, number(level)) }
    statement = branch("if", boolean("p{level}"), [then], [statement])
  }

  after_loop = claims_of([bounded_loop([statement, break_loop("last")])])[2]
  expect "{after_loop}".count(" * ") == default_max_nesting - 1
  expect smt.query(after_loop).count("(* ") == default_max_nesting - 1
}
