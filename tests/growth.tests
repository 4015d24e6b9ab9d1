// The programs that make the textbook's rules blow up, and the deepest that's accepted.

import ../backward { Claim, claims_for, default_max_nesting }
import ../logic { Term, boolean, if_else, integer, number }
import ../program { Statement, Task, assign, branch, choose, condition, while_loop }
import ../smt

fn claims_of(take body: List<Statement>) -> List<Claim> {
  claims_for(Task { body, goals: [condition("goal", integer("x").at_least(integer("y")))] })
}

// The size of the goal's claim after `count` copies of a block.
fn size_after(block: [Statement], count: Size) -> Int {
  last = claims_of(List.filled(count, copy block).flat_map(each_one => each_one)).last() else never
  last.goal.size() + last.givens.sum(given => given.size())
}

fn grows_linearly(block: [Statement]) -> Bool {
  (first, second, third) = (size_after(block, 120), size_after(block, 240), size_after(block, 360))
  first < second and third - second == second - first
}

test "each further branch adds the same amount to a claim" {
  (x, y) = (integer("x"), integer("y"))
  (grow_x, grow_y) = (assign("2", x, x.plus(y)), assign("3", y, y.times(x)))
  inner = branch("1", x.less_than(y), [grow_x], [grow_y])
  expect grows_linearly([inner])
  expect grows_linearly([branch("4", x.unequal_to(y), [inner, inner], [choose("5", y), inner])])

  kept = condition("6", x.at_most(y))
  expect grows_linearly([while_loop("7", x.less_than(y), [kept], [inner]), inner])
}

test "doubling a variable again and again doesn't double the claim" {
  x = integer("x")
  expect grows_linearly([assign("1", x, x.plus(x))])
}

test "squaring a constant again and again doesn't double its digits" {
  x = integer("x")
  claims = claims_of([assign("1", x, number(3))] + List.filled(100, assign("2", x, x.times(x))))
  expect "{claims[0]}".size < 4000
}

// Each step uses the last one twice, so written out, this has more than 2^40 parts.
test "the largest of 40 values, as one term, is refused instead of hanging" {
  var largest = integer("x")
  for i in 1..40 {
    next = integer("v{i}")
    largest = if_else(largest.less_than(next), next, largest)
  }

  expect claims_of([assign("max", integer("x"), largest)]) fails :too_large("max")
}

test "the deepest statement can hold the deepest term" {
  set_time_limit(120s)
  x = integer("x")
  var term = x
  for _ in 1..default_max_nesting { term = term.times(integer("y")) }

  var statement = assign("innermost", x, term)
  for level in 1..default_max_nesting {
    statement = branch("if", boolean("p{level}"), [assign("then", x, number(level))], [statement])
  }

  claims = claims_of([statement])
  expect "{claims[0]}".count("if ") == default_max_nesting - 1
  expect smt.script(claims).count("(ite ") == default_max_nesting - 1
}
