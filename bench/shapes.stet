// The large tasks whose costs README.md promises. test/costs.stet runs them at their full size, and
// tests/costs.tests checks their claims at a small one.

import backward/logic { Term, boolean, integer, number, truth }
import backward/program { Statement, Task, assign, branch, break_loop, condition, while_loop }

// Each loop may run the next and then break, so they all keep the variables that the innermost
// sets.
pub fn ways_out(loops: Size, variables: Size) -> Task {
  var body = set_all(variables, 1)
  for _ in 0..loops {
    turn = [branch("if", boolean("p"), body + [break_loop("break")]), increment(integer("i"))]
    body = [loop_of(integer("i").less_than(integer("n")), truth(true), turn)]
  }

  asking_about_v0(set_all(variables, 0) + body)
}

// One loop adds 1 to this many variables, and then has as many branches that only break.
pub fn wide_loop(count: Size) -> Task {
  writes = List.filled_by(count, at => increment(integer("v{at}")))
  breaks = List.filled_by(count, at => break_if(integer("x").equal_to(number(at))))
  wide = loop_of(boolean("p"), integer("v0").at_least(number(0)), writes + breaks)
  asking_about_v0(set_all(1, 0) + [wide])
}

// Each loop has its own counter. It may break, and then runs the next loop.
pub fn counters(loops: Size, has_breaks: Bool = true) -> Task {
  n = integer("n")
  var body = List<Statement>()
  for at in reverse 0..loops {
    v = integer("v{at}")
    breaks: List<Statement> = if has_breaks { [break_if(v.equal_to(integer("x")))] } else { [] }
    body = [loop_of(v.less_than(n), v.at_most(n), breaks + body + [increment(v)])]
  }

  Task { body, goals: [condition("goal", integer("v0").at_most(n))] }
}

fn asking_about_v0(take body: List<Statement>) -> Task {
  (v0, zero) = (integer("v0"), number(0))
  Task { body, goals: [condition("goal", v0.at_least(zero)), condition("same", v0.equal_to(zero))] }
}

fn set_all(variables: Size, n: Int) -> List<Statement> {
  List.filled_by(variables, at => assign("set", integer("v{at}"), number(n)))
}

fn increment(counter: Term) -> Statement { assign("add", counter, counter.plus(number(1))) }

fn break_if(test: Term) -> Statement { branch("if", test, [break_loop("break")]) }

fn loop_of(test: Term, holds: Term, take body: List<Statement>) -> Statement {
  while_loop("loop", test, [condition("invariant", holds)], body)
}
