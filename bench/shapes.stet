// The large tasks whose costs README.md promises. main.stet times them, test/costs.stet holds them
// to their limits, and tests/costs.tests checks their claims at a small size.

import backward/logic { Term, boolean, integer, number }
import backward/program { Statement, Task, branch, break_loop, condition }
import ./blocks { bounded_loop, increment, loop_of, set }

// Each loop may run the next and then break, so they all keep the variables that the innermost
// sets.
pub fn kept_variables(loops: Size, variables: Size) -> Task {
  var body = set_all(variables, 1)
  for _ in 0..loops {
    turn = [branch("if", boolean("p"), body + [break_loop("break")]), increment("i")]
    body = [loop_of(integer("i").less_than(integer("n")), turn)]
  }

  asking_about_v0(set_all(variables, 0) + body)
}

// One loop adds 1 to this many variables, and then has as many branches that only break.
pub fn wide_loop(count: Size) -> Task {
  writes = List.filled_by(count, at => increment("v{at}"))
  breaks = List.filled_by(count, at => break_if(integer("x").equal_to(number(at))))
  wide = loop_of(boolean("p"), writes + breaks, holds: integer("v0").at_least(number(0)))
  asking_about_v0(set_all(1, 0) + [wide])
}

// Each loop has its own counter. It may break, and then runs the next loop.
pub fn counters(loops: Size, has_breaks: Bool = true) -> Task {
  var body = List<Statement>()
  for at in reverse 0..loops {
    v = integer("v{at}")
    breaks: List<Statement> = if has_breaks { [break_if(v.equal_to(integer("x")))] } else { [] }
    body = [bounded_loop(breaks + body + [increment("v{at}")], counter: "v{at}")]
  }

  Task { body, goals: [condition("goal", integer("v0").at_most(integer("n")))] }
}

fn asking_about_v0(take body: List<Statement>) -> Task {
  (v0, zero) = (integer("v0"), number(0))
  Task { body, goals: [condition("goal", v0.at_least(zero)), condition("same", v0.equal_to(zero))] }
}

fn set_all(variables: Size, n: Int) -> List<Statement> {
  List.filled_by(variables, at => set("v{at}", n))
}

fn break_if(test: Term) -> Statement { branch("if", test, [break_loop("break")]) }
