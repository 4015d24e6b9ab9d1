// The statements that the benchmarks and the tests build their tasks from.

import backward/logic { Term, integer, number, truth }
import backward/program { Statement, assign, branch, condition, while_loop }

// Its invariant is `holds`, or else `true`.
pub fn loop_of(test: Term, take body: List<Statement>, holds: Term? = none) -> Statement {
  while_loop("loop", test, [condition("invariant", holds else truth(true))], body)
}

// Runs while the counter is less than n, with the invariant that it's at most n.
pub fn bounded_loop(take body: List<Statement>, counter: Str = "x") -> Statement {
  (counted, n) = (integer(counter), integer("n"))
  loop_of(counted.less_than(n), body, holds: counted.at_most(n))
}

pub fn set(name: Str, n: Int) -> Statement { assign("set", integer(name), number(n)) }

pub fn increment(name: Str) -> Statement {
  assign("add", integer(name), integer(name).plus(number(1)))
}

// If the counter is y, jumps, and otherwise adds 1 to the counter.
pub fn jump_step(jump: Statement, counter: Str = "x") -> List<Statement> {
  [branch("if", integer(counter).equal_to(integer("y")), [jump]), increment(counter)]
}

pub fn repeated(block: [Statement], count: Size) -> List<Statement> {
  List.filled(count, copy block).flat_map(each_one => each_one)
}
