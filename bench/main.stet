// Times the package on large tasks of several shapes, and prints how large their claims are.

import backward
import backward/logic { boolean, integer, number }
import backward/program { Statement, Task, assert, assign, branch, condition, while_loop }
import backward/smt

fn main() {
  (x, y) = (integer("x"), integer("y"))
  step = branch("if", x.less_than(y), [assign("x", x, x.plus(y))], [assign("y", y, y.minus(x))])
  measure("100,000 branches in a row", List.filled(100_000, step))

  measure("100,000 branches, each with its own variable", List.filled_by(100_000, i => {
    own = integer("v{i}")
    branch("if", own.less_than(x), [assign("own", own, x), assign("x", x, own.plus(number(1)))])
  }))

  checked = [step, assert("assert", x.unequal_to(y))]
  measure("2,000 branches, each with an assertion", List.filled(2000, checked).flat_map(b => b))

  var chain = assign("last", x, y)
  for i in 1..999 {
    chain = branch("if", boolean("p{i}"), [assign("v", integer("v{i}"), x)], [chain])
  }

  measure("999 nested branches, each with its own variable", [chain])

  var nest = step
  for _ in 1..999 {
    nest = while_loop("loop", x.less_than(y), [condition("i", x.at_most(y))], [nest])
  }

  measure("998 nested loops", [nest])
}

fn measure(title: Str, take body: List<Statement>) {
  task = Task { body, goals: [condition("goal", integer("x").at_least(integer("y")))] }
  start = Clock.monotonic()
  claims = backward.claims_for(task)
  made = Clock.monotonic()
  bytes = claims.sum(each_claim => smt.query(each_claim).size)
  Console.print("{title}: {claims.size.with_noun("claim", "claims")} in {made - start}")
  Console.print("  {bytes.with_commas()} bytes of SMT-LIB in {Clock.monotonic() - made}")
}
