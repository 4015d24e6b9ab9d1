// Times the package on large tasks of several shapes, and prints how large their claims are.

import backward
import backward/logic { boolean, integer, number }
import backward/program {
  Statement, Task, assert, assign, branch, break_loop, condition, finish_run,
}
import backward/smt
import ./blocks { bounded_loop, jump_step, loop_of, repeated }
import ./shapes

fn main() {
  (x, y) = (integer("x"), integer("y"))
  step = branch("if", x.less_than(y), [assign("x", x, x.plus(y))], [assign("y", y, y.minus(x))])
  measure("100,000 branches in a row", List.filled(100_000, step))

  measure("100,000 branches, each with its own variable", List.filled_by(100_000, i => {
    own = integer("v{i}")
    branch("if", own.less_than(x), [assign("own", own, x), assign("x", x, own.plus(number(1)))])
  }))

  checked = [step, assert("assert", x.unequal_to(y))]
  measure("2,000 branches, each with an assertion", repeated(checked, 2000))

  var chain = assign("last", x, y)
  for i in 1..999 {
    chain = branch("if", boolean("p{i}"), [assign("v", integer("v{i}"), x)], [chain])
  }

  measure("999 nested branches, each with its own variable", [chain])

  var nest = step
  for _ in 1..999 { nest = loop_of(x.less_than(y), [nest], holds: x.at_most(y)) }

  measure("998 nested loops", [nest])
  measure_jumps()
  measure_kept_variables()
  measure_shapes()
}

fn measure_jumps() {
  breaking = jump_step(break_loop("break"))
  measure("300 loops in a row, each with a break", List.filled(300, bounded_loop(breaking)))
  measure("1,000 breaks in one loop", [bounded_loop(repeated(breaking, 1000))])
  measure("100,000 breaks in one loop", [bounded_loop(repeated(breaking, 100_000))])
  measure("1,000 finishes", repeated(jump_step(finish_run("finish")), 1000))

  own = List.filled_by(1000, i => jump_step(break_loop("break"), counter: "v{i}"))
  measure("1,000 breaks, each with its own variable", [bounded_loop(own.flat_map(step => step))])

  for depth in [30, 500] {
    var body = List<Statement>()
    for _ in 0..depth { body = [bounded_loop(body + breaking)] }
    measure("{depth} nested loops, each with a break", body)
  }
}

fn measure_kept_variables() {
  x = integer("x")
  coded = List.filled_by(1000, i => {
    set = assign("set", integer("code"), number(i))
    branch("if", x.equal_to(number(i)), [set, break_loop("break")])
  })

  measure("1,000 breaks that each set a code", [bounded_loop(coded)])

  for count in [1, 100] {
    writes = List.filled_by(count, i => assign("set", integer("v{i}"), x))
    var body: List<Statement> = [branch("if", boolean("p"), writes + [finish_run("finish")])]
    for _ in 0..500 { body = [bounded_loop(body)] }
    measure("500 nested loops that keep {count.with_noun("variable", "variables")}", body)
  }
}

fn measure_shapes() {
  measure_task(
    "500 nested loops that break and keep 100 variables",
    shapes.kept_variables(500, 100),
  )
  measure_task("8,000 writes, and then 8,000 breaks", shapes.wide_loop(8000))
  measure_task("1,000 nested counters", shapes.counters(1000, has_breaks: false))
  measure_task("1,000 nested counters, each with a break", shapes.counters(1000))
}

fn measure(title: Str, take body: List<Statement>) {
  goals = [condition("goal", integer("x").at_least(integer("y")))]
  measure_task(title, Task { body, goals })
}

fn measure_task(title: Str, task: Task) {
  start = Clock.monotonic()
  claims = backward.claims_for(task)
  made = Clock.monotonic()
  bytes = claims.sum(each_claim => smt.query(each_claim).size)
  Console.print("{title}: {claims.size.with_noun("claim", "claims")} in {made - start}")
  Console.print("  {bytes.with_commas()} bytes of SMT-LIB in {Clock.monotonic() - made}")
}
