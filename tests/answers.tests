// Exact answers for tasks where several rules meet. A change to the passes mustn't move them.

import ../backward { Claim, claims_for }
import ../bench/blocks { increment, jump_step, loop_of, repeated, set }
import ../logic { Term, boolean, call, for_all, integer, number, truth }
import ../program {
  Statement, Task, assert, assign, branch, break_loop, choose, condition, while_loop,
}
import ./verdicts { follows }

fn claims_of(take body: List<Statement>, goal: Term) -> List<Claim> {
  claims_for(Task { body, goals: [condition("goal", goal)] })
}

fn settled(claims: [Claim]) -> List<Bool> { claims.map(made => made.is_settled()) }

test "a break of two levels hands over only what's written further on" {
  inner =
    loop_of(boolean("q"), [branch("if", boolean("r"), [break_loop("out", 2)]), increment("y")])
  outer = loop_of(boolean("p"), [increment("x"), inner, increment("z")])
  claims = claims_of([outer], integer("x").at_most(integer("y").plus(integer("z"))))
  expect settled(claims) == [true, true, true, true, false]
  expect "{claims[4]}" == """
    goal: the goal holds at the end
      given reached@3 == (p@0 and x@2 == x@1 + 1 and q@0)
      given not p@0 or (reached@3 and r@0 and y@3 == y@2 and z@2 == z@1)
      show x@2 <= y@3 + z@2
    """
}

test "an inner loop keeps a variable that the outer one changes" {
  x = integer("x")
  turn = [
    set("x", 0),
    loop_of(boolean("q"), [branch("if", boolean("r"), [set("x", 1), break_loop("out")])]),
    assert("first", x.at_most(number(1))),
    assert("second", x.equal_to(number(0))),
  ]

  claims = claims_for(Task { body: [loop_of(boolean("p"), turn)], goals: [] })
  expect claims.map(made => follows(made)) == [true, true, true, true, false, true]
  expect "{claims[3]}" == """
    first: the assertion holds
      given p@0
      given (x@4 == 0 and not q@0) or (q@0 and r@0 and x@3 == 1 and x@4 == x@3)
      show x@4 <= 1
    """
}

test "the name for a path avoids even a bound variable of a failure goal that's never due" {
  (x, n, reached) = (integer("x"), integer("n"), integer("reached"))
  limit = n.plus(number(1))
  turn = repeated(jump_step(break_loop("out")), 2)
  task = Task {
    body: [loop_of(x.less_than(limit), turn, holds: x.at_most(limit))],
    goals: [condition("goal", x.at_most(n))],
    failure_goals: [condition("clean", for_all(reached, reached.at_least(x)))],
  }

  text = "{claims_for(task)[2]}"
  expect text.contains("given reached_@2 == ") and text.contains("given reached_@3 == ")
  expect not text.contains("reached@")
}

fn refusal(task: Task) -> Text {
  _ = claims_for(task) catch problem { return "{problem}" }
  "accepted"
}

test "a conflict in a failure goal is reported before a loop without an invariant" {
  task = Task { body: [while_loop("bare", boolean("p"), [], [set("x", 1)])], goals: [] }
  expect refusal(Task { ..task, failure_goals: [condition("clean", boolean("x"))] })
    == "clean: x is also used with other sorts"
  expect refusal(task) == "bare: this loop has no invariant"
}

test "an invariant that's false on entry is still a given for the other claims" {
  x = integer("x")
  counting = loop_of(integer("i").less_than(integer("n")), [increment("i")], x.equal_to(number(1)))
  claims = claims_of([set("x", 0), counting], x.equal_to(number(5)))
  expect "{claims[0]}" == "invariant: the invariant holds when the loop starts\n  show false"
  expect settled(claims) == [false, true, true]
}

test "an assumption that nothing meets settles a false goal" {
  impossible = condition("start", integer("x").less_than(integer("x")))
  task = Task { assumptions: [impossible], body: [], goals: [condition("goal", truth(false))] }
  expect settled(claims_for(task)) == [true]
}

test "two calls give the same value, but two choices needn't" {
  (x, y, random) = (integer("x"), integer("y"), call("random", [], :integer))
  expect settled(claims_of([assign("1", x, random), assign("2", y, random)], x.equal_to(y)))
    == [true]
  expect claims_of([choose("1", x), choose("2", y)], x.equal_to(y)).map(made => "{made}")
    == ["goal: the goal holds at the end\n  show x@1 == y@1"]
}

test "a loop whose test is true still counts as able to end by its test" {
  endless = loop_of(truth(true), [branch("if", boolean("q"), [break_loop("out", 2)])])
  turn = [
    branch("if", boolean("p"), [set("x", 1), endless]),
    assert("zero", integer("x").equal_to(number(0))),
    increment("i"),
  ]

  claims =
    claims_of([set("x", 0), loop_of(integer("i").less_than(integer("n")), turn)], truth(true))
  expect settled(claims) == [true, true, true, false, true, true]
  expect claims[3].source == "zero" and not follows(claims[3])
}
