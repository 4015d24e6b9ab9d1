// Tasks that leave early, with the verdict that each of their claims should get.

import ../backward { Claim, claims_for }
import ../logic { integer, number, truth }
import ../program {
  Statement, Task, assert, assign, branch, choose, condition, continue_loop, fail_run, finish_run,
  while_loop,
}
import ../smt
import ./verdicts { follows }

fn verdicts(task: Task) -> List<(Text, Bool)> {
  claims_for(task).map(made => (made.label(), follows(made)))
}

// Takes a lock, and may fail or finish before it releases it.
fn locking_task(before_each_jump: [Statement]) -> Task {
  (lock, r, n, zero) = (integer("lock"), integer("r"), integer("n"), number(0))
  Task {
    body: [
      assign("line 1", lock, number(1)),
      choose("line 2", r),
      branch("line 3", r.unequal_to(zero), before_each_jump + [fail_run("line 3")]),
      branch("line 4", n.equal_to(zero), before_each_jump + [finish_run("line 4")]),
      assign("line 5", lock, zero),
    ],
    goals: [condition("done", lock.equal_to(zero))],
    failure_goals: [condition("clean", lock.equal_to(zero))],
  }
}

test "each way out of a task gets its own claim" {
  expect verdicts(locking_task([])) == [
    ("clean: the failure goal holds on failing at line 3", false),
    ("done: the goal holds on finishing at line 4", false),
    ("done: the goal holds at the end", true),
  ]

  released = locking_task([assign("release", integer("lock"), number(0))])
  expect verdicts(released).map(verdict => verdict.1) == [true, true, true]
}

test "without failure goals, a fail asks nothing" {
  expect verdicts(Task { ..locking_task([]), failure_goals: [] }) == [
    ("done: the goal holds on finishing at line 4", false),
    ("done: the goal holds at the end", true),
  ]
}

test "a claim at a jump has both sources, for a caller and for a solver" {
  claims = claims_for(locking_task([]))
  expect claims[0] is Claim { kind: :failure_goal, source: "clean", jump: some("line 3"), .. }
  expect claims[1] is Claim { kind: :goal_on_finishing, source: "done", jump: some("line 4"), .. }
  expect claims[2] is Claim { kind: :goal, source: "done", jump: none, .. }
  expect smt.query(claims[1]).lines()[0] == "; done: the goal holds on finishing at line 4"
}

test "after a fail, it's just known that its test was false" {
  (x, y) = (integer("x"), integer("y"))
  body = [
    branch("1", x.less_than(number(0)), [fail_run("1")]),
    branch("2", x.greater_than(number(9)), [fail_run("2")]),
  ]

  [only] = claims_for(Task { body, goals: [condition("goal", x.at_most(y))] }) else never
  expect "{only}" == """
    goal: the goal holds at the end
      given x@0 >= 0
      given x@0 <= 9
      show x@0 <= y@0
    """
}

test "what no run reaches still gets its claims, which are true" {
  body = [finish_run("1"), assert("2", truth(false))]
  expect verdicts(Task { body, goals: [condition("goal", truth(true))] }) == [
    ("goal: the goal holds on finishing at 1", true),
    ("2: the assertion holds", true),
    ("goal: the goal holds at the end", true),
  ]
}

test "a loop that no run reaches still needs an invariant" {
  body = [finish_run("1"), while_loop("2", truth(true), [], [])]
  expect claims_for(Task { body, goals: [] }) fails :missing_invariants(["2"])
}

test "one claim at a jump isn't a given for the next" {
  twice = [condition("first", truth(false)), condition("second", truth(false))]
  task = Task { body: [each(finish_run("1"), fail_run("1"))], goals: twice, failure_goals: twice }
  expect verdicts(task).map(verdict => verdict.1) == [false, false, true, true]
}

// Runs while true, with the invariant `x == 0`.
fn endless_loop(source: Str, take body: List<Statement>) -> Statement {
  while_loop(source, truth(true), [condition(source, integer("x").equal_to(number(0)))], body)
}

fn set_x(n: Int) -> Statement { assign("set", integer("x"), number(n)) }

fn one_loop_task(jump: Statement) -> Task {
  x = integer("x")
  Task {
    body: [set_x(0), endless_loop("loop", [set_x(5), jump])],
    goals: [condition("five", x.equal_to(number(5))), condition("zero", x.equal_to(number(0)))],
  }
}

fn two_loop_task(jump: Statement) -> Task {
  Task {
    body: [set_x(0), endless_loop("outer", [endless_loop("inner", [set_x(1), jump]), set_x(2)])],
    goals: [condition("one", integer("x").equal_to(number(1)))],
  }
}

test "the invariant has to hold at a continue" {
  expect verdicts(one_loop_task(continue_loop("jump"))) == [
    ("loop: the invariant holds when the loop starts", true),
    ("loop: the invariant holds on continuing at jump", false),
    ("loop: the invariant holds after each turn", true),
    ("five: the goal holds at the end", true),
    ("zero: the goal holds at the end", true),
  ]
}

test "a continue of two levels claims only the outer loop's invariant" {
  expect verdicts(two_loop_task(continue_loop("jump", levels: 2))) == [
    ("outer: the invariant holds when the loop starts", true),
    ("inner: the invariant holds when the loop starts", true),
    ("outer: the invariant holds on continuing at jump", false),
    ("inner: the invariant holds after each turn", true),
    ("outer: the invariant holds after each turn", true),
    ("one: the goal holds at the end", true),
  ]
}
