// Tasks that leave early, with the verdict that each of their claims should get.

import ../backward { Claim, claims_for }
import ../bench/blocks { jump_step, loop_of, repeated, set }
import ../logic { Term, Value, all_of, any_of, array, for_all, integer, number, truth }
import ../program {
  Statement, Task, assert, assign, branch, break_loop, choose, condition, continue_loop, fail_run,
  finish_run, while_loop,
}
import ../smt
import ./verdicts { follows, is_false, labeled_verdicts }

// Takes a lock, and may fail or finish before it releases it.
fn locking_task(before_each_jump: [Statement]) -> Task {
  (lock, r, n, zero) = (integer("lock"), integer("r"), integer("n"), number(0))
  Task {
    body: [
      assign("line 1", lock, number(1)),
      choose("line 2", r),
      branch("line 3", r.unequal_to(zero), before_each_jump + [fail_run("line 3")]),
      branch("line 4", n.equal_to(zero), before_each_jump + [finish_run("line 4")]),
      assign("line 5", lock, zero),
    ],
    goals: [condition("done", lock.equal_to(zero))],
    failure_goals: [condition("clean", lock.equal_to(zero))],
  }
}

test "each way out of a task gets its own claim" {
  expect labeled_verdicts(locking_task([])) == [
    ("clean: the failure goal holds on failing at line 3", false),
    ("done: the goal holds on finishing at line 4", false),
    ("done: the goal holds at the end", true),
  ]

  released = locking_task([assign("release", integer("lock"), number(0))])
  expect labeled_verdicts(released).map(verdict => verdict.1) == [true, true, true]
}

test "without failure goals, a fail asks nothing" {
  expect labeled_verdicts(Task { ..locking_task([]), failure_goals: [] }) == [
    ("done: the goal holds on finishing at line 4", false),
    ("done: the goal holds at the end", true),
  ]
}

test "without failure goals, a script may fail while it holds a lock" {
  lock = integer("lock")
  body = [
    assign("1", lock, number(1)),
    branch("2", logic.boolean("p"), [fail_run("2")]),
    assign("3", lock, number(0)),
  ]

  expect labeled_verdicts(Task { body, goals: [condition("done", lock.equal_to(number(0)))] })
    == [("done: the goal holds at the end", true)]
}

test "a claim at a jump has both sources, for a caller and for a solver" {
  claims = claims_for(locking_task([]))
  expect claims[0] is Claim { kind: :failure_goal, source: "clean", jump: some("line 3"), .. }
  expect claims[1] is Claim { kind: :goal_on_finishing, source: "done", jump: some("line 4"), .. }
  expect claims[2] is Claim { kind: :goal, source: "done", jump: none, .. }
  expect smt.query(claims[1]).lines()[0] == "; done: the goal holds on finishing at line 4"
}

test "after a fail, it's just known that its test was false" {
  (x, y) = (integer("x"), integer("y"))
  body = [
    branch("1", x.less_than(number(0)), [fail_run("1")]),
    branch("2", x.greater_than(number(9)), [fail_run("2")]),
  ]

  [only] = claims_for(Task { body, goals: [condition("goal", x.at_most(y))] }) else never
  expect "{only}" == """
    goal: the goal holds at the end
      given x@0 >= 0
      given x@0 <= 9
      show x@0 <= y@0
    """
}

test "what jumps cut off still gets its claims, which are true" {
  body = [finish_run("1"), assert("2", truth(false))]
  expect labeled_verdicts(Task { body, goals: [condition("goal", truth(true))] }) == [
    ("goal: the goal holds on finishing at 1", true),
    ("2: the assertion holds", true),
    ("goal: the goal holds at the end", true),
  ]
}

// The test is false from the start, so no run gets to the assertion.
fn idle_loop_claims(holds: Term) -> List<Claim> {
  (i, zero) = (integer("i"), number(0))
  turn = [assert("3", truth(false)), assign("4", i, i.plus(number(1)))]
  idle = while_loop("2", i.less_than(zero), [condition("2", holds)], turn)
  claims_for(Task { body: [assign("1", i, zero), idle], goals: [] })
}

test "what only a loop's test keeps runs from is judged by the invariant" {
  // The search has no negative numbers, so each claim is also tried with a turn that starts at -1.
  i = integer("i")
  negative = Map.of_pairs([(Value { variable: i.as_variable(), version: 2 }, -1)])
  for (holds, expected) in [
    (truth(true), [true, false, true]),
    (i.equal_to(number(0)), [true, true, true]),
  ] {
    expect idle_loop_claims(holds).map(made => follows(made) and not is_false(made, negative))
      == expected
  }
}

test "a loop that no run reaches still needs an invariant" {
  body = [finish_run("1"), while_loop("2", truth(true), [], [])]
  expect claims_for(Task { body, goals: [] }) fails :missing_invariants(["2"])
}

test "one claim at a jump isn't a given for the next" {
  twice = [condition("first", truth(false)), condition("second", truth(false))]
  task = Task { body: [each(finish_run("1"), fail_run("1"))], goals: twice, failure_goals: twice }
  expect labeled_verdicts(task).map(verdict => verdict.1) == [false, false, true, true]
}

// Runs while true, with the invariant `x == 0`.
fn endless_loop(source: Str, take body: List<Statement>) -> Statement {
  while_loop(source, truth(true), [condition(source, integer("x").equal_to(number(0)))], body)
}

fn one_loop_task(jump: Statement) -> Task {
  x = integer("x")
  Task {
    body: [set("x", 0), endless_loop("loop", [set("x", 5), jump])],
    goals: [condition("five", x.equal_to(number(5))), condition("zero", x.equal_to(number(0)))],
  }
}

fn two_loop_task(jump: Statement) -> Task {
  Task {
    body: [
      set("x", 0),
      endless_loop("outer", [endless_loop("inner", [set("x", 1), jump]), set("x", 2)]),
    ],
    goals: [condition("one", integer("x").equal_to(number(1)))],
  }
}

test "the invariant has to hold at a continue" {
  expect labeled_verdicts(one_loop_task(continue_loop("jump"))) == [
    ("loop: the invariant holds when the loop starts", true),
    ("loop: the invariant holds on continuing at jump", false),
    ("loop: the invariant holds after each turn", true),
    ("five: the goal holds at the end", true),
    ("zero: the goal holds at the end", true),
  ]
}

test "a continue of two levels claims only the outer loop's invariant" {
  expect labeled_verdicts(two_loop_task(continue_loop("jump", levels: 2))) == [
    ("outer: the invariant holds when the loop starts", true),
    ("inner: the invariant holds when the loop starts", true),
    ("outer: the invariant holds on continuing at jump", false),
    ("inner: the invariant holds after each turn", true),
    ("outer: the invariant holds after each turn", true),
    ("one: the goal holds at the end", true),
  ]
}

test "the invariant needn't hold at a break, and what was known there is known after the loop" {
  expect labeled_verdicts(one_loop_task(break_loop("jump"))) == [
    ("loop: the invariant holds when the loop starts", true),
    ("loop: the invariant holds after each turn", true),
    ("five: the goal holds at the end", true),
    ("zero: the goal holds at the end", false),
  ]
}

test "a break leaves as many loops as its levels" {
  levels = each(1, 2)
  expect labeled_verdicts(two_loop_task(break_loop("jump", levels))) == [
    ("outer: the invariant holds when the loop starts", true),
    ("inner: the invariant holds when the loop starts", true),
    ("inner: the invariant holds after each turn", true),
    ("outer: the invariant holds after each turn", levels == 2),
    ("one: the goal holds at the end", true),
  ]
}

test "a break or a continue is refused if its loop isn't there" {
  for statement in [
    break_loop("jump"),
    endless_loop("loop", [continue_loop("jump", levels: 2)]),
    endless_loop("loop", [break_loop("jump", levels: 0)]),
  ] {
    expect claims_for(Task { body: [statement], goals: [] }) fails :no_such_loop("jump")
  }
}

// Looks for x among the first n items of a.
fn search_task(goal: Term) -> Task {
  (a, i, k, n, x, zero) =
    (array("a"), integer("i"), integer("k"), integer("n"), integer("x"), number(0))
  is_earlier = all_of([zero.at_most(k), k.less_than(i)])
  invariants = [
    condition("in range", all_of([zero.at_most(i), i.at_most(n)])),
    condition("not yet", for_all(k, is_earlier.implies(a.item(k).unequal_to(x)))),
  ]

  turn = [branch("3", a.item(i).equal_to(x), [break_loop("3")]), assign("4", i, i.plus(number(1)))]
  Task {
    assumptions: [condition("start", n.at_least(zero))],
    body: [assign("1", i, zero), while_loop("2", i.less_than(n), invariants, turn)],
    goals: [condition("goal", goal)],
  }
}

test "a search ends either by its test or at its break" {
  (i, n) = (integer("i"), integer("n"))
  is_found = array("a").item(i).equal_to(integer("x"))
  either = claims_for(search_task(any_of([i.equal_to(n), is_found])))
  expect either.map(made => follows(made, integers: 3)) == [true, true, true, true, true]

  for goal in [i.equal_to(n), is_found] {
    claims = claims_for(search_task(goal))
    expect claims.map(made => follows(made, integers: 3)) == [true, true, true, true, false]
  }
}

// Adds 1 to x until it's `limit`, with two breaks on the way.
fn counting_task(limit: Term) -> Task {
  x = integer("x")
  turn = repeated(jump_step(break_loop("break")), 2)
  Task {
    body: [loop_of(x.less_than(limit), turn, holds: x.at_most(limit))],
    goals: [condition("goal", x.at_most(limit))],
  }
}

test "the ways out of a loop share a name for the path that they have in common" {
  expect "{claims_for(counting_task(integer("n").plus(number(1))))[2]}" == """
    goal: the goal holds at the end
      given reached@2 == (x@1 <= n@0 + 1 and x@1 < n@0 + 1)
      given reached@3 == (reached@2 and x@1 != y@0 and x@2 == x@1 + 1)
      given (x@3 <= n@0 + 1 and x@3 >= n@0 + 1) or (reached@2 and x@1 == y@0 and x@3 == x@1) or (reached@3 and x@2 == y@0 and x@3 == x@2)
      show x@3 <= n@0 + 1
    """
}

test "the name for a path is never one that the task uses" {
  limit = integer("reached").plus(integer("reached_"))
  text = "{claims_for(counting_task(limit))[2]}"
  expect text.contains("given reached__@") and text.contains("reached@0 + reached_@0")
}

test "a claim inside a loop just knows that the breaks before it weren't taken" {
  expect "{claims_for(counting_task(integer("n")))[1]}" == """
    invariant: the invariant holds after each turn
      given x@1 <= n@0
      given x@1 < n@0
      given x@1 != y@0
      given x@1 + 1 != y@0
      show x@1 + 2 <= n@0
    """
}
