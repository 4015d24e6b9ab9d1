// Loops that keep a variable, since they only write it on their way out, with the verdict that each
// claim should get.

import ../backward { claims_for }
import ../bench/blocks { increment, loop_of, set }
import ../logic { Term, any_of, array, boolean, integer, number, truth }
import ../program {
  Statement, Task, assert, assign, branch, break_loop, choose, condition, continue_loop, fail_run,
  finish_run,
}
import ./verdicts { follows, labeled_verdicts, verdicts }

fn task_of(take body: List<Statement>, goals: [Term]) -> Task {
  Task { body, goals: goals.map(goal => condition("goal", goal)) }
}

// Runs while the counter is less than n, and ends each turn by adding 1 to it.
fn counting_loop(body: [Statement], counter: Str = "i", holds: Term? = none) -> Statement {
  loop_of(integer(counter).less_than(integer("n")), body + [increment(counter)], holds)
}

fn is_at(name: Str, n: Int) -> Term { integer(name).equal_to(number(n)) }

fn is_match() -> Term { array("a").item(integer("i")).equal_to(integer("x")) }

fn set_found(is_found: Bool) -> Statement { assign("set", boolean("found"), truth(is_found)) }

fn search(levels: Int = 1) -> Statement {
  counting_loop([branch("if", is_match(), [set_found(true), break_loop("break", levels)])])
}

test "a flag that's set before a break needs no invariant" {
  found = boolean("found")
  goals = [found.implies(is_match()), any_of([found, integer("i").at_least(integer("n"))])]
  expect verdicts(task_of([set_found(false), search()], goals)) == [true, true, true, true]
}

test "after the loop, that flag may have either value" {
  found = boolean("found")
  expect verdicts(task_of([set_found(false), search()], [found, found.opposite()]))
    == [true, true, false, false]
}

test "the flag's old value is a fact about ending by the test, and its new one about the break" {
  claims = claims_for(task_of([set_found(false), search()], [boolean("found").implies(is_match())]))
  expect "{claims[2]}" == """
    goal: the goal holds at the end
      given (found@3 == false and i@2 >= n@0) or (i@1 < n@0 and a@0[i@1] == x@0 and found@2 == true and found@3 == found@2 and i@2 == i@1)
      show found@3 implies a@0[i@2] == x@0
    """
}

fn locking_task(jump: Statement) -> Task {
  r = integer("r")
  held = assert("held", is_at("lock", 1))
  released = branch("if", r.unequal_to(number(0)), [set("lock", 0), jump])
  Task {
    body: [set("lock", 1), counting_loop([held, choose("r", r), released]), held, set("lock", 0)],
    goals: [condition("done", is_at("lock", 0))],
    failure_goals: [condition("clean", is_at("lock", 0))],
  }
}

test "a lock that's released before a fail or a finish needs no invariant" {
  task = locking_task(each(fail_run("fail"), finish_run("finish")))
  expect verdicts(task) == [true, true, true, true, true, true]

  // With no break, the old value is simply written in place.
  expect claims_for(task).all(made => made.is_settled())
}

test "a choice is on the way out too, and needn't be the last statement" {
  (code, zero) = (integer("code"), number(0))
  arm = [
    choose("choose", code),
    branch("if", code.less_than(zero), [assign("negate", code, code.negated())]),
    break_loop("break"),
  ]

  body = [set("code", 0), counting_loop([branch("if", is_match(), arm)])]
  expect verdicts(task_of(body, [code.at_least(zero), code.equal_to(zero)]))
    == [true, true, true, false]
}

test "a variable that's also written elsewhere still needs an invariant" {
  is_small = integer("x").at_most(number(1))
  turn = [
    branch("if", boolean("p"), [set("x", 1), break_loop("break")]),
    branch("if", boolean("q"), [set("x", 1)]),
  ]

  expect verdicts(task_of([set("x", 0), counting_loop(turn)], [is_small])) == [true, true, false]
  expect verdicts(task_of([set("x", 0), counting_loop(turn, holds: is_small)], [is_small]))
    == [true, true, true]
}

test "a variable that's only written before a break doesn't count as changed by the loop" {
  y = integer("y")
  turn = [assert("same", y.equal_to(y.at_start())), set("y", 1), break_loop("break")]
  body = [set("x", 0), loop_of(truth(true), turn, holds: is_at("x", 0))]
  expect labeled_verdicts(Task { body, goals: [] })[1] == ("same: the assertion holds", true)
}

test "a write straight after a break isn't a change" {
  turn = [branch("if", boolean("p"), [break_loop("break"), set("x", 1)])]
  expect verdicts(task_of([set("x", 0), counting_loop(turn)], [is_at("x", 0)]))
    == [true, true, true]
}

test "a write before a break of two levels is on the way out of both loops" {
  body = [set_found(false), counting_loop([search(levels: 2)], counter: "k")]
  expect verdicts(task_of(body, [boolean("found").implies(is_match())]))
    == [true, true, true, true, true]
}

// The verdicts on whether x is still 0 at the start of an outer turn, and of an inner one.
fn is_kept_by_each(jump: Statement, after_inner: [Statement]) -> (Bool, Bool) {
  inner = counting_loop([
    assert("inner", integer("x").equal_to(integer("y"))),
    branch("if", boolean("p"), [set("x", 1), jump]),
  ])

  outer = [
    branch("if", boolean("q"), [assert("outer", is_at("x", 0))]),
    assign("note", integer("y"), integer("x")),
    inner,
  ]

  claims = claims_for(task_of([set("x", 0), counting_loop(outer + after_inner, counter: "k")], []))
  [at_outer, at_inner] = claims.filter(made => made.kind is :assertion) else never
  (follows(at_outer, integers: 3), follows(at_inner, integers: 3))
}

test "a write may be on the way out of just one of the loops around it" {
  expect is_kept_by_each(each(break_loop("1"), continue_loop("2", 2)), []) == (false, true)
  expect is_kept_by_each(continue_loop("1"), [break_loop("2")]) == (true, false)
  expect is_kept_by_each(break_loop("1"), [break_loop("2")]) == (true, true)
  expect is_kept_by_each(continue_loop("1"), []) == (false, false)
}

test "a thousand ways out that each set a code get their claims" {
  turn = List.filled_by(1000, at => {
    branch("if", is_at("i", at + 1), [set("code", at + 1), break_loop("break")])
  })

  goal = integer("code").at_least(number(0))
  claims = claims_for(task_of([set("code", 0), counting_loop(turn)], [goal]))
  expect claims.size == 3
}

// The order comes from how the sets of variables are joined, and nothing else shows it.
test "the variables that a loop keeps are restated in a fixed order" {
  leaving = ["a", "b", "c", "d"].map(name => choose("choose", integer(name)))
  turn = [
    branch("if", boolean("q"), [choose("choose", integer("e")), break_loop("out")]),
    branch("if", boolean("r"), leaving + [break_loop("out")]),
    choose("choose", integer("a")),
  ]

  text = "{claims_for(task_of([loop_of(boolean("p"), turn)], [boolean("q")]))[2]}"
  expect text.contains("(c@2 == c@0 and d@2 == d@0 and b@2 == b@0 and e@2 == e@0 and not p@0)")
}
