import big { Integer }
import ./logic { all_of, big_number, boolean, for_all, if_else, integer, number, truth }
import ./program {
  Condition, Statement, assert, assign, assume, branch, choose, condition, while_loop,
}

// The claims as a person would see them.
fn report(take body: List<Statement>, goal: Term, take assumptions: List<Condition> = []) -> Text {
  task = Task { assumptions, body, goals: [condition("goal", goal)] }
  claims_for(task).map(each_claim => "{each_claim}").join("\n")
}

test "a goal is pushed back through assignments" {
  (x, y) = (integer("x"), integer("y"))
  body = [assign("1", y, x.times(x)), assign("2", x, x.plus(y))]
  expect report(body, x.greater_than(x.at_start()), [condition("0", x.unequal_to(number(0)))])
    == """
      goal: the goal holds at the end
        given x@0 != 0
        show x@0 + x@0 * x@0 > x@0
      """
}

test "both arms of a branch speak of one named value" {
  x = integer("x")
  body = [branch("1", x.less_than(number(0)), [assign("2", x, x.negated())])]
  expect report(body, x.at_least(number(0))) == """
    goal: the goal holds at the end
      given if x@0 < 0 then x@1 == -x@0 else x@1 == x@0
      show x@1 >= 0
    """
}

test "an assertion is shown under its branch's test, and is known afterward" {
  (x, y) = (integer("x"), integer("y"))
  body = [branch("1", x.less_than(y), [choose("2", x)], [assert("3", x.equal_to(y))])]
  expect report(body, x.at_most(y)) == """
    3: the assertion holds
      given x@0 >= y@0
      show x@0 == y@0
    goal: the goal holds at the end
      given x@0 >= y@0 implies x@1 == x@0 and x@0 == y@0
      show x@1 <= y@0
    """
}

test "a loop forgets what it changes, apart from its invariant, and keeps the rest" {
  (i, n) = (integer("i"), integer("n"))
  body = [
    while_loop(
      "1",
      i.less_than(n),
      [condition("2", i.at_most(n))],
      [assign("3", i, i.plus(number(1)))],
    ),
  ]

  expect report(body, i.equal_to(n)) == """
    2: the invariant holds when the loop starts
      show i@0 <= n@0
    2: the invariant holds after each turn
      given i@1 <= n@0
      given i@1 < n@0
      show i@1 + 1 <= n@0
    goal: the goal holds at the end
      given i@2 <= n@0
      given i@2 >= n@0
      show i@2 == n@0
    """
}

// With capture, this false goal would become the true claim "for all y: y == y".
test "a quantifier doesn't capture what's substituted into it" {
  (x, y) = (integer("x"), integer("y"))
  expect report([assign("1", x, y)], for_all(y, x.equal_to(y))) == """
    goal: the goal holds at the end
      show for all integer y: y@0 == y
    """
}

test "a loop without an invariant leaves the caller with no claims" {
  expect report(
    [while_loop("1", truth(false), [], [])],
    truth(true),
  ) fails Problem.missing_invariants(["1"])
}

test "a long value keeps its name, and one that isn't needed is left out" {
  (x, y, z) = (integer("x"), integer("y"), integer("z"))
  long = x.times(x).plus(x.times(y)).plus(z)
  body = [assign("1", y, long), branch("2", x.less_than(y), [assign("3", z, long)])]
  expect report(body, y.at_least(x)) == """
    goal: the goal holds at the end
      given y@1 == x@0 * x@0 + x@0 * y@0 + z@0
      show y@1 >= x@0
    """
}

test "a claim that's plainly true is still listed, as settled" {
  (x, y, t) = (integer("x"), integer("y"), integer("t"))
  swapped = all_of([x.equal_to(y.at_start()), y.equal_to(x.at_start())])
  body = [
    assign("1", t, x),
    assign("2", x, y),
    assign("3", y, t),
    assume("4", t.less_than(x)),
    assert("already given", y.less_than(x)),
    branch("6", y.unequal_to(t), [assert("never reached", truth(false))]),
    assert("open", x.less_than(y)),
  ]

  claims = claims_for(Task { body, goals: [condition("swapped", swapped)] })
  expect claims.map(made => (made.source[..], made.is_settled()))
    == [("already given", true), ("never reached", true), ("open", false), ("swapped", true)]
}

test "a claim that's plainly false isn't settled" {
  claims = claims_for(Task { body: [], goals: [condition("goal", truth(false))] })
  expect claims.map(made => made.is_settled()) == [false]
}

// True if `x := value` is written in place, and so needs no given.
fn is_written_in_place(value: Term) -> Bool {
  x = integer("x")
  goal = condition("goal", x.at_least(integer("z")))
  claims_for(Task { body: [assign("1", x, value)], goals: [goal] })[0].givens.is_empty()
}

test "a value is written in place if it has at most 7 parts, 128 bits and no quantifier" {
  y = integer("y")
  seven_parts = y.times(y).times(y).times(y)
  expect is_written_in_place(seven_parts)
  expect not is_written_in_place(seven_parts.negated())

  too_long = Integer.from_int(1).shl(128)
  expect is_written_in_place(big_number(too_long.sub_int(1)))
  expect not is_written_in_place(big_number(too_long))

  p = boolean("p")
  expect not is_written_in_place(if_else(for_all(p, p), y, number(0)))
}

test "nesting is limited to 5,000 levels, unless the caller says otherwise" {
  var term = boolean("p")
  for _ in 1..5000 { term = term.opposite() }
  deepest = Task { body: [], goals: [condition("goal", term)] }
  deeper = Task { body: [], goals: [condition("goal", term.opposite())] }
  expect claims_for(deepest) succeeds
  expect claims_for(deeper) fails :too_deep("goal")
  expect claims_for(deepest, max_nesting: 4999) fails :too_deep("goal")
  expect claims_for(deeper, max_nesting: 5001) succeeds
}

test "a task is limited to ten million parts, unless the caller says otherwise" {
  task = Task { body: [], goals: [condition("goal", boolean("p").opposite())] }
  expect default_max_parts == 10_000_000
  expect claims_for(task, max_parts: 2) succeeds
  expect claims_for(task, max_parts: 1) fails :too_large("goal")
}
