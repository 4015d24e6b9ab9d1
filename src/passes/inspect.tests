import ../../logic { Value, all_of, boolean, call, for_all, integer, number, truth }
import ../../program {
  assert, assign, assume, branch, break_loop, choose, condition, continue_loop, while_loop,
}

const max_nesting = 20

fn inspect_body(take body: List<Statement>) { _ = inspect(Task { body, goals: [] }, max_nesting) }

test "every loop without an invariant is reported, wherever it is" {
  (yes, no) = (truth(true), truth(false))
  body = [
    while_loop("outer", yes, [], [while_loop("inner", yes, [], [])]),
    while_loop("fine", yes, [condition("fine", yes)], [while_loop("in a fine one", no, [], [])]),
    branch("if", no, [while_loop("unreachable", yes, [], [])], [while_loop("else", yes, [], [])]),
  ]

  expect inspect_body(body) fails :missing_invariants(sources)
    and sources == ["outer", "inner", "in a fine one", "unreachable", "else"]
}

test "a name can't have two sorts" {
  body = [assign("1", integer("x"), number(1))]
  goal = condition("goal", each(boolean("x"), boolean("x").at_start()))
  expect inspect(Task { body, goals: [goal] }, max_nesting) fails :name_conflict("goal", "x")

  hidden = assert("2", for_all(boolean("x"), truth(true)))
  expect inspect_body([choose("1", integer("x")), hidden]) fails :name_conflict("2", "x")
}

test "a function has one signature, and may share its name with a variable" {
  first = assert("1", call("f", [integer("f")], :boolean))
  expect inspect_body([first, first]) succeeds
  expect inspect_body([first, assert("2", call("f", [], :boolean))]) fails :name_conflict("2", "f")
}

test "an intermediate value can't be fed back in" {
  named = Term.of_shape(:value(Value { variable: boolean("p").as_variable(), version: 1 }))
  task = Task { assumptions: [condition("given", named)], body: [], goals: [] }
  expect inspect(task, max_nesting) fails :intermediate_value("given")
}

test "nesting is refused just past the limit" {
  var term = boolean("p"), statement = assert("innermost", term)
  for _ in 1..max_nesting {
    term = term.opposite()
    statement = branch("if", boolean("p"), [statement])
  }

  expect inspect_body([statement, assert("term", term)]) succeeds
  expect inspect_body([assert("term", term.opposite())]) fails :too_deep("term")
  expect inspect_body([branch("if", term, [statement])]) fails :too_deep("innermost")
}

// A block for each place that can hold these statements.
fn blocks_around(inner: [Statement]) -> List<List<Statement>> {
  (yes, other) = (truth(true), assert("other", truth(true)))
  [
    [other] + inner,
    [branch("if", yes, [other] + inner, [other])],
    [branch("if", yes, [other], [other] + inner)],
    [while_loop("loop", yes, [condition("other", yes)], [other] + inner)],
  ]
}

// A task for each place that can hold this statement, after one that uses x and f.
fn tasks_around(statement: Statement) -> List<Task> {
  blocks = blocks_around([statement]).flat_map(block => blocks_around(block))
  blocks.map(body => Task { assumptions: [first_use()], body, goals: [] })
}

fn first_use() -> Condition { condition("first", call("f", [integer("x")], :boolean)) }

// A task for each place that can hold this test, whose source is then "here".
fn tasks_testing(test: Term) -> List<Task> {
  (other, here) = (condition("other", truth(true)), condition("here", test))
  statements = [
    assign("here", boolean("p"), test),
    assume("here", test),
    assert("here", test),
    branch("here", test, []),
    while_loop("here", test, [other], []),
    while_loop("loop", truth(true), [other, here], []),
  ]

  statements.flat_map(statement => tasks_around(statement)) + [
    Task { assumptions: [first_use(), here], body: [], goals: [] },
    Task { assumptions: [first_use()], body: [], goals: [other, here] },
    Task { assumptions: [first_use()], body: [], goals: [], failure_goals: [other, here] },
  ]
}

// The same, with the test two levels down in a larger one.
fn tasks_containing(test: Term) -> List<Task> {
  tasks_testing(for_all(integer("y"), all_of(List.filled(4, truth(true)) + [test])))
}

test "a name with two meanings is found wherever it is" {
  (x, f) = (boolean("x"), call("f", [integer("x")], :integer))
  for test in [x, x.at_start(), for_all(x, truth(true))] {
    for task in tasks_containing(test) {
      expect inspect(task, max_nesting) fails :name_conflict("here", "x")
    }
  }

  for task in tasks_around(choose("here", x)) + tasks_around(assign("here", x, truth(true))) {
    expect inspect(task, max_nesting) fails :name_conflict("here", "x")
  }

  for task in tasks_containing(f.equal_to(f)) {
    expect inspect(task, max_nesting) fails :name_conflict("here", "f")
  }
}

test "an intermediate value is found wherever it is" {
  named = Term.of_shape(:value(Value { variable: boolean("p").as_variable(), version: 1 }))
  for task in tasks_containing(named) {
    expect inspect(task, max_nesting) fails :intermediate_value("here")
  }
}

test "a term is measured wherever it is" {
  var term = boolean("p")
  for _ in 3..max_nesting { term = term.opposite() }
  for task in tasks_containing(term) {
    expect inspect(task, max_nesting) succeeds
    expect inspect(task, max_nesting - 1) fails :too_deep("here")
  }
}

test "counting stops at the limit, wherever a term that doubles at each level is" {
  var term = boolean("p")
  for _ in 0..100 { term = term.equal_to(term) }
  for task in tasks_containing(term) {
    expect inspect(task, max_nesting: 200, max_parts: 1000) fails :too_large("here")
  }
}

test "the parts of all the terms are counted together, and refused just past the limit" {
  test = boolean("p").opposite()
  task = Task {
    assumptions: [condition("first", test)],
    body: [assume("second", test), assert("third", test)],
    goals: [condition("last", test)],
  }

  expect inspect(task, max_nesting, max_parts: 8) succeeds
  expect inspect(task, max_nesting, max_parts: 7) fails :too_large("last")
  expect inspect(task, max_nesting, max_parts: 5) fails :too_large("third")
}

test "each arm and each loop's body is one level deeper" {
  for place in 1..4 {
    var body: List<Statement> = [choose("innermost", boolean("p"))]
    for _ in 1..max_nesting { body = blocks_around(body)[place] }
    expect inspect_body(body) succeeds
    expect inspect_body(blocks_around(body)[place]) fails :too_deep(_)
  }
}

test "a jump needs as many loops around it as its levels, and at least one" {
  yes = truth(true)
  (loops, levels) = (each(0..3), each(Int.min_value(), -1, 0, 1, 2, 3, Int.max_value()))
  var body: List<Statement> = [each(break_loop("jump", levels), continue_loop("jump", levels))]
  for _ in 0..loops { body = blocks_around(body)[3] }

  // A branch isn't a level, and nor is a loop that has ended.
  for place in 0..3 {
    placed =
      [while_loop("earlier", yes, [condition("other", yes)], [])] + blocks_around(body)[place]
    if 1 <= levels <= loops {
      expect inspect_body(placed) succeeds
    } else {
      expect inspect_body(placed) fails :no_such_loop("jump")
    }
  }
}

test "a jump to no loop is reported before a missing invariant" {
  body = [while_loop("bare", truth(true), [], []), each(break_loop("jump"), continue_loop("jump"))]
  expect inspect_body(body) fails :no_such_loop("jump")
}

test "a problem starts with its source" {
  expect "{Problem.missing_invariants(["a:1", "a:5"])}"
    == "a:1: this loop has no invariant\na:5: this loop has no invariant"
  expect "{Problem.name_conflict("a:1", "x")}" == "a:1: x is also used with other sorts"
  expect "{Problem.too_deep("a:1")}" == "a:1: this is nested more deeply than max_nesting allows"
  expect "{Problem.too_large("a:1")}"
    == "a:1: written out, the terms up to here have more parts than max_parts allows"
  expect "{Problem.no_such_loop("a:1")}"
    == "a:1: there is no loop that many levels around this jump"
  expect "{Problem.intermediate_value("a:1")}".starts_with("a:1: an intermediate value")
}
