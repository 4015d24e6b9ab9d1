import ../logic { Value, boolean, call, for_all, integer, number, truth }
import ../program { assert, assign, branch, choose, condition, while_loop }

const max_nesting = 20

fn inspect_body(take body: List<Statement>) { inspect(Task { body, goals: [] }, max_nesting) }

test "every loop without an invariant is reported, wherever it is" {
  (yes, no) = (truth(true), truth(false))
  body = [
    while_loop("outer", yes, [], [while_loop("inner", yes, [], [])]),
    while_loop("fine", yes, [condition("fine", yes)], [while_loop("in a fine one", no, [], [])]),
    branch("if", no, [while_loop("unreachable", yes, [], [])], [while_loop("else", yes, [], [])]),
  ]

  expect inspect_body(body) fails :missing_invariants(sources)
    and sources == ["outer", "inner", "in a fine one", "unreachable", "else"]
}

test "a name can't have two sorts" {
  body = [assign("1", integer("x"), number(1))]
  goal = condition("goal", each(boolean("x"), boolean("x").at_start()))
  expect inspect(Task { body, goals: [goal] }, max_nesting) fails :name_conflict("goal", "x")

  hidden = assert("2", for_all(boolean("x"), truth(true)))
  expect inspect_body([choose("1", integer("x")), hidden]) fails :name_conflict("2", "x")
}

test "a function has one signature, and may share its name with a variable" {
  first = assert("1", call("f", [integer("f")], :boolean))
  expect inspect_body([first, first]) succeeds
  expect inspect_body([first, assert("2", call("f", [], :boolean))]) fails :name_conflict("2", "f")
}

test "an intermediate value can't be fed back in" {
  named = Term.of_shape(:value(Value { variable: boolean("p").as_variable(), version: 1 }))
  task = Task { assumptions: [condition("given", named)], body: [], goals: [] }
  expect inspect(task, max_nesting) fails :intermediate_value("given")
}

test "nesting is refused just past the limit" {
  var term = boolean("p"), statement = assert("innermost", term)
  for _ in 1..max_nesting {
    term = term.opposite()
    statement = branch("if", boolean("p"), [statement])
  }

  expect inspect_body([statement, assert("term", term)]) succeeds
  expect inspect_body([assert("term", term.opposite())]) fails :too_deep("term")
  expect inspect_body([branch("if", term, [statement])]) fails :too_deep("innermost")
}

test "a problem starts with its source" {
  expect "{Problem.missing_invariants(["a:1", "a:5"])}"
    == "a:1: this loop has no invariant\na:5: this loop has no invariant"
  expect "{Problem.name_conflict("a:1", "x")}" == "a:1: x is also used with other sorts"
  expect "{Problem.too_deep("a:1")}" == "a:1: this is nested more deeply than max_nesting allows"
  expect "{Problem.intermediate_value("a:1")}".starts_with("a:1: an intermediate value")
}
