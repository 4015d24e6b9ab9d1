// What the passes build on the way to the claims. Time and memory follow that, and unlike them it
// can be counted exactly.

import ../logic { Term, Value, boolean }
import ../program { Task }
import ../bench/shapes
import ../src/steps { Step }
import ../src/passes/collect { collect }
import ../src/passes/flatten { flatten }
import ../src/passes/pull_back { pull_back }
import ./linear { is_linear }
import ./live_tasks { LiveTasks }
import ./verdicts { verdicts }

fn flattened(task: Task) -> List<Step> {
  flatten(pull_back(task), boolean("reached").as_variable())
}

fn parts_in(steps: [Step]) -> Int {
  steps.sum(step => match step {
    :define(_, term) | :given(term) | :show(_, term) => term.size()
    :branch(test, then, otherwise) => test.size() + parts_in(then) + parts_in(otherwise)
    :aside(inner) => parts_in(inner)
    :leave(_, handovers) => 1 + handovers.size
    :breakable(turn, by_test, exit) => parts_in(turn) + parts_in(by_test) + exit.size
  })
}

test "variables that are set on the way out of nested loops get the right claims" {
  expect verdicts(shapes.kept_variables(loops: 2, variables: 1))
    == [true, true, true, true, true, false]
}

test "each further loop that they're set on the way out of adds the same work" {
  expect is_linear(8, loops => parts_in(flattened(shapes.kept_variables(loops, variables: 5))))
}

test "a loop that writes many variables before its breaks gets the right claims" {
  expect verdicts(shapes.wide_loop(3)) == [true, true, true, false]
}

test "each further variable and break after it add the same work" {
  expect is_linear(8, count => parts_in(pull_back(shapes.wide_loop(count))))
}

test "nested loops that each have a counter and a break get the right claims" {
  expect verdicts(shapes.counters(3)) == [false, false, false, true, true, true, true]
}

test "a loop that comes after the last break isn't traced again" {
  expect is_linear(8, loops => names_in(flattened(shapes.counters(loops))).size)
}

// The names that the facts about how loops ended are made of.
fn names_in(steps: [Step]) -> List<Value> {
  steps.flat_map(step => match step {
    :define(value, _) if value.variable.name == "reached" => [value]
    :branch(_, then, otherwise) => names_in(then) + names_in(otherwise)
    :aside(inner) => names_in(inner)
    else => []
  })
}

fn values_in(term: Term) -> List<Value> {
  match term.shape {
    :value(value) => [value]
    :apply(_, operands) => operands.flat_map(operand => values_in(operand))
    else => []
  }
}

test "a path through a loop is only traced if a claim uses it" (seed: u64) {
  var tasks = LiveTasks(seed)
  for _ in 0..5 {
    steps = flattened(tasks.next())
    givens = Set.of(collect(steps).flat_map(made => made.givens)).keys()
    used = Set.of(givens.flat_map(given => values_in(given)))
    expect names_in(steps).filter(name => not used.has(name)) == []
  }
}
