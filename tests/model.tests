// Compares the claims with two slow models, which follow every state that a task can reach.

import ../backward { Claim, Kind, claims_for }
import ../logic { Term, Value, Variable }
import ../program { Condition, Statement, Task }
import ./small_world { Generator, State, count_of, evaluate, start_values }

// Searches for intermediate values that make the givens true and the goal false.
fn is_false(candidate: Claim, values: Map<Value, Int>) -> Bool {
  {
    candidate.givens.all(given => evaluate(given, Map(), values) == 1)
      and evaluate(candidate.goal, Map(), values) == 0
  } catch unknown {
    var more = copy values
    for n in 0..count_of(unknown.value.variable.sort) {
      more[unknown.value] = n
      if is_false(candidate, more) { return true }
    }

    false
  }
}

// A loop either really runs, or is replaced by its invariants as in the textbook's rule.
type Loops = really_run | by_invariant

type Model { loops: Loops, start: Map<Value, Int>, broken: Set<(Kind, Text)> = Set() }

fn broken_in(task: Task, start: State, loops: Loops) -> Set<(Kind, Text)> {
  var model = Model { loops, start: start_values(start) }
  ends = model.run(task.body, model.keep_all(task.assumptions, [start]))
  model.check_all(:goal, task.goals, ends)
  model.broken
}

fn Model.run(edit self, block: [Statement], take states: List<State>) -> List<State> {
  for statement in block { states = distinct(@step(statement, states)) }
  states
}

fn Model.step(edit self, statement: Statement, states: [State]) -> List<State> {
  match statement.action {
    :assign(variable, term) =>
      states.map(state => changed(state, variable, evaluate(term, state, @start)))
    :choose(variable) => with_any_value(states, variable)
    :assume(test) => @keep(test, true, states)
    :assert(test) => {
      @check(:assertion, statement.source, test, states)
      @keep(test, true, states)
    }
    :branch(test, then, otherwise) =>
      @run(then, @keep(test, true, states)) + @run(otherwise, @keep(test, false, states))
    :while_loop(test, invariants, body) => {
      var heads = copy states
      match @loops {
        :really_run => loop {
          more = distinct(heads + @run(body, @keep(test, true, heads)))
          if more.size == heads.size { break }
          heads = more
        }
        :by_invariant => {
          @check_all(:invariant_on_entry, invariants, states)
          for variable in written(body) { heads = with_any_value(heads, variable) }
          heads = @keep_all(invariants, heads)
          @check_all(:invariant_preserved, invariants, @run(body, @keep(test, true, heads)))
        }
      }

      @keep(test, false, heads)
    }
  }
}

fn Model.keep(self, test: Term, wanted: Bool, states: [State]) -> List<State> {
  states.filter(state => evaluate(test, state, @start) == Int(wanted))
}

fn Model.keep_all(self, conditions: [Condition], states: [State]) -> List<State> {
  states.filter(state => conditions.all(each_one => evaluate(each_one.term, state, @start) == 1))
}

fn Model.check(edit self, kind: Kind, source: Text, test: Term, states: [State]) {
  if not @keep(test, false, states).is_empty() { @broken.add((kind, source)) }
}

fn Model.check_all(edit self, kind: Kind, conditions: [Condition], states: [State]) {
  for condition in conditions { @check(kind, condition.source, condition.term, states) }
}

fn changed(state: State, variable: Variable, n: Int) -> State {
  var next = copy state
  next[variable.name] = n
  next
}

fn with_any_value(states: [State], variable: Variable) -> List<State> {
  count = count_of(variable.sort)
  distinct(states.flat_map(state => List.filled_by(count, n => changed(state, variable, n))))
}

fn distinct(states: [State]) -> List<State> {
  Map.of(states, state => (state.values(), state)).values()
}

fn written(block: [Statement]) -> List<Variable> {
  block.flat_map(statement => match statement.action {
    :assign(variable, _) | :choose(variable) => [variable]
    :assume(_) | :assert(_) => []
    :branch(_, then, otherwise) => written(then) + written(otherwise)
    :while_loop(_, _, body) => written(body)
  })
}

fn labels(kind: Kind, conditions: [Condition]) -> List<(Kind, Text)> {
  conditions.map(condition => (kind, condition.source))
}

fn labels_in(block: [Statement]) -> List<(Kind, Text)> {
  block.flat_map(statement => match statement.action {
    :assign(_, _) | :choose(_) | :assume(_) => []
    :assert(_) => [(Kind.assertion, statement.source)]
    :branch(_, then, otherwise) => labels_in(then) + labels_in(otherwise)
    :while_loop(_, invariants, body) => labels(:invariant_on_entry, invariants)
      + labels_in(body)
      + labels(:invariant_preserved, invariants)
  })
}

fn false_claims(task: Task, start: State) -> Set<(Kind, Text)> {
  found = claims_for(task).filter(candidate => is_false(candidate, start_values(start)))
  Set.of(found.map(candidate => (candidate.kind, candidate.source)))
}

const tasks_per_seed = 10

test "if every claim is true, no real run breaks an assertion or misses a goal" (seed: u64) {
  var generator = Generator(seed)
  for _ in 0..tasks_per_seed {
    (task, start) = (generator.task(), generator.state())
    if false_claims(task, start).is_empty() {
      expect broken_in(task, start, :really_run).is_empty()
    }
  }
}

test "a claim is false exactly when the textbook's rules say so" (seed: u64) {
  var generator = Generator(seed)
  for _ in 0..tasks_per_seed {
    (task, start) = (generator.task(), generator.state())
    expect false_claims(task, start) == broken_in(task, start, :by_invariant)
  }
}

test "every assertion, invariant and goal gets its claims, in order" (seed: u64) {
  var generator = Generator(seed)
  task = generator.task()
  expect claims_for(task).map(made => (made.kind, made.source))
    == labels_in(task.body) + labels(:goal, task.goals)
}
