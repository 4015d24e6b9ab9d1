// Compares the claims with two slow models, which follow every state that a task can reach.

import ../backward { Claim, Kind, claims_for }
import ../logic { Term, Value, Variable }
import ../program { Condition, Statement, Task }
import ./changes_model { changed_by, written_in }
import ./small_world { Generator, State, count_of, evaluate, start_values }
import ./verdicts { is_false }

// A loop either really runs, or is replaced by its invariants as in the textbook's rule. That
// forgets the variables that the loop changes, where a coarser rule forgets all that it writes.
type Loops = really_run | by_invariant | forgetting_all

// A kind, the condition's source, and the jump's if there is one.
type Place = (Kind, Text, Text?)

type Model {
  task: Task,
  loops: Loops,
  start: Map<Value, Int>,
  violated: Set<Place> = Set(),
  around: List<Turn> = [],
}

// A turn of a loop that's under way, and the states that have jumped to that loop so far.
type Turn { invariants: List<Condition>, continued: List<State> = [], left: List<State> = [] }

fn violated_in(task: Task, start: State, loops: Loops) -> Set<Place> {
  var model = Model { task, loops, start: start_values(start) }
  ends = model.run(task.body, model.meeting_all(task.assumptions, [start]))
  model.check_all(:goal, none, task.goals, ends)
  model.violated
}

fn Model.run(edit self, block: [Statement], take states: List<State>) -> List<State> {
  for statement in block { states = distinct(@step(statement, states)) }
  states
}

fn Model.step(edit self, statement: Statement, states: [State]) -> List<State> {
  match statement.action {
    :assign(variable, term) =>
      states.map(state => changed(state, variable, evaluate(term, state, @start)))
    :choose(variable) => with_any_value(states, variable)
    :assume(test) => @where_test_is(test, true, states)
    :assert(test) => {
      @check((:assertion, statement.source, none), test, states)
      @where_test_is(test, true, states)
    }
    :branch(test, then, otherwise) => @run(then, @where_test_is(test, true, states))
      + @run(otherwise, @where_test_is(test, false, states))
    :while_loop(test, invariants, body) => {
      var heads = copy states, left = List<State>()
      match @loops {
        :really_run => loop {
          (ends, turn) = @take_turn(invariants, body, @where_test_is(test, true, heads))
          left = turn.left
          more = distinct(heads + ends + turn.continued)
          if more.size == heads.size { break }
          heads = more
        }
        :by_invariant | :forgetting_all => {
          @check_all(:invariant_on_entry, none, invariants, states)
          forgotten = if @loops is :by_invariant { changed_by(body) } else { written_in(body) }
          for variable in forgotten { heads = with_any_value(heads, variable) }
          heads = @meeting_all(invariants, heads)
          (ends, turn) = @take_turn(invariants, body, @where_test_is(test, true, heads))
          left = turn.left
          @check_all(:invariant_preserved, none, invariants, ends)
        }
      }

      @where_test_is(test, false, heads) + left
    }
    :jump(jump) => {
      match jump {
        :break_loop(levels) => @around[@around.size - levels].left.extend(states)
        :continue_loop(levels) => {
          at = @around.size - levels
          @around[at].continued.extend(states)
          if @loops is not :really_run {
            @check_all(:invariant_on_continuing, statement.source, @around[at].invariants, states)
          }
        }
        :finish_run => @check_all(:goal_on_finishing, statement.source, @task.goals, states)
        :fail_run => @check_all(:failure_goal, statement.source, @task.failure_goals, states)
      }

      []
    }
  }
}

// Also returns the states that pass the end of the body.
fn Model.take_turn(
  edit self,
  invariants: [Condition],
  body: [Statement],
  states: [State],
) -> (List<State>, Turn) {
  @around.push(Turn { invariants })
  ends = @run(body, states)
  (ends, @around.pop() else never)
}

fn Model.where_test_is(self, test: Term, wanted: Bool, states: [State]) -> List<State> {
  states.filter(state => evaluate(test, state, @start) == Int(wanted))
}

fn Model.meeting_all(self, conditions: [Condition], states: [State]) -> List<State> {
  states.filter(state => conditions.all(each_one => evaluate(each_one.term, state, @start) == 1))
}

fn Model.check(edit self, place: Place, test: Term, states: [State]) {
  if not @where_test_is(test, false, states).is_empty() { @violated.add(place) }
}

fn Model.check_all(edit self, kind: Kind, jump: Text?, conditions: [Condition], states: [State]) {
  for condition in conditions {
    @check((kind, condition.source, jump), condition.term, states)
  }
}

fn changed(state: State, variable: Variable, n: Int) -> State {
  var next = copy state
  next[variable.name] = n
  next
}

fn with_any_value(states: [State], variable: Variable) -> List<State> {
  count = count_of(variable.sort)
  distinct(states.flat_map(state => List.filled_by(count, n => changed(state, variable, n))))
}

fn distinct(states: [State]) -> List<State> {
  Map.of(states, state => (state.values(), state)).values()
}

fn labels(kind: Kind, jump: Text?, conditions: [Condition]) -> List<Place> {
  conditions.map(condition => (kind, condition.source, jump))
}

fn labels_in(block: [Statement], task: Task, around: [List<Condition>]) -> List<Place> {
  block.flat_map(statement => match statement.action {
    :assign(_, _) | :choose(_) | :assume(_) | :jump(:break_loop(_)) => []
    :assert(_) => [(Kind.assertion, statement.source, none)]
    :branch(_, then, otherwise) =>
      labels_in(then, task, around) + labels_in(otherwise, task, around)
    :while_loop(_, invariants, body) => labels(:invariant_on_entry, none, invariants)
      + labels_in(body, task, around + [invariants])
      + labels(:invariant_preserved, none, invariants)
    :jump(:continue_loop(levels)) =>
      labels(:invariant_on_continuing, statement.source, around[around.size - levels])
    :jump(:finish_run) => labels(:goal_on_finishing, statement.source, task.goals)
    :jump(:fail_run) => labels(:failure_goal, statement.source, task.failure_goals)
  })
}

fn place_of(made: Claim) -> Place { (made.kind, made.source, made.jump) }

fn false_claims(task: Task, start: State) -> Set<Place> {
  found = claims_for(task).filter(candidate => is_false(candidate, start_values(start)))
  Set.of(found.map(candidate => place_of(candidate)))
}

const tasks_per_seed = 10

test "if every claim is true, no real run violates an assertion or misses a goal" (seed: u64) {
  var generator = Generator(seed)
  has_jumps = each(false, true)
  for _ in 0..tasks_per_seed {
    (task, start) = (generator.task(has_jumps), generator.state())
    if false_claims(task, start).is_empty() {
      expect violated_in(task, start, :really_run).is_empty()
    }
  }
}

test "a claim is false exactly when the textbook's rules say so" (seed: u64) {
  var generator = Generator(seed)
  has_jumps = each(false, true)
  for _ in 0..tasks_per_seed {
    (task, start) = (generator.task(has_jumps), generator.state())
    expect false_claims(task, start) == violated_in(task, start, :by_invariant)
  }
}

test "a loop remembers just what the textbook's rules do, and no real run disagrees" (seed: u64) {
  var generator = Generator(seed)
  for _ in 0..tasks_per_seed {
    (task, start) = (generator.remembering_task(), generator.state())
    found = false_claims(task, start)
    expect found == violated_in(task, start, :by_invariant)
    expect not found.is_empty() or violated_in(task, start, :really_run).is_empty()
  }
}

test "a claim is true if it would be with loops that forget all that they write" (seed: u64) {
  var generator = Generator(seed)
  for at in 0..tasks_per_seed {
    task = if at % 2 == 0 { generator.remembering_task() } else { generator.task(has_jumps: true) }
    start = generator.state()
    expect violated_in(task, start, :forgetting_all).has_all(false_claims(task, start))
  }
}

test "every assertion, invariant, goal and jump gets its claims, in order" (seed: u64) {
  var generator = Generator(seed)
  has_jumps = each(false, true)
  task = generator.task(has_jumps)
  expect claims_for(task).map(made => place_of(made))
    == labels_in(task.body, task, []) + labels(:goal, none, task.goals)
}
