// What it means for a task to violate a condition by the textbook's rules. That's a run in which
// each loop is replaced by its invariants.

import ../../backward { Kind }
import ../../logic { Variable }
import ../../program { Condition, Jump, Statement, Task }
import ../steps { Label }
import ./meaning { Scene, State, World, holds, meaning }
import ./paths { is_changed }
import ./runs { outside_loop }

// A walk has one choice for each statement. A `choose` takes its value from `picked`, and a loop
// jumps to that state. `inner` is for the statement's own block.
pub spec data Choice { picked: State, inner: Choices }

pub spec type Choices = none_left | next(Choice, Choices)

// A walk looks for a false condition with one label. It's abandoned if it can't go on. A jump
// carries its source to the place where it lands, whose conditions are checked there.
pub spec type Verdict = passed(State) | jumped(Jump, Text, State) | violated | abandoned

pub spec fn can_violate(task: Task, label: Label, world: World) -> Bool {
  any choices: Choices { violates(task, label, world, choices) }
}

pub spec fn violates(task: Task, label: Label, world: World, choices: Choices) -> Bool {
  are_met(task.assumptions, world, world.start)
    and match walk(task.body, label, world, world.start, choices) {
      :passed(end) => is_violated(:goal, none, task.goals, label, world, end)
      :jumped(:finish_run, source, end) =>
        is_violated(:goal_on_finishing, source, task.goals, label, world, end)
      :jumped(:fail_run, source, end) =>
        is_violated(:failure_goal, source, task.failure_goals, label, world, end)
      :violated => true
      :jumped(:break_loop(_) | :continue_loop(_), _, _) | :abandoned => false
    }
}

pub spec fn walk(
  block: [Statement],
  label: Label,
  world: World,
  state: State,
  choices: Choices,
) -> Verdict {
  if block.size == 0 { return :passed(state) }
  :next(choice, rest) = choices else return :abandoned
  verdict = walk_one(block[0], label, world, state, choice)
  if verdict is :passed(next) { walk(block[1..], label, world, next, rest) } else { verdict }
}

pub spec fn walk_one(
  statement: Statement,
  label: Label,
  world: World,
  state: State,
  choice: Choice,
) -> Verdict {
  scene = Scene { world, state }
  picked = choice.picked
  match statement.action {
    :assign(variable, term) => :passed(:set(state, variable, meaning(term, scene)))
    :choose(variable) => :passed(:set(state, variable, picked.get(variable)))
    :assume(test) => if holds(test, scene) { :passed(state) } else { :abandoned }
    :assert(test) => {
      if holds(test, scene) { return :passed(state) }
      if label == Label { kind: :assertion, source: statement.source } {
        :violated
      } else {
        :abandoned
      }
    }
    :branch(test, then, otherwise) => if holds(test, scene) {
      walk(then, label, world, state, choice.inner)
    } else {
      walk(otherwise, label, world, state, choice.inner)
    }
    // From any state that the invariants allow, the loop either exits or takes one last turn.
    :while_loop(test, invariants, body) => {
      if is_violated(:invariant_on_entry, none, invariants, label, world, state) {
        return :violated
      }

      if not may_change(body, state, picked) or not are_met(invariants, world, picked) {
        return :abandoned
      }

      if not holds(test, Scene { world, state: picked }) { return :passed(picked) }
      after_turn(walk(body, label, world, picked, choice.inner), invariants, label, world)
    }
    :jump(jump) => :jumped(jump, statement.source, state)
  }
}

// What a loop makes of its body's verdict. A walk that comes back to the test goes no further.
pub spec fn after_turn(
  verdict: Verdict,
  invariants: [Condition],
  label: Label,
  world: World,
) -> Verdict {
  match verdict {
    :passed(end) if is_violated(:invariant_preserved, none, invariants, label, world, end) =>
      :violated
    :jumped(:continue_loop(1), source, end)
      if is_violated(:invariant_on_continuing, source, invariants, label, world, end) => :violated
    :passed(_) | :jumped(:continue_loop(1), _, _) => :abandoned
    :jumped(:break_loop(1), _, state) => :passed(state)
    :jumped(jump, source, state) => :jumped(outside_loop(jump), source, state)
    :violated | :abandoned => verdict
  }
}

pub spec fn are_met(conditions: [Condition], world: World, state: State) -> Bool {
  every condition in conditions { holds(condition.term, Scene { world, state }) }
}

pub spec fn is_violated(
  kind: Kind,
  jump: Text?,
  conditions: [Condition],
  label: Label,
  world: World,
  state: State,
) -> Bool {
  any condition in conditions {
    label.kind == kind
      and label.source == condition.source
      and label.jump == jump
      and not holds(condition.term, Scene { world, state })
  }
}

// True if the states differ only in variables that a loop with this body changes.
pub spec fn may_change(body: [Statement], before: State, after: State) -> Bool {
  every variable: Variable {
    is_changed(body, variable)
      or before.get(variable).as_sort(variable.sort) == after.get(variable).as_sort(variable.sort)
  }
}
