// The lemmas that show that a block leaves alone the variables that it doesn't write on its way to
// where it ends.

import ../../logic { Variable }
import ../../program { Statement }
import ../steps { Label }
import ../definitions/contents { has_break }
import ../definitions/meaning { State, World }
import ../definitions/paths {
  Way, can_end, can_end_one, can_write, can_write_one, is_written, way_of,
}
import ../definitions/runs { Ending, Machine, run, run_one }
import ../definitions/textbook { Choices, Verdict, walk, walk_one }

// True if a path through the block has this ending, and only what such a path writes has changed.
pub spec fn is_due_to(ending: Ending, block: [Statement], start: State) -> Bool {
  (ending is not :jumped(:break_loop(_), _) or has_break(block)) and match ending {
    :finished(end) | :jumped(_, end) => can_end(block, way_to(ending))
      and every variable: Variable {
        can_write(block, variable, way_to(ending)) or end.state.get(variable) == start.get(variable)
      }
    :violated_assertion | :abandoned => true
  }
}

spec fn is_due_to_one(ending: Ending, statement: Statement, start: State) -> Bool {
  (ending is not :jumped(:break_loop(_), _) or has_break([statement])) and match ending {
    :finished(end) | :jumped(_, end) => can_end_one(statement, way_to(ending))
      and every variable: Variable {
        can_write_one(statement, variable, way_to(ending))
          or end.state.get(variable) == start.get(variable)
      }
    :violated_assertion | :abandoned => true
  }
}

spec fn way_to(ending: Ending) -> Way {
  if ending is :jumped(jump, _) { way_of(jump) } else { :onward }
}

pub proof fn run_leaves_alone(block: [Statement], world: World, machine: Machine, fuel: Int) {
  decreases max(fuel, 0)
  claim is_due_to(run(block, world, machine, fuel), block, machine.state)

  if fuel > 0 and block.size > 0 {
    one_leaves_alone(block[0], world, machine, fuel - 1)
    if run_one(block[0], world, machine, fuel - 1) is :finished(next) {
      run_leaves_alone(block[1..], world, next, fuel - 1)
    }
  }
}

proof fn one_leaves_alone(statement: Statement, world: World, machine: Machine, fuel: Int) {
  decreases max(fuel, 0)
  claim is_due_to_one(run_one(statement, world, machine, fuel), statement, machine.state)

  if fuel > 0 {
    match statement.action {
      // A branch only runs one of its own arms.
      :branch(_, then, otherwise) => {
        run_leaves_alone(then, world, machine, fuel - 1)
        run_leaves_alone(otherwise, world, machine, fuel - 1)
      }
      :while_loop(_, _, body) => {
        run_leaves_alone(body, world, machine, fuel - 1)
        if run(body, world, machine, fuel - 1) is :finished(next) | :jumped(_, next) {
          one_leaves_alone(statement, world, next, fuel - 1)
        }
      }
      else => {}
    }
  }
}

pub spec fn stays_within(verdict: Verdict, block: [Statement], start: State) -> Bool {
  (:passed(end) | :jumped(_, _, end)) = verdict else return true
  every variable: Variable {
    is_written(block, variable)
      or start.get(variable).as_sort(variable.sort) == end.get(variable).as_sort(variable.sort)
  }
}

pub proof fn walk_leaves_alone(
  block: [Statement],
  label: Label,
  world: World,
  state: State,
  choices: Choices,
) {
  claim stays_within(walk(block, label, world, state, choices), block, state)

  if block.size > 0 and choices is :next(choice, rest) {
    if walk_one(block[0], label, world, state, choice) is :passed(next) {
      walk_leaves_alone(block[1..], label, world, next, rest)
    }
  }
}
