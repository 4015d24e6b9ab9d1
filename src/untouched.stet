// The lemmas that show that a block leaves alone the variables that it doesn't write, however it
// ends.

import ../logic { Variable }
import ../program { Statement }
import ./context { has_break }
import ./meaning { State, World }
import ./runs { Ending, Machine, run, run_one }
import ./versions { count_in, count_of }

// True if the ending only changes what the block writes, and is only a break if the block has one.
pub spec fn is_due_to(ending: Ending, block: [Statement], start: State) -> Bool {
  (ending is not :jumped(:break_loop(_), _) or has_break(block)) and match ending {
    :finished(end) | :jumped(_, end) => every variable: Variable {
      count_in(block, variable) > 0 or end.state.get(variable) == start.get(variable)
    }
    :broke_assertion | :abandoned => true
  }
}

pub proof fn run_leaves_alone(block: [Statement], world: World, machine: Machine, fuel: Int) {
  decreases max(fuel, 0)
  claim is_due_to(run(block, world, machine, fuel), block, machine.state)

  if fuel > 0 and block.size > 0 {
    one_leaves_alone(block[0], world, machine, fuel - 1)
    prove every variable: Variable {
      count_in(block, variable) == count_in([block[0]], variable) + count_in(block[1..], variable)
    }

    if run_one(block[0], world, machine, fuel - 1) is :finished(next) {
      run_leaves_alone(block[1..], world, next, fuel - 1)
    }
  }
}

proof fn one_leaves_alone(statement: Statement, world: World, machine: Machine, fuel: Int) {
  decreases max(fuel, 0)
  claim is_due_to(run_one(statement, world, machine, fuel), [statement], machine.state)

  prove every variable: Variable {
    count_in([statement], variable) == count_of(statement, variable)
  }

  if fuel > 0 {
    match statement.action {
      :branch(_, then, otherwise) => {
        run_leaves_alone(then, world, machine, fuel - 1)
        run_leaves_alone(otherwise, world, machine, fuel - 1)
      }
      :while_loop(_, _, body) => {
        run_leaves_alone(body, world, machine, fuel - 1)
        if run(body, world, machine, fuel - 1) is :finished(next) | :jumped(_, next) {
          one_leaves_alone(statement, world, next, fuel - 1)
        }
      }
      else => {}
    }
  }
}
