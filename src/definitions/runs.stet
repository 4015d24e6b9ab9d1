// What it means to run a task.

import ../../logic { Term }
import ../../program { Condition, Jump, Statement, Task }
import ./meaning { Datum, Scene, State, World, holds, meaning }

// Each `choose` takes the next of the inputs.
pub spec data Machine { state: State, inputs: List<Datum> }

// A block has finished if the run passed its end. A run is abandoned at a false assumption, or if
// its inputs or its fuel run out.
pub spec type Ending = finished(Machine) | jumped(Jump, Machine) | violated_assertion | abandoned

// Any run that ends is the run for some inputs and some amount of fuel.
pub spec data Supplies { inputs: List<Datum>, fuel: Int }

// True if the run starts under the assumptions, and then violates an assertion or misses a goal or
// a failure goal.
pub spec fn goes_wrong(task: Task, world: World, supplies: Supplies) -> Bool {
  start = Machine { state: world.start, inputs: supplies.inputs }
  all_hold(task.assumptions, world, start) and match run(task.body, world, start, supplies.fuel) {
    :finished(end) | :jumped(:finish_run, end) => not all_hold(task.goals, world, end)
    :jumped(:fail_run, end) => not all_hold(task.failure_goals, world, end)
    :jumped(:break_loop(_) | :continue_loop(_), _) => true  // It names a loop that isn't there.
    :violated_assertion => true
    :abandoned => false
  }
}

pub spec fn run(block: [Statement], world: World, machine: Machine, fuel: Int) -> Ending {
  decreases max(fuel, 0)

  if fuel <= 0 { return :abandoned }
  if block.size == 0 { return :finished(machine) }
  ending = run_one(block[0], world, machine, fuel - 1)
  if ending is :finished(next) { run(block[1..], world, next, fuel - 1) } else { ending }
}

pub spec fn run_one(statement: Statement, world: World, machine: Machine, fuel: Int) -> Ending {
  decreases max(fuel, 0)

  if fuel <= 0 { return :abandoned }
  match statement.action {
    :assign(variable, term) => {
      datum = meaning(term, Scene { world, state: machine.state })
      :finished(Machine { state: :set(machine.state, variable, datum), inputs: machine.inputs })
    }
    :choose(variable) => {
      if machine.inputs.size == 0 { return :abandoned }
      state = State.set(machine.state, variable, machine.inputs[0])
      :finished(Machine { state, inputs: machine.inputs[1..] })
    }
    :assume(test) => if is_true(test, world, machine) { :finished(machine) } else { :abandoned }
    :assert(test) => if is_true(test, world, machine) {
      :finished(machine)
    } else {
      :violated_assertion
    }
    :branch(test, then, otherwise) => if is_true(test, world, machine) {
      run(then, world, machine, fuel - 1)
    } else {
      run(otherwise, world, machine, fuel - 1)
    }
    :while_loop(test, _, body) => {
      if not is_true(test, world, machine) { return :finished(machine) }
      ending = run(body, world, machine, fuel - 1)
      match ending {
        :finished(next) | :jumped(:continue_loop(1), next) =>
          run_one(statement, world, next, fuel - 1)
        :jumped(:break_loop(1), next) => :finished(next)
        :jumped(jump, next) => :jumped(outside_loop(jump), next)
        :violated_assertion | :abandoned => ending
      }
    }
    :jump(jump) => :jumped(jump, machine)
  }
}

// What's left of a jump once it has passed out of a loop.
pub spec fn outside_loop(jump: Jump) -> Jump {
  match jump {
    :break_loop(levels) if levels > 1 => :break_loop(levels - 1)
    :continue_loop(levels) if levels > 1 => :continue_loop(levels - 1)
    else => jump
  }
}

pub spec fn is_true(test: Term, world: World, machine: Machine) -> Bool {
  holds(test, Scene { world, state: machine.state })
}

pub spec fn all_hold(conditions: [Condition], world: World, machine: Machine) -> Bool {
  every condition in conditions { is_true(condition.term, world, machine) }
}

pub spec fn can_go_wrong(task: Task, world: World) -> Bool {
  any supplies: Supplies { goes_wrong(task, world, supplies) }
}
