// The lemma that puts the assumptions, the body and the goals together.

import ../../logic { Variable }
import ../../program { Task }
import ../steps { Step }
import ../definitions/meaning { Naming, Scene, World }
import ../definitions/runs { Machine, Supplies, all_hold, goes_wrong, run }
import ../passes/context { Context }
import ../passes/versions { Versions }
import ./loop_rule { checks, supposes }
import ./records { shows_first, shows_second }
import ./rules { Trial, is_sound }
import ./showing { all_shown }

// True if no run goes wrong from a start at which the steps are shown for all intermediate values.
pub spec fn guarantees(steps: [Step], task: Task) -> Bool {
  every world: World {
    every supplies: Supplies {
      if every naming: Naming { all_shown(steps, Scene { world, naming }) } {
        not goes_wrong(task, world, supplies)
      }
    }
  }
}

pub proof fn task_rule(
  task: Task,
  context: Context,
  assumptions: [Step],
  start: Versions,
  body: [Step],
  end: Versions,
  goals: [Step],
) {
  spec steps = assumptions + (body + goals)

  require identical(context.task, task) and context.loops.is_empty()
  require every variable: Variable { start.get(variable) == 0 }
  require supposes(assumptions, task.assumptions, start),
    is_sound(task.body, context, start, body, end),
    checks(goals, task.goals, end)

  claim guarantees(steps, task)

  prove every world: World {
    every supplies: Supplies {
      if every naming: Naming { all_shown(steps, Scene { world, naming }) } {
        not goes_wrong(task, world, supplies)
      }
    }
  } by {
    machine = Machine { state: world.start, inputs: supplies.inputs }
    trial = Trial { world, naming: :blank, machine, fuel: supplies.fuel }
    record = trial.record(start)
    if record.shows(steps) and all_hold(task.assumptions, world, machine) {
      prove trial.is_at(start) and record.passes(assumptions)
      shows_first(record, body, goals)
      ending = run(task.body, world, machine, supplies.fuel)
      if ending is :finished(last) {
        prove every naming: Naming {
          if record.reaches(naming, end, body, last.state) { all_hold(task.goals, world, last) }
        } by {
          done = Trial { ..trial, naming, machine: last }

          // The record has passed the body, so the goals' steps are shown at its end.
          shows_second(record, naming, end, body, goals)
          prove done.is_at(end) and done.record(end).shows(goals)
        }
      }
    }
  }
}
