// A lemma for each kind of statement, which says that the steps made for it are sound.

import ../../logic { Term, Variable }
import ../../program { Statement }
import ../steps { Step }
import ../definitions/meaning { Naming, Scene, World, meaning }
import ../definitions/misses { all_pass, any_leaves, leaves, passes }
import ../definitions/runs { Machine, is_true, run, run_one }
import ../passes/context { Context }
import ../passes/cursor { hands_over }
import ../passes/versions { Versions }
import ./loop_rule { checks }
import ./records { Record, explains_both, explains_early, in_order, shows_first, shows_second }
import ./showing { all_shown, is_shown }

// A run that's under way, and the values that it has had so far.
pub spec data Trial { world: World, naming: Naming, machine: Machine, fuel: Int }

pub spec fn Trial.record(self, versions: Versions) -> Record {
  Record { world: @world, naming: @naming, versions }
}

pub spec fn Trial.is_at(self, versions: Versions) -> Bool {
  @record(versions).ends_in(@machine.state)
}

// True if, wherever the steps are shown, they explain every run of the block.
pub spec fn is_sound(
  block: [Statement],
  context: Context,
  before: Versions,
  steps: [Step],
  after: Versions,
) -> Bool {
  in_order(before, after) and every trial: Trial {
    if trial.is_at(before) and trial.record(before).shows(steps) {
      trial.record(before)
        .explains(run(block, trial.world, trial.machine, trial.fuel), context, steps, after)
    }
  }
}

pub spec fn is_sound_one(
  statement: Statement,
  context: Context,
  before: Versions,
  steps: [Step],
  after: Versions,
) -> Bool {
  in_order(before, after) and every trial: Trial {
    if trial.is_at(before) and trial.record(before).shows(steps) {
      trial.record(before)
        .explains(run_one(statement, trial.world, trial.machine, trial.fuel), context, steps, after)
    }
  }
}

// True if only this variable's version differs, and it has gone up.
pub spec fn is_write(variable: Variable, before: Versions, after: Versions) -> Bool {
  in_order(before, after)
    and before.get(variable) < after.get(variable)
    and every other: Variable { other == variable or before.get(other) == after.get(other) }
}

// However the record is completed, a translated term means what the original does in the run.
pub proof fn reads(trial: Trial, versions: Versions, term: Term, named: Term) {
  require in_order(versions, versions), trial.is_at(versions), versions.translates(term, named)
  claim every naming: Naming {
    if trial.record(versions).allows(naming) {
      meaning(named, Scene { world: trial.world, naming })
        == meaning(term, Scene { world: trial.world, state: trial.machine.state })
    }
  }
}

pub proof fn sequence_rule(
  block: [Statement],
  context: Context,
  before: Versions,
  first: [Step],
  middle: Versions,
  rest: [Step],
  after: Versions,
) {
  require block.size > 0
  require is_sound_one(block[0], context, before, first, middle),
    is_sound(block[1..], context, middle, rest, after)
  claim is_sound(block, context, before, first + rest, after)

  prove every trial: Trial {
    if trial.is_at(before) and trial.record(before).shows(first + rest) {
      trial.record(before)
        .explains(run(block, trial.world, trial.machine, trial.fuel), context, first + rest, after)
    }
  } by {
    record = trial.record(before)
    shorter = Trial { ..trial, fuel: trial.fuel - 1 }
    ending = run_one(block[0], shorter.world, shorter.machine, shorter.fuel)
    shows_first(record, first, rest)
    prove shorter.record(before).explains(ending, context, first, middle)
    if ending is :finished(machine) {
      last = run(block[1..], trial.world, machine, shorter.fuel)
      prove every naming: Naming {
        if record.reaches(naming, middle, first, machine.state) {
          record.explains(last, context, first + rest, after)
        }
      } by {
        next = Trial { ..shorter, naming, machine }
        shows_second(record, naming, middle, first, rest)
        prove next.record(middle).explains(last, context, rest, after)
        explains_both(record, naming, middle, first, rest, after, context, last)
      }
    } else {
      explains_early(record, middle, first, rest, after, context, ending)
    }
  }
}

pub proof fn assign_rule(
  statement: Statement,
  context: Context,
  before: Versions,
  step: Step,
  after: Versions,
) {
  require statement.action is :assign(variable, term)
    and step is :define(value, named)
    and is_write(variable, before, after)
    and value == after.value(variable)
    and before.translates(term, named)
  claim is_sound_one(statement, context, before, [step], after)

  prove every trial: Trial {
    if trial.is_at(before) {
      trial.record(before).explains(
        run_one(statement, trial.world, trial.machine, trial.fuel),
        context,
        [step],
        after,
      )
    }
  } by {
    if statement.action is :assign(_, term)
        and step is :define(_, named)
        and run_one(statement, trial.world, trial.machine, trial.fuel) is :finished(machine) {
      record = trial.record(before)
      reads(trial, before, term, named)
      prove record.reaches(record.jump(after, machine.state), after, [step], machine.state)
    }
  }
}

pub proof fn choose_rule(
  statement: Statement,
  context: Context,
  before: Versions,
  after: Versions,
) {
  require statement.action is :choose(variable) and is_write(variable, before, after)
  claim is_sound_one(statement, context, before, [], after)

  prove every trial: Trial {
    if trial.is_at(before) {
      trial.record(before)
        .explains(run_one(statement, trial.world, trial.machine, trial.fuel), context, [], after)
    }
  } by {
    if run_one(statement, trial.world, trial.machine, trial.fuel) is :finished(machine) {
      record = trial.record(before)
      prove record.reaches(record.jump(after, machine.state), after, [], machine.state)
    }
  }
}

// An assumption and an assertion both end in a given, and an assertion shows it first.
pub proof fn test_rule(
  statement: Statement,
  context: Context,
  versions: Versions,
  named: Term,
  steps: [Step],
) {
  require in_order(versions, versions)
  require match statement.action {
    :assume(test) =>
      versions.translates(test, named) and steps is [:given(given)] and given == named
    :assert(test) => versions.translates(test, named)
      and steps is [:show(_, goal), :given(given)]
      and goal == named
      and given == named
    else => false
  }

  claim is_sound_one(statement, context, versions, steps, versions)

  prove every trial: Trial {
    if trial.is_at(versions) and trial.record(versions).shows(steps) {
      trial.record(versions).explains(
        run_one(statement, trial.world, trial.machine, trial.fuel),
        context,
        steps,
        versions,
      )
    }
  } by {
    if statement.action is :assume(test) | :assert(test) {
      record = trial.record(versions)
      reads(trial, versions, test, named)
      prove all_shown(steps, record.scene())
      prove if is_true(test, trial.world, trial.machine) {
        record.reaches(trial.naming, versions, steps, trial.machine.state)
      }
    }
  }
}

// A jump other than a break starts by checking what's due where it lands.
pub proof fn jump_rule(
  statement: Statement,
  context: Context,
  versions: Versions,
  due: [Step],
  last: Step,
) {
  require in_order(versions, versions)
  require match statement.action {
    :jump(:continue_loop(levels)) =>
      context.has_loop(levels) and checks(due, context.loops[levels - 1].invariants, versions)
    :jump(:finish_run) => checks(due, context.task.goals, versions)
    :jump(:fail_run) => checks(due, context.task.failure_goals, versions)
    else => false
  }

  claim is_sound_one(statement, context, versions, due + [last], versions)
}

// True if the step is this break, with the values that its loop's variables have at these versions.
pub spec fn is_break(
  step: Step,
  statement: Statement,
  context: Context,
  versions: Versions,
) -> Bool {
  statement.action is :jump(:break_loop(levels))
    and context.has_loop(levels)
    and step is :leave(own, handovers)
    and own == levels
    and hands_over(handovers, context.loops[levels - 1].exit, versions)
}

pub proof fn break_rule(statement: Statement, context: Context, versions: Versions, step: Step) {
  require in_order(versions, versions), is_break(step, statement, context, versions)
  claim is_sound_one(statement, context, versions, [step], versions)
}

// An arm may start by copying a variable's value to a later version.
pub proof fn copy_rule(
  arm: [Statement],
  context: Context,
  before: Versions,
  step: Step,
  middle: Versions,
  steps: [Step],
  after: Versions,
) {
  require step is :define(value, term)
    and term.shape is :value(copied)
    and is_write(value.variable, before, middle)
    and value == middle.value(value.variable)
    and copied == before.value(value.variable)
  require is_sound(arm, context, middle, steps, after)
  claim is_sound(arm, context, before, [step] + steps, after)

  prove every trial: Trial {
    if trial.is_at(before) and trial.record(before).shows([step] + steps) {
      trial.record(before)
        .explains(run(arm, trial.world, trial.machine, trial.fuel), context, [step] + steps, after)
    }
  } by {
    record = trial.record(before)
    ending = run(arm, trial.world, trial.machine, trial.fuel)
    next = Trial { ..trial, naming: record.jump(middle, trial.machine.state) }
    prove next.record(middle).passes([step])
    shows_second(record, next.naming, middle, [step], steps)
    prove next.record(middle).explains(ending, context, steps, after)
    explains_both(record, next.naming, middle, [step], steps, after, context, ending)
  }
}

pub spec fn are_same(a: Versions, b: Versions) -> Bool {
  every variable: Variable { a.get(variable) == b.get(variable) }
}

// Only the versions matter, and not how they're stored.
pub proof fn same_rule(
  block: [Statement],
  context: Context,
  before: Versions,
  steps: [Step],
  after: Versions,
  start: Versions,
  end: Versions,
) {
  require is_sound(block, context, before, steps, after),
    are_same(before, start),
    are_same(after, end)
  claim is_sound(block, context, start, steps, end)

  prove every trial: Trial {
    if trial.is_at(start) and trial.record(start).shows(steps) {
      trial.record(start)
        .explains(run(block, trial.world, trial.machine, trial.fuel), context, steps, end)
    }
  } by {
    ending = run(block, trial.world, trial.machine, trial.fuel)
    if ending is :finished(machine) {
      prove every naming: Naming {
        if trial.record(before).reaches(naming, after, steps, machine.state) {
          trial.record(start).reaches(naming, end, steps, machine.state)
        }
      }
    }

    if ending is :jumped(:break_loop(levels), machine) {
      exit = context.loops[levels - 1].exit
      prove every naming: Naming {
        if trial.record(before).escapes(naming, after, steps, levels, exit, machine.state) {
          trial.record(start).escapes(naming, end, steps, levels, exit, machine.state)
        }
      }
    }
  }
}

pub proof fn branch_rule(
  statement: Statement,
  context: Context,
  before: Versions,
  step: Step,
  after: Versions,
) {
  require statement.action is :branch(test, then, otherwise)
    and step is :branch(named, then_steps, otherwise_steps)
    and before.translates(test, named)
    and is_sound(then, context, before, then_steps, after)
    and is_sound(otherwise, context, before, otherwise_steps, after)
  claim is_sound_one(statement, context, before, [step], after)

  prove every trial: Trial {
    if trial.is_at(before) and trial.record(before).shows([step]) {
      trial.record(before).explains(
        run_one(statement, trial.world, trial.machine, trial.fuel),
        context,
        [step],
        after,
      )
    }
  } by {
    if statement.action is :branch(test, then, otherwise)
        and step is :branch(named, then_steps, otherwise_steps) {
      reads(trial, before, test, named)
      shorter = Trial { ..trial, fuel: trial.fuel - 1 }
      if is_true(test, trial.world, trial.machine) {
        arm_is_taken(shorter, then, context, before, then_steps, after, step)
      } else {
        arm_is_taken(shorter, otherwise, context, before, otherwise_steps, after, step)
      }
    }
  }
}

proof fn arm_is_taken(
  trial: Trial,
  arm: [Statement],
  context: Context,
  before: Versions,
  steps: [Step],
  after: Versions,
  step: Step,
) {
  spec record = trial.record(before)
  spec ending = run(arm, trial.world, trial.machine, trial.fuel)

  require is_sound(arm, context, before, steps, after), trial.is_at(before), record.shows([step])
  require every naming: Naming {
    scene = Scene { world: trial.world, naming }
    if record.allows(naming) {
      passes(step, scene) == all_pass(steps, scene)
        and is_shown(step, scene) == all_shown(steps, scene)
        and every levels: Int {
          if context.has_loop(levels) {
            exit = context.loops[levels - 1].exit
            leaves(step, levels, exit, scene) == any_leaves(steps, levels, exit, scene)
          }
        }
    }
  }

  claim record.explains(ending, context, [step], after)

  if ending is :finished(machine) {
    prove every naming: Naming {
      if record.reaches(naming, after, steps, machine.state) {
        record.reaches(naming, after, [step], machine.state)
      }
    }
  }

  if ending is :jumped(:break_loop(levels), machine) {
    exit = context.loops[levels - 1].exit
    prove every naming: Naming {
      if record.escapes(naming, after, steps, levels, exit, machine.state) {
        record.escapes(naming, after, [step], levels, exit, machine.state)
      }
    }
  }
}
