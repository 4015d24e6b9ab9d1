// The lemma that says the steps made for a loop are sound, however many turns it takes.

import ../logic { Term, Variable }
import ../program { Condition, Statement }
import ./meaning { Naming, Scene, holds }
import ./records { explains_both, in_order, shows_first, shows_second }
import ./rules { Trial, is_sound, is_sound_one, reads }
import ./runs { all_hold, is_true, run, run_one }
import ./steps { Step, all_shown, is_shown }
import ./versions { Versions }

// True if the steps pass wherever the conditions hold.
pub spec fn supposes(steps: [Step], conditions: [Condition], versions: Versions) -> Bool {
  every trial: Trial {
    if trial.is_at(versions) and all_hold(conditions, trial.world, trial.machine) {
      trial.record(versions).passes(steps)
    }
  }
}

// The same, where the test also has this outcome.
pub spec fn supposes_test(
  steps: [Step],
  conditions: [Condition],
  test: Term,
  outcome: Bool,
  versions: Versions,
) -> Bool {
  every trial: Trial {
    if trial.is_at(versions)
        and all_hold(conditions, trial.world, trial.machine)
        and is_true(test, trial.world, trial.machine) == outcome {
      trial.record(versions).passes(steps)
    }
  }
}

// True if the steps suppose nothing, and the conditions hold wherever they're shown.
pub spec fn checks(steps: [Step], conditions: [Condition], versions: Versions) -> Bool {
  (every step in steps { step is :show(_, _) }) and every trial: Trial {
    if trial.is_at(versions) and trial.record(versions).shows(steps) {
      all_hold(conditions, trial.world, trial.machine)
    }
  }
}

pub proof fn givens_suppose(steps: [Step], conditions: [Condition], versions: Versions) {
  require in_order(versions, versions), steps.size == conditions.size
  require every at, step in steps {
    step is :given(named) and versions.translates(conditions[at].term, named)
  }

  claim supposes(steps, conditions, versions)

  prove every trial: Trial {
    every at in 0..steps.size {
      if trial.is_at(versions) and all_hold(conditions, trial.world, trial.machine) {
        trial.record(versions).passes([steps[at]])
      }
    }
  } by {
    if steps[at] is :given(named) and trial.is_at(versions) {
      reads(trial, versions, conditions[at].term, named)
    }
  }
}

pub proof fn test_supposed(
  steps: [Step],
  conditions: [Condition],
  test: Term,
  outcome: Bool,
  versions: Versions,
  named: Term,
  last: Step,
) {
  require in_order(versions, versions),
    supposes(steps, conditions, versions),
    versions.translates(test, named)
  require last is :given(fact)
    and every scene: Scene { holds(fact, scene) == (holds(named, scene) == outcome) }
  claim supposes_test(steps + [last], conditions, test, outcome, versions)

  prove every trial: Trial {
    if trial.is_at(versions) and is_true(test, trial.world, trial.machine) == outcome {
      trial.record(versions).passes([last])
    }
  } by {
    reads(trial, versions, test, named)
  }
}

pub proof fn shows_check(steps: [Step], conditions: [Condition], versions: Versions) {
  require steps.size == conditions.size
  require every at, step in steps {
    step is :show(_, named) and versions.translates(conditions[at].term, named)
  }

  claim checks(steps, conditions, versions)

  prove every trial: Trial {
    if trial.is_at(versions) and trial.record(versions).shows(steps) {
      all_hold(conditions, trial.world, trial.machine)
    }
  } by {
    scene = trial.record(versions).scene()
    prove all_shown(steps, scene)
  }
}

// A loop's steps, and the versions before it, at the start of a turn and after it.
pub spec data Loop {
  before: Versions,
  head: Versions,
  after: Versions,
  turn_start: List<Step>,
  body: List<Step>,
  turn_end: List<Step>,
  exit: List<Step>,
}

pub spec fn Loop.turn(self) -> [Step] { @turn_start + (@body + @turn_end) }

pub spec fn Loop.stands_for(self, statement: Statement) -> Bool {
  statement.action is :while_loop(test, invariants, body)
    and in_order(@before, @head)
    and (every variable: Variable {
      (@before.get(variable) == @head.get(variable))
        == (@head.get(variable) == @after.get(variable))
    })
    and supposes_test(@turn_start, invariants, test, true, @head)
    and is_sound(body, @head, @body, @after)
    and checks(@turn_end, invariants, @after)
    and supposes_test(@exit, invariants, test, false, @after)
}

pub proof fn loop_rule(statement: Statement, parts: Loop, entry: [Step], aside: Step) {
  spec steps = entry + [aside] + parts.exit

  require parts.stands_for(statement), aside is :aside(turn) and turn == parts.turn()
  require statement.action is :while_loop(_, invariants, _)
    and checks(entry, invariants, parts.before)

  claim is_sound_one(statement, parts.before, steps, parts.after)

  prove every trial: Trial {
    if trial.is_at(parts.before) and trial.record(parts.before).shows(steps) {
      trial.record(parts.before)
        .explains(run_one(statement, trial.world, trial.machine, trial.fuel), steps, parts.after)
    }
  } by {
    record = trial.record(parts.before)
    ending = run_one(statement, trial.world, trial.machine, trial.fuel)
    shows_first(record, entry, [aside])
    shows_second(record, trial.naming, parts.before, entry, [aside])
    remaining_turns(statement, parts, trial)
    explains_both(
      record,
      trial.naming,
      parts.before,
      entry + [aside],
      parts.exit,
      parts.after,
      ending,
    )
  }
}

// The induction over turns. Each turn is recorded afresh from the record before the loop, so the
// trial's naming stays the same while its machine goes on.
proof fn remaining_turns(statement: Statement, parts: Loop, trial: Trial) {
  spec record = trial.record(parts.before)

  require parts.stands_for(statement), record.shows(parts.turn())
  require record.can_jump(parts.head, trial.machine.state)
  require statement.action is :while_loop(_, invariants, _)
    and all_hold(invariants, trial.world, trial.machine)
  decreases max(trial.fuel, 0)

  claim record.explains(
    run_one(statement, trial.world, trial.machine, trial.fuel),
    parts.exit,
    parts.after,
  )

  if trial.fuel > 0 and statement.action is :while_loop(test, invariants, body) {
    if is_true(test, trial.world, trial.machine) {
      start = Trial {
        ..trial,
        naming: record.jump(parts.head, trial.machine.state),
        fuel: trial.fuel - 1,
      }

      at_head = start.record(parts.head)
      ending = run(body, start.world, start.machine, start.fuel)
      prove start.is_at(parts.head) and at_head.passes(parts.turn_start)
      shows_second(record, start.naming, parts.head, parts.turn_start, parts.body + parts.turn_end)
      shows_first(at_head, parts.body, parts.turn_end)
      prove at_head.explains(ending, parts.body, parts.after)
      if ending is :finished(machine) {
        prove every naming: Naming {
          if at_head.reaches(naming, parts.after, parts.body, machine.state) {
            all_hold(invariants, trial.world, machine)
              and record.can_jump(parts.head, machine.state)
          }
        } by {
          end = Trial { ..start, naming, machine }
          shows_second(at_head, naming, parts.after, parts.body, parts.turn_end)
          prove end.is_at(parts.after) and end.record(parts.after).shows(parts.turn_end)
        }

        remaining_turns(statement, parts, Trial { ..trial, machine, fuel: start.fuel })
      }
    } else {
      end = Trial { ..trial, naming: record.jump(parts.after, trial.machine.state) }
      prove end.is_at(parts.after) and end.record(parts.after).passes(parts.exit)
      prove record.reaches(end.naming, parts.after, parts.exit, trial.machine.state)
    }
  }
}
