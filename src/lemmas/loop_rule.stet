// The lemma that says the steps made for a loop are sound, however many turns it takes.

import ../../logic { Term, Value, Variable }
import ../../program { Condition, Statement }
import ../steps { Step }
import ../definitions/contents { has_break }
import ../definitions/meaning { Naming, Scene, holds }
import ../definitions/misses { all_pass }
import ../definitions/paths { is_changed, is_kept }
import ../definitions/runs { Machine, all_hold, is_true, run, run_one }
import ../passes/context { Context, has_values }
import ../passes/versions { Versions }
import ../passes/writes { count_in }
import ./records { Record, explains_both, explains_early, in_order, shows_first, shows_second }
import ./rules { Trial, is_sound, is_sound_one, reads }
import ./showing { all_shown }
import ./untouched { run_leaves_alone }

// True if the steps pass wherever the conditions hold.
pub spec fn supposes(steps: [Step], conditions: [Condition], versions: Versions) -> Bool {
  every trial: Trial {
    if trial.is_at(versions) and all_hold(conditions, trial.world, trial.machine) {
      trial.record(versions).passes(steps)
    }
  }
}

// The same, where the test also has this outcome.
pub spec fn supposes_test(
  steps: [Step],
  conditions: [Condition],
  test: Term,
  outcome: Bool,
  versions: Versions,
) -> Bool {
  every trial: Trial {
    if trial.is_at(versions)
        and all_hold(conditions, trial.world, trial.machine)
        and is_true(test, trial.world, trial.machine) == outcome {
      trial.record(versions).passes(steps)
    }
  }
}

// True if the steps suppose nothing, and the conditions hold wherever they're shown.
pub spec fn checks(steps: [Step], conditions: [Condition], versions: Versions) -> Bool {
  (every step in steps { step is :show(_, _) }) and every trial: Trial {
    if trial.is_at(versions) and trial.record(versions).shows(steps) {
      all_hold(conditions, trial.world, trial.machine)
    }
  }
}

pub proof fn givens_suppose(steps: [Step], conditions: [Condition], versions: Versions) {
  require in_order(versions, versions), steps.size == conditions.size
  require every at, step in steps {
    step is :given(named) and versions.translates(conditions[at].term, named)
  }

  claim supposes(steps, conditions, versions)

  prove every trial: Trial {
    every at in 0..steps.size {
      if trial.is_at(versions) and all_hold(conditions, trial.world, trial.machine) {
        trial.record(versions).passes([steps[at]])
      }
    }
  }
}

pub proof fn test_supposed(
  steps: [Step],
  conditions: [Condition],
  test: Term,
  outcome: Bool,
  versions: Versions,
  named: Term,
  last: Step,
) {
  require in_order(versions, versions),
    supposes(steps, conditions, versions),
    versions.translates(test, named)
  require last is :given(fact)
    and every scene: Scene { holds(fact, scene) == (holds(named, scene) == outcome) }
  claim supposes_test(steps + [last], conditions, test, outcome, versions)

  prove every trial: Trial {
    if trial.is_at(versions) and is_true(test, trial.world, trial.machine) == outcome {
      trial.record(versions).passes([last])
    }
  } by {
    reads(trial, versions, test, named)
  }
}

pub proof fn shows_check(steps: [Step], conditions: [Condition], versions: Versions) {
  require steps.size == conditions.size
  require every at, step in steps {
    step is :show(_, named) and versions.translates(conditions[at].term, named)
  }

  claim checks(steps, conditions, versions)

  prove every trial: Trial {
    if trial.is_at(versions) and trial.record(versions).shows(steps) {
      all_hold(conditions, trial.world, trial.machine)
    }
  } by {
    scene = trial.record(versions).scene()
    prove all_shown(steps, scene)
  }
}

// A loop's steps, and the versions before it, at the start and the end of a turn, and after it.
pub spec data Loop {
  before: Versions,
  head: Versions,
  end: Versions,
  after: Versions,
  turn_start: List<Step>,
  body: List<Step>,
  turn_end: List<Step>,
  copies: List<Step>,
  test_is_false: List<Step>,
  exit: List<Value>,
}

pub spec fn Loop.turn(self) -> [Step] { @turn_start + (@body + @turn_end) }

pub spec fn Loop.by_test(self) -> [Step] { @copies + @test_is_false }

// True if these are the loop's steps that follow its checks on entry.
pub spec fn Loop.ends_with(self, rest: [Step], is_breakable: Bool) -> Bool {
  if is_breakable {
    rest is [:breakable(turn, by_test, exit)]
      and turn == @turn()
      and by_test == @by_test()
      and exit == @exit
  } else {
    rest.size > 0 and rest[0] is :aside(turn) and turn == @turn() and rest[1..] == @by_test()
  }
}

// True if a turn starts with new versions of just the variables that the loop changes, and the exit
// has new versions of just those that it keeps.
pub spec fn Loop.is_numbered_for(self, body: [Statement]) -> Bool {
  in_order(@before, @head)
    and (every value in @exit { value == @after.value(value.variable) })
    and every variable: Variable {
      (@before.get(variable) < @head.get(variable)) == is_changed(body, variable)
        and @end.get(variable) == @head.get(variable) + count_in(body, variable)
        and @after.get(variable) == @end.get(variable) + if is_kept(body, variable) { 1 } else { 0 }
    }
}

// True if the copies say of each variable that the loop keeps, and of no other, that it's
// unchanged.
pub spec fn Loop.has_copies_for(self, body: [Statement]) -> Bool {
  (every step in @copies { step is :define(_, _) }) and every scene: Scene {
    all_pass(@copies, scene) == every variable: Variable {
      if is_kept(body, variable) {
        scene.value(@after.value(variable)) == scene.value(@before.value(variable))
      }
    }
  }
}

// True if the steps define each of the values as the one that its variable has at these versions.
pub spec fn are_copies(steps: [Step], values: [Value], versions: Versions) -> Bool {
  steps.size == values.size and every at, step in steps {
    step is :define(later, term)
      and later == values[at]
      and term.sort == later.variable.sort
      and term.shape is :value(copied)
      and copied == versions.value(later.variable)
  }
}

pub proof fn copies_keep(parts: Loop, body: [Statement], kept: [Value]) {
  require are_copies(parts.copies, kept, parts.before)
  require every value in kept {
    is_kept(body, value.variable) and value == parts.after.value(value.variable)
  }

  require every variable: Variable {
    if is_kept(body, variable) { kept.has(parts.after.value(variable)) }
  }

  claim parts.has_copies_for(body)
}

pub spec fn Loop.stands_for(
  self,
  statement: Statement,
  context: Context,
  inner: Context,
  rest: [Step],
) -> Bool {
  statement.action is :while_loop(test, invariants, body)
    and inner.is_inside(context, invariants, @exit)
    and @ends_with(rest, has_break(body))
    and @is_numbered_for(body)
    and supposes_test(@turn_start, invariants, test, true, @head)
    and is_sound(body, inner, @head, @body, @end)
    and checks(@turn_end, invariants, @end)
    and @has_copies_for(body)
    and supposes_test(@test_is_false, invariants, test, false, @after)
}

pub proof fn loop_rule(
  statement: Statement,
  context: Context,
  inner: Context,
  parts: Loop,
  entry: [Step],
  rest: [Step],
) {
  spec steps = entry + rest

  require parts.stands_for(statement, context, inner, rest)
  require statement.action is :while_loop(_, invariants, _)
    and checks(entry, invariants, parts.before)

  claim is_sound_one(statement, context, parts.before, steps, parts.after)

  prove every trial: Trial {
    if trial.is_at(parts.before) and trial.record(parts.before).shows(steps) {
      trial.record(parts.before).explains(
        run_one(statement, trial.world, trial.machine, trial.fuel),
        context,
        steps,
        parts.after,
      )
    }
  } by {
    record = trial.record(parts.before)
    ending = run_one(statement, trial.world, trial.machine, trial.fuel)
    shows_first(record, entry, rest)
    shows_second(record, trial.naming, parts.before, entry, rest)
    prove record.shows(parts.turn())
    remaining_turns(statement, context, inner, parts, rest, trial)
    explains_both(record, trial.naming, parts.before, entry, rest, parts.after, context, ending)
  }
}

// The induction over turns. Each turn is recorded afresh from the record before the loop, so the
// trial's naming stays the same while its machine goes on.
proof fn remaining_turns(
  statement: Statement,
  context: Context,
  inner: Context,
  parts: Loop,
  rest: [Step],
  trial: Trial,
) {
  spec record = trial.record(parts.before)

  require parts.stands_for(statement, context, inner, rest), record.shows(parts.turn())
  require record.can_jump(parts.head, trial.machine.state)
  require statement.action is :while_loop(_, invariants, _)
    and all_hold(invariants, trial.world, trial.machine)
  decreases max(trial.fuel, 0)

  claim record.explains(
    run_one(statement, trial.world, trial.machine, trial.fuel),
    context,
    rest,
    parts.after,
  )

  if trial.fuel > 0 and statement.action is :while_loop(test, invariants, body) {
    if is_true(test, trial.world, trial.machine) {
      start = Trial {
        ..trial,
        naming: record.jump(parts.head, trial.machine.state),
        fuel: trial.fuel - 1,
      }

      at_head = start.record(parts.head)
      ending = run(body, start.world, start.machine, start.fuel)
      prove start.is_at(parts.head) and at_head.passes(parts.turn_start)
      shows_second(record, start.naming, parts.head, parts.turn_start, parts.body + parts.turn_end)
      shows_first(at_head, parts.body, parts.turn_end)
      run_leaves_alone(body, start.world, start.machine, start.fuel)
      match ending {
        :finished(machine) => {
          prove every naming: Naming {
            if at_head.reaches(naming, parts.end, parts.body, machine.state) {
              all_hold(invariants, trial.world, machine)
            }
          } by {
            end = Trial { ..start, naming, machine }
            prove end.is_at(parts.end) and end.record(parts.end).shows(parts.turn_end)
          }

          remaining_turns(statement, context, inner, parts, rest, Trial {
            ..trial,
            machine,
            fuel: start.fuel,
          })
        }
        :jumped(:continue_loop(1), machine) => remaining_turns(
          statement,
          context,
          inner,
          parts,
          rest,
          Trial { ..trial, machine, fuel: start.fuel },
        )
        :jumped(:break_loop(levels), machine) => {
          explains_early(at_head, parts.end, parts.body, parts.turn_end, parts.after, inner, ending)
          explains_both(
            record,
            start.naming,
            parts.head,
            parts.turn_start,
            parts.body + parts.turn_end,
            parts.after,
            inner,
            ending,
          )
          last_turn(record, context, inner, parts, rest, levels, machine)
        }
        else => {}
      }
    } else {
      end = Trial { ..trial, naming: record.jump(parts.after, trial.machine.state) }
      prove end.is_at(parts.after) and end.record(parts.after).passes(parts.test_is_false)

      // No turn so far has written what the loop keeps.
      prove end.record(parts.after).passes(parts.copies)
      prove record.reaches(end.naming, parts.after, rest, trial.machine.state)
    }
  }
}

// A turn that breaks is the last, so its record carries on into what follows the loop.
proof fn last_turn(
  record: Record,
  context: Context,
  inner: Context,
  parts: Loop,
  rest: [Step],
  levels: Int,
  machine: Machine,
) {
  require inner.loops.size > 0 and inner.is_inside(context, inner.loops[0].invariants, parts.exit)
  require parts.ends_with(rest, true), in_order(parts.after, parts.after)
  require every value in parts.exit { value == parts.after.value(value.variable) }
  require record.explains(:jumped(:break_loop(levels), machine), inner, parts.turn(), parts.after)
  claim if levels == 1 {
    record.explains(:finished(machine), context, rest, parts.after)
  } else {
    record.explains(:jumped(:break_loop(levels - 1), machine), context, rest, parts.after)
  }

  exit = inner.loops[levels - 1].exit
  prove every naming: Naming {
    if record.escapes(naming, parts.after, parts.turn(), levels, exit, machine.state) {
      if levels == 1 {
        record.reaches(naming, parts.after, rest, machine.state)
      } else {
        record.escapes(naming, parts.after, rest, levels - 1, exit, machine.state)
      }
    }
  } by {
    prove every whole: Naming {
      if record.moved(naming, parts.after).allows(whole) {
        has_values(machine.state, parts.exit, Scene { world: record.world, naming: whole })
      }
    }
  }
}
