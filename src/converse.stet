// The lemmas that show that `pull_back` asks no more than the textbook's rules do.
//
// Take any values for which a step misses. At each point of the task, the versions there pick out a
// state from those values. A walk through those states breaks the same condition.

import ../backward { Kind }
import ../logic { Term, Variable }
import ../program { Condition, Statement, Task }
import ./loop_rule { Loop }
import ./meaning { Naming, Scene, State, World, holds }
import ./rules { are_same, is_write }
import ./steps { Label, Step, all_pass, any_missed, missed_join }
import ./textbook {
  Choice, Choices, Verdict, are_met, breaks, can_break, is_broken, is_written, may_change, walk,
  walk_one,
}
import ./versions { Versions, count_in, count_of }

// A walk that's under way, and the values that it's to follow.
pub spec data Probe { world: World, naming: Naming, label: Label, state: State }

spec fn Probe.scene(self) -> Scene { Scene { world: @world, naming: @naming } }

spec fn Probe.is_at(self, versions: Versions) -> Bool { versions.stand_for(@state, @scene(), []) }

spec fn Probe.misses(self, steps: [Step]) -> Bool { any_missed(steps, @label, @scene()) }

// True if the walk broke the condition, or else the steps didn't miss and it got as far as they do.
spec fn Probe.agrees(self, verdict: Verdict, steps: [Step], after: Versions) -> Bool {
  verdict is :broken
    or (not @misses(steps)
      and if all_pass(steps, @scene()) {
        verdict is :passed(state) and after.stand_for(state, @scene(), [])
      } else {
        true
      })
}

spec fn Probe.walk(self, block: [Statement], choices: Choices) -> Verdict {
  walk(block, @label, @world, @state, choices)
}

spec fn Probe.walk_one(self, statement: Statement, choice: Choice) -> Verdict {
  walk_one(statement, @label, @world, @state, choice)
}

spec fn Probe.follows(self, block: [Statement], steps: [Step], after: Versions) -> Bool {
  any choices: Choices { @agrees(@walk(block, choices), steps, after) }
}

spec fn Probe.follows_one(self, statement: Statement, steps: [Step], after: Versions) -> Bool {
  any choice: Choice { @agrees(@walk_one(statement, choice), steps, after) }
}

// True if a walk of the block can follow the steps, whatever the values are.
pub spec fn is_fair(block: [Statement], before: Versions, steps: [Step], after: Versions) -> Bool {
  every probe: Probe {
    if probe.is_at(before) { probe.follows(block, steps, after) }
  }
}

pub spec fn is_fair_one(
  statement: Statement,
  before: Versions,
  steps: [Step],
  after: Versions,
) -> Bool {
  every probe: Probe {
    if probe.is_at(before) { probe.follows_one(statement, steps, after) }
  }
}

// True if the steps show nothing, and pass only where the conditions are met.
pub spec fn gives_all(steps: [Step], conditions: [Condition], versions: Versions) -> Bool {
  (every step in steps { step is :given(_) }) and every probe: Probe {
    if probe.is_at(versions) and all_pass(steps, probe.scene()) {
      are_met(conditions, probe.world, probe.state)
    }
  }
}

// True if the steps pass only where the test has this outcome.
pub spec fn gives_outcome(steps: [Step], test: Term, outcome: Bool, versions: Versions) -> Bool {
  every probe: Probe {
    if probe.is_at(versions) and all_pass(steps, probe.scene()) {
      holds(test, Scene { world: probe.world, state: probe.state }) == outcome
    }
  }
}

// True if the steps miss only where one of the conditions is broken.
pub spec fn asks_only(
  steps: [Step],
  kind: Kind,
  jump: Text?,
  conditions: [Condition],
  versions: Versions,
) -> Bool {
  every probe: Probe {
    if probe.is_at(versions) and probe.misses(steps) {
      is_broken(kind, jump, conditions, probe.label, probe.world, probe.state)
    }
  }
}

pub spec fn is_fair_to(steps: [Step], task: Task) -> Bool {
  every world: World {
    every label: Label {
      every naming: Naming {
        if any_missed(steps, label, Scene { world, naming }) { can_break(task, label, world) }
      }
    }
  }
}

pub proof fn empty_is_fair(versions: Versions) {
  claim is_fair([], versions, [], versions)

  prove every probe: Probe {
    if probe.is_at(versions) { probe.agrees(probe.walk([], :none_left), [], versions) }
  }
}

pub proof fn sequence_is_fair(
  block: [Statement],
  before: Versions,
  first: [Step],
  middle: Versions,
  rest: [Step],
  after: Versions,
) {
  require block.size > 0
  require is_fair_one(block[0], before, first, middle), is_fair(block[1..], middle, rest, after)
  claim is_fair(block, before, first + rest, after)

  prove every probe: Probe {
    if probe.is_at(before) { probe.follows(block, first + rest, after) }
  } by {
    missed_join(first, rest, probe.label, probe.scene())
    prove every choice: Choice {
      if probe.agrees(probe.walk_one(block[0], choice), first, middle) {
        probe.follows(block, first + rest, after)
      }
    } by {
      if probe.walk_one(block[0], choice) is :passed(state) and all_pass(first, probe.scene()) {
        next = Probe { ..probe, state }
        prove every choices: Choices {
          if next.agrees(next.walk(block[1..], choices), rest, after) {
            probe.agrees(probe.walk(block, :next(choice, choices)), first + rest, after)
          }
        }
      } else {
        prove probe.agrees(probe.walk(block, :next(choice, :none_left)), first + rest, after)
      }
    }
  }
}

// For a statement that has no block of its own.
pub proof fn simple_is_fair(
  statement: Statement,
  before: Versions,
  steps: [Step],
  after: Versions,
) {
  require match statement.action {
    :assign(variable, term) => is_write(variable, before, after)
      and steps is [:define(value, named)]
      and value == after.value(variable)
      and before.translates(term, named)
    :choose(variable) => is_write(variable, before, after) and steps.size == 0
    :assume(test) =>
      are_same(before, after) and steps is [:given(named)] and before.translates(test, named)
    :assert(test) => are_same(before, after)
      and steps is [:show(label, goal), :given(named)]
      and label == Label { kind: :assertion, source: statement.source }
      and goal == named
      and before.translates(test, named)
    :branch(_, _, _) | :while_loop(_, _, _) | :jump(_) => false
  }

  claim is_fair_one(statement, before, steps, after)

  prove every probe: Probe {
    if probe.is_at(before) { probe.follows_one(statement, steps, after) }
  } by {
    choice = Choice { picked: state_at(after, probe.scene()), inner: :none_left }
    prove probe.agrees(probe.walk_one(statement, choice), steps, after)
  }
}

pub proof fn copy_is_fair(
  arm: [Statement],
  before: Versions,
  step: Step,
  middle: Versions,
  steps: [Step],
  after: Versions,
) {
  require step is :define(value, term)
    and term.shape is :value(copied)
    and is_write(value.variable, before, middle)
    and value == middle.value(value.variable)
    and copied == before.value(value.variable)
  require is_fair(arm, middle, steps, after)
  claim is_fair(arm, before, [step] + steps, after)

  prove every probe: Probe {
    if probe.is_at(before) { probe.follows(arm, [step] + steps, after) }
  } by {
    if not all_pass([step], probe.scene()) {
      prove probe.agrees(probe.walk(arm, :none_left), [step] + steps, after)
    }
  }
}

// Only the versions matter, and not how they're stored.
pub proof fn same_is_fair(
  block: [Statement],
  before: Versions,
  steps: [Step],
  after: Versions,
  start: Versions,
  end: Versions,
) {
  require is_fair(block, before, steps, after), are_same(before, start), are_same(after, end)
  claim is_fair(block, start, steps, end)
}

pub proof fn branch_is_fair(statement: Statement, before: Versions, step: Step, after: Versions) {
  require statement.action is :branch(test, then, otherwise)
    and step is :branch(named, then_steps, otherwise_steps)
    and before.translates(test, named)
    and is_fair(then, before, then_steps, after)
    and is_fair(otherwise, before, otherwise_steps, after)
  claim is_fair_one(statement, before, [step], after)

  prove every probe: Probe {
    if probe.is_at(before) { probe.follows_one(statement, [step], after) }
  } by {
    if statement.action is :branch(test, then, otherwise)
        and step is :branch(named, then_steps, otherwise_steps) {
      is_then = holds(named, probe.scene())
      arm = if is_then { then } else { otherwise }
      steps = if is_then { then_steps } else { otherwise_steps }
      prove every inner: Choices {
        if probe.agrees(probe.walk(arm, inner), steps, after) {
          probe.agrees(probe.walk_one(statement, Choice { picked: :blank, inner }), [step], after)
        }
      }
    }
  }
}

pub proof fn loop_is_fair(statement: Statement, parts: Loop, entry: [Step], aside: Step) {
  spec steps = entry + [aside] + parts.by_test

  require aside is :aside(turn) and turn == parts.turn()
  require statement.action is :while_loop(test, invariants, body)
    and (every variable: Variable {
      count_in(body, variable) > 0
        or parts.before.get(variable) == parts.head.get(variable) == parts.after.get(variable)
    })
    and asks_only(entry, :invariant_on_entry, none, invariants, parts.before)
    and gives_all(parts.turn_start, invariants, parts.head)
    and gives_outcome(parts.turn_start, test, true, parts.head)
    and is_fair(body, parts.head, parts.body, parts.after)
    and asks_only(parts.turn_end, :invariant_preserved, none, invariants, parts.after)
    and gives_all(parts.by_test, invariants, parts.after)
    and gives_outcome(parts.by_test, test, false, parts.after)

  claim is_fair_one(statement, parts.before, steps, parts.after)

  prove every probe: Probe {
    if probe.is_at(parts.before) { probe.follows_one(statement, steps, parts.after) }
  } by {
    scene = probe.scene()
    missed_join(entry, [aside], probe.label, scene)
    if statement.action is :while_loop(_, _, body) {
      prove every variable: Variable {
        count_in(body, variable) == 0 or is_written(body, variable)
      } by {
        counted_is_written(body, variable)
      }

      if probe.misses(parts.turn()) {
        // The walk jumps to the start of the turn that missed.
        head = Probe { ..probe, state: state_at(parts.head, scene) }
        missed_join(parts.turn_start, parts.body + parts.turn_end, probe.label, scene)
        missed_join(parts.body, parts.turn_end, probe.label, scene)
        prove head.is_at(parts.head) and may_change(body, probe.state, head.state)
        prove head.follows(body, parts.body, parts.after)
        prove every inner: Choices {
          if head.agrees(head.walk(body, inner), parts.body, parts.after) {
            probe.agrees(
              probe.walk_one(statement, Choice { picked: head.state, inner }),
              steps,
              parts.after,
            )
          }
        } by {
          if head.walk(body, inner) is :passed(state) {
            prove Probe { ..probe, state }.is_at(parts.after)
          }
        }
      } else {
        end = Probe { ..probe, state: state_at(parts.after, scene) }
        choice = Choice { picked: end.state, inner: :none_left }
        prove end.is_at(parts.after) and may_change(body, probe.state, end.state)
        prove probe.agrees(probe.walk_one(statement, choice), steps, parts.after)
      }
    }
  }
}

pub proof fn task_is_fair(
  task: Task,
  assumptions: [Step],
  start: Versions,
  body: [Step],
  end: Versions,
  goals: [Step],
) {
  spec steps = assumptions + (body + goals)

  require every variable: Variable { start.get(variable) == 0 }
  require gives_all(assumptions, task.assumptions, start),
    is_fair(task.body, start, body, end),
    asks_only(goals, :goal, none, task.goals, end)

  claim is_fair_to(steps, task)

  prove every world: World {
    every label: Label {
      every naming: Naming {
        if any_missed(steps, label, Scene { world, naming }) { can_break(task, label, world) }
      }
    }
  } by {
    probe = Probe { world, naming, label, state: world.start }
    missed_join(assumptions, body + goals, label, probe.scene())
    missed_join(body, goals, label, probe.scene())
    prove every choices: Choices {
      if probe.misses(steps) and probe.agrees(probe.walk(task.body, choices), body, end) {
        breaks(task, label, world, choices)
      }
    } by {
      if probe.walk(task.body, choices) is :passed(state) {
        prove Probe { ..probe, state }.is_at(end)
      }
    }
  }
}

proof fn counted_is_written(block: [Statement], variable: Variable) {
  claim count_in(block, variable) == 0 or is_written(block, variable)

  prove every statement in block {
    count_of(statement, variable) == 0 or is_written([statement], variable)
  } by {
    match statement.action {
      :assign(_, _) | :choose(_) | :assume(_) | :assert(_) | :jump(_) => {}
      :branch(_, then, otherwise) => {
        counted_is_written(then, variable)
        counted_is_written(otherwise, variable)
      }
      :while_loop(_, _, body) => counted_is_written(body, variable)
    }
  }
}

// The state in which each variable has its value at these versions.
spec fn state_at(versions: Versions, scene: Scene) -> State {
  opaque

  claim versions.stand_for(result, scene, [])

  var state = scene.world.start
  entries = versions.numbers.entry_list()
  for at, entry in entries {
    invariant every variable: Variable {
      is_done = any done in entries[..at] { done.key == variable }
      state.get(variable)
        == scene.version(variable, if is_done { versions.get(variable) } else { 0 })
    }

    state = :set(state, entry.key, scene.version(entry.key, entry.value))
  }

  state
}
