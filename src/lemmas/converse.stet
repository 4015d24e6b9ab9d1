// The lemmas that show that `pull_back` asks no more than the textbook's rules do.
//
// Take any values for which a step misses. At each point of the task, the versions there pick out a
// state from those values. A walk through those states violates the same condition.

import ../../backward { Kind }
import ../../logic { Term, Variable }
import ../../program { Condition, Statement, Task }
import ../steps { Label, Step }
import ../definitions/contents { has_break }
import ../definitions/meaning { Naming, Scene, State, World, holds }
import ../definitions/misses { all_pass, any_leaves, any_missed }
import ../definitions/paths { is_written }
import ../definitions/textbook {
  Choice, Choices, Verdict, are_met, can_violate, is_violated, may_change, violates, walk, walk_one,
}
import ../passes/context { Context, has_values }
import ../passes/versions { Versions }
import ../passes/writes { count_in }
import ./loop_rule { Loop }
import ./rules { are_same, is_break, is_write }
import ./showing { missed_join }
import ./untouched { walk_leaves_alone }
import ./written { counted_is_written }

// What some steps can do for given values. A loop may both pass and leave, since its values don't
// say which, so a walk follows one at a time.
pub spec type Aim = miss | pass | leave(Int)

// A walk that's under way, and the values that it's to follow.
pub spec data Probe { world: World, naming: Naming, label: Label, aim: Aim, state: State }

spec fn Probe.scene(self) -> Scene { Scene { world: @world, naming: @naming } }

spec fn Probe.is_at(self, versions: Versions) -> Bool { versions.stand_for(@state, @scene(), []) }

spec fn Probe.misses(self, steps: [Step]) -> Bool { any_missed(steps, @label, @scene()) }

// True if the steps do what the walk aims to.
spec fn Probe.finds(self, steps: [Step], context: Context) -> Bool {
  match @aim {
    :miss => @misses(steps)
    :pass => all_pass(steps, @scene())
    :leave(levels) => context.has_loop(levels)
      and any_leaves(steps, levels, context.loops[levels - 1].exit, @scene())
  }
}

// True if the walk has violated the condition, or will where its jump lands.
spec fn Probe.has_violated(self, verdict: Verdict, context: Context) -> Bool {
  match verdict {
    :violated => true
    :jumped(:continue_loop(levels), source, state) => context.has_loop(levels)
      and is_violated(
        :invariant_on_continuing,
        source,
        context.loops[levels - 1].invariants,
        @label,
        @world,
        state,
      )
    :jumped(:finish_run, source, state) =>
      is_violated(:goal_on_finishing, source, context.task.goals, @label, @world, state)
    :jumped(:fail_run, source, state) =>
      is_violated(:failure_goal, source, context.task.failure_goals, @label, @world, state)
    else => false
  }
}

// True if the walk violated the condition, or else got where it aimed to with the same values.
spec fn Probe.agrees(self, verdict: Verdict, context: Context, after: Versions) -> Bool {
  @has_violated(verdict, context) or match (@aim, verdict) {
    (:pass, :passed(state)) => after.stand_for(state, @scene(), [])
    (:leave(levels), :jumped(:break_loop(taken), _, state)) => taken == levels
      and context.has_loop(levels)
      and has_values(state, context.loops[levels - 1].exit, @scene())
    else => false
  }
}

spec fn Probe.walk(self, block: [Statement], choices: Choices) -> Verdict {
  walk(block, @label, @world, @state, choices)
}

spec fn Probe.walk_one(self, statement: Statement, choice: Choice) -> Verdict {
  walk_one(statement, @label, @world, @state, choice)
}

spec fn Probe.follows(self, block: [Statement], context: Context, after: Versions) -> Bool {
  any choices: Choices { @agrees(@walk(block, choices), context, after) }
}

spec fn Probe.follows_one(self, statement: Statement, context: Context, after: Versions) -> Bool {
  any choice: Choice { @agrees(@walk_one(statement, choice), context, after) }
}

// True if a walk of the block can follow the steps, whatever the values are.
pub spec fn is_fair(
  block: [Statement],
  context: Context,
  before: Versions,
  steps: [Step],
  after: Versions,
) -> Bool {
  every probe: Probe {
    if probe.is_at(before) and probe.finds(steps, context) { probe.follows(block, context, after) }
  }
}

pub spec fn is_fair_one(
  statement: Statement,
  context: Context,
  before: Versions,
  steps: [Step],
  after: Versions,
) -> Bool {
  every probe: Probe {
    if probe.is_at(before) and probe.finds(steps, context) {
      probe.follows_one(statement, context, after)
    }
  }
}

// True if the steps show nothing, and pass only where the conditions are met.
pub spec fn gives_all(steps: [Step], conditions: [Condition], versions: Versions) -> Bool {
  (every step in steps { step is :given(_) }) and every probe: Probe {
    if probe.is_at(versions) and all_pass(steps, probe.scene()) {
      are_met(conditions, probe.world, probe.state)
    }
  }
}

// True if the steps pass only where the test has this outcome.
pub spec fn gives_outcome(steps: [Step], test: Term, outcome: Bool, versions: Versions) -> Bool {
  every probe: Probe {
    if probe.is_at(versions) and all_pass(steps, probe.scene()) {
      holds(test, Scene { world: probe.world, state: probe.state }) == outcome
    }
  }
}

// True if the steps only show, and miss only where one of the conditions is violated.
pub spec fn asks_only(
  steps: [Step],
  kind: Kind,
  jump: Text?,
  conditions: [Condition],
  versions: Versions,
) -> Bool {
  (every step in steps { step is :show(_, _) }) and every probe: Probe {
    if probe.is_at(versions) and probe.misses(steps) {
      is_violated(kind, jump, conditions, probe.label, probe.world, probe.state)
    }
  }
}

pub spec fn is_fair_to(steps: [Step], task: Task) -> Bool {
  every world: World {
    every label: Label {
      every naming: Naming {
        if any_missed(steps, label, Scene { world, naming }) { can_violate(task, label, world) }
      }
    }
  }
}

pub proof fn empty_is_fair(context: Context, versions: Versions) {
  claim is_fair([], context, versions, [], versions)

  prove every probe: Probe {
    if probe.is_at(versions) and probe.finds([], context) {
      probe.agrees(probe.walk([], :none_left), context, versions)
    }
  }
}

proof fn finds_join(probe: Probe, context: Context, first: [Step], second: [Step]) {
  claim probe.finds(first + second, context)
    == ((probe.aim is not :pass and probe.finds(first, context))
      or (all_pass(first, probe.scene()) and probe.finds(second, context)))
}

pub proof fn sequence_is_fair(
  block: [Statement],
  context: Context,
  before: Versions,
  first: [Step],
  middle: Versions,
  rest: [Step],
  after: Versions,
) {
  require block.size > 0
  require is_fair_one(block[0], context, before, first, middle),
    is_fair(block[1..], context, middle, rest, after)
  claim is_fair(block, context, before, first + rest, after)

  prove every probe: Probe {
    if probe.is_at(before) and probe.finds(first + rest, context) {
      probe.follows(block, context, after)
    }
  } by {
    finds_join(probe, context, first, rest)

    // The walk has to pass the first statement, unless that's where its aim is.
    opening = Probe { ..probe, aim: if probe.finds(first, context) { probe.aim } else { :pass } }
    prove opening.follows_one(block[0], context, middle)
    prove every choice: Choice {
      if opening.agrees(opening.walk_one(block[0], choice), context, middle) {
        probe.follows(block, context, after)
      }
    } by {
      if probe.walk_one(block[0], choice) is :passed(state) {
        next = Probe { ..probe, state }
        prove every choices: Choices {
          if next.agrees(next.walk(block[1..], choices), context, after) {
            probe.agrees(probe.walk(block, :next(choice, choices)), context, after)
          }
        }
      } else {
        prove probe.agrees(probe.walk(block, :next(choice, :none_left)), context, after)
      }
    }
  }
}

// For a statement that has no block of its own.
pub proof fn simple_is_fair(
  statement: Statement,
  context: Context,
  before: Versions,
  steps: [Step],
  after: Versions,
) {
  require match statement.action {
    :assign(variable, term) => is_write(variable, before, after)
      and steps is [:define(value, named)]
      and value == after.value(variable)
      and before.translates(term, named)
    :choose(variable) => is_write(variable, before, after) and steps.size == 0
    :assume(test) =>
      are_same(before, after) and steps is [:given(named)] and before.translates(test, named)
    :assert(test) => are_same(before, after)
      and steps is [:show(label, goal), :given(named)]
      and label == Label { kind: :assertion, source: statement.source }
      and goal == named
      and before.translates(test, named)
    :branch(_, _, _) | :while_loop(_, _, _) | :jump(_) => false
  }

  claim is_fair_one(statement, context, before, steps, after)

  prove every probe: Probe {
    if probe.is_at(before) and probe.finds(steps, context) {
      probe.follows_one(statement, context, after)
    }
  } by {
    choice = Choice { picked: state_at(after, probe.scene()), inner: :none_left }
    prove probe.agrees(probe.walk_one(statement, choice), context, after)
  }
}

pub proof fn copy_is_fair(
  arm: [Statement],
  context: Context,
  before: Versions,
  step: Step,
  middle: Versions,
  steps: [Step],
  after: Versions,
) {
  require step is :define(value, term)
    and term.shape is :value(copied)
    and is_write(value.variable, before, middle)
    and value == middle.value(value.variable)
    and copied == before.value(value.variable)
  require is_fair(arm, context, middle, steps, after)
  claim is_fair(arm, context, before, [step] + steps, after)

  prove every probe: Probe {
    if probe.is_at(before) and probe.finds([step] + steps, context) {
      probe.follows(arm, context, after)
    }
  } by {
    finds_join(probe, context, [step], steps)
  }
}

// Only the versions matter, and not how they're stored.
pub proof fn same_is_fair(
  block: [Statement],
  context: Context,
  before: Versions,
  steps: [Step],
  after: Versions,
  start: Versions,
  end: Versions,
) {
  require is_fair(block, context, before, steps, after),
    are_same(before, start),
    are_same(after, end)
  claim is_fair(block, context, start, steps, end)
}

pub proof fn branch_is_fair(
  statement: Statement,
  context: Context,
  before: Versions,
  step: Step,
  after: Versions,
) {
  require statement.action is :branch(test, then, otherwise)
    and step is :branch(named, then_steps, otherwise_steps)
    and before.translates(test, named)
    and is_fair(then, context, before, then_steps, after)
    and is_fair(otherwise, context, before, otherwise_steps, after)
  claim is_fair_one(statement, context, before, [step], after)

  prove every probe: Probe {
    if probe.is_at(before) and probe.finds([step], context) {
      probe.follows_one(statement, context, after)
    }
  } by {
    if statement.action is :branch(test, then, otherwise) and step is :branch(named, _, _) {
      arm = if holds(named, probe.scene()) { then } else { otherwise }
      prove every inner: Choices {
        if probe.agrees(probe.walk(arm, inner), context, after) {
          probe.agrees(probe.walk_one(statement, Choice { picked: :blank, inner }), context, after)
        }
      }
    }
  }
}

pub proof fn jump_is_fair(
  statement: Statement,
  context: Context,
  versions: Versions,
  due: [Step],
  last: Step,
) {
  spec source = statement.source

  require last is :given(fact) and fact.shape is :truth(false)
  require match statement.action {
    :jump(:continue_loop(levels)) => context.has_loop(levels)
      and asks_only(
        due,
        :invariant_on_continuing,
        source,
        context.loops[levels - 1].invariants,
        versions,
      )
    :jump(:finish_run) => asks_only(due, :goal_on_finishing, source, context.task.goals, versions)
    :jump(:fail_run) => asks_only(due, :failure_goal, source, context.task.failure_goals, versions)
    else => false
  }

  claim is_fair_one(statement, context, versions, due + [last], versions)

  prove every probe: Probe {
    if probe.is_at(versions) and probe.finds(due + [last], context) {
      probe.follows_one(statement, context, versions)
    }
  } by {
    prove probe.agrees(
      probe.walk_one(statement, Choice { picked: :blank, inner: :none_left }),
      context,
      versions,
    )
  }
}

pub proof fn break_is_fair(statement: Statement, context: Context, versions: Versions, step: Step) {
  require is_break(step, statement, context, versions)
  claim is_fair_one(statement, context, versions, [step], versions)

  prove every probe: Probe {
    if probe.is_at(versions) and probe.finds([step], context) {
      probe.follows_one(statement, context, versions)
    }
  } by {
    prove probe.agrees(
      probe.walk_one(statement, Choice { picked: :blank, inner: :none_left }),
      context,
      versions,
    )
  }
}

// True if each of the loop's parts asks and gives no more than it should.
pub spec fn is_fair_loop(
  statement: Statement,
  context: Context,
  inner: Context,
  parts: Loop,
) -> Bool {
  statement.action is :while_loop(test, invariants, body)
    and inner.is_inside(context, invariants, parts.exit)
    and parts.is_numbered_for(body)
    and gives_all(parts.turn_start, invariants, parts.head)
    and gives_outcome(parts.turn_start, test, true, parts.head)
    and is_fair(body, inner, parts.head, parts.body, parts.end)
    and asks_only(parts.turn_end, :invariant_preserved, none, invariants, parts.end)
    and parts.has_copies_for(body)
    and gives_all(parts.test_is_false, invariants, parts.after)
    and gives_outcome(parts.test_is_false, test, false, parts.after)
}

// True if the exit has a value for each variable that the body writes.
pub spec fn covers(parts: Loop, body: [Statement]) -> Bool {
  every variable: Variable {
    count_in(body, variable) == 0 or parts.exit.has(parts.after.value(variable))
  }
}

pub proof fn loop_is_fair(
  statement: Statement,
  context: Context,
  inner: Context,
  parts: Loop,
  entry: [Step],
  rest: [Step],
) {
  require is_fair_loop(statement, context, inner, parts)
  require statement.action is :while_loop(_, invariants, body)
    and asks_only(entry, :invariant_on_entry, none, invariants, parts.before)
    and parts.ends_with(rest, has_break(body))
    and (covers(parts, body) or not has_break(body))

  claim is_fair_one(statement, context, parts.before, entry + rest, parts.after)

  prove every probe: Probe {
    if probe.is_at(parts.before) and probe.finds(entry + rest, context) {
      probe.follows_one(statement, context, parts.after)
    }
  } by {
    scene = probe.scene()
    finds_join(probe, context, entry, rest)
    if statement.action is :while_loop(_, _, body) {
      prove every variable: Variable {
        (count_in(body, variable) > 0) == is_written(body, variable)
      } by {
        counted_is_written(body, variable)
      }

      end = Probe { ..probe, state: state_at(parts.after, scene) }
      choice = Choice { picked: end.state, inner: :none_left }
      if probe.misses(entry) {
        prove probe.walk_one(statement, choice) is :violated
      } else if probe.aim is :pass and all_pass(parts.by_test(), scene) {
        finds_join(probe, context, parts.copies, parts.test_is_false)
        prove end.is_at(parts.after) and may_change(body, probe.state, end.state)
        prove probe.agrees(probe.walk_one(statement, choice), context, parts.after)
      } else {
        turn_is_fair(probe, statement, context, inner, parts)
      }
    }
  }
}

// What a walk has to do in a turn, to do what it aims to in the loop other than end by its test.
spec fn Probe.in_turn(self) -> Probe {
  aim: Aim = match @aim {
    :miss => :miss
    :pass => :leave(1)
    :leave(levels) => :leave(levels + 1)
  }

  Probe { ..self, aim }
}

// The walk jumps to the start of the turn, and follows it from there.
proof fn turn_is_fair(
  probe: Probe,
  statement: Statement,
  context: Context,
  inner: Context,
  parts: Loop,
) {
  require is_fair_loop(statement, context, inner, parts), probe.is_at(parts.before)
  require probe.in_turn().finds(parts.turn(), inner)
  require probe.aim is :miss | :pass or (probe.aim is :leave(levels) and context.has_loop(levels))
  require statement.action is :while_loop(_, _, body)
    and (probe.aim is :miss or covers(parts, body))
    and every variable: Variable { (count_in(body, variable) > 0) == is_written(body, variable) }
  claim probe.follows_one(statement, context, parts.after)

  if statement.action is :while_loop(_, _, body) {
    start = Probe { ..probe.in_turn(), state: state_at(parts.head, probe.scene()) }
    finds_join(start, inner, parts.turn_start, parts.body + parts.turn_end)
    finds_join(start, inner, parts.body, parts.turn_end)

    // If it isn't the body that misses, then it's an invariant after the body.
    head = Probe { ..start, aim: if start.finds(parts.body, inner) { start.aim } else { :pass } }
    prove head.is_at(parts.head) and may_change(body, probe.state, head.state)
    prove all_pass(parts.turn_start, probe.scene())
    prove head.follows(body, inner, parts.end)
    prove every choices: Choices {
      if head.agrees(head.walk(body, choices), inner, parts.end) {
        probe.agrees(
          probe.walk_one(statement, Choice { picked: head.state, inner: choices }),
          context,
          parts.after,
        )
      }
    } by {
      walk_leaves_alone(body, head.label, head.world, head.state, choices)
      match head.walk(body, choices) {
        :passed(state) => {
          prove Probe { ..probe, state }.is_at(parts.end) and probe.misses(parts.turn_end)
        }
        :jumped(:break_loop(1), _, state) => {
          prove probe.aim is :pass and parts.after.stand_for(state, probe.scene(), [])
        }
        else => {}
      }
    }
  }
}

pub proof fn task_is_fair(
  task: Task,
  context: Context,
  assumptions: [Step],
  start: Versions,
  body: [Step],
  end: Versions,
  goals: [Step],
) {
  spec steps = assumptions + (body + goals)

  require identical(context.task, task) and context.loops.is_empty()
  require every variable: Variable { start.get(variable) == 0 }
  require gives_all(assumptions, task.assumptions, start),
    is_fair(task.body, context, start, body, end),
    asks_only(goals, :goal, none, task.goals, end)

  claim is_fair_to(steps, task)

  prove every world: World {
    every label: Label {
      every naming: Naming {
        if any_missed(steps, label, Scene { world, naming }) { can_violate(task, label, world) }
      }
    }
  } by {
    aim: Aim = if any_missed(body, label, Scene { world, naming }) { :miss } else { :pass }
    probe = Probe { world, naming, label, aim, state: world.start }
    missed_join(assumptions, body + goals, label, probe.scene())
    missed_join(body, goals, label, probe.scene())
    prove every choices: Choices {
      if probe.agrees(probe.walk(task.body, choices), context, end) {
        violates(task, label, world, choices)
      }
    } by {
      if probe.walk(task.body, choices) is :passed(state) {
        prove Probe { ..probe, state }.is_at(end)
      }
    }
  }
}

// The state in which each variable has its value at these versions.
spec fn state_at(versions: Versions, scene: Scene) -> State {
  opaque

  claim versions.stand_for(result, scene, [])

  var state = scene.world.start
  entries = versions.numbers.entry_list()
  for at, entry in entries {
    invariant every variable: Variable {
      is_done = any done in entries[..at] { done.key == variable }
      state.get(variable)
        == scene.version(variable, if is_done { versions.get(variable) } else { 0 })
    }

    state = :set(state, entry.key, scene.version(entry.key, entry.value))
  }

  state
}
