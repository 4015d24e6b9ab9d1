// The lemmas that show that without loops, the textbook's walk is a real run. This also checks
// textbook.stet against runs.stet, since a walk that violated conditions too easily would fail it.

import ../../program { Statement, Task }
import ../steps { Label }
import ../definitions/contents { has_loop }
import ../definitions/meaning { Datum, Scene, State, World, holds }
import ../definitions/runs { Ending, Machine, Supplies, can_go_wrong, goes_wrong, run, run_one }
import ../definitions/sizes { block_size, statement_size }
import ../definitions/textbook { Choice, Choices, Verdict, can_violate, violates, walk, walk_one }

pub proof fn violations_are_real(task: Task) {
  require not has_loop(task.body)
  claim every world: World {
    every label: Label {
      if can_violate(task, label, world) { can_go_wrong(task, world) }
    }
  }

  prove every world: World {
    every label: Label {
      every choices: Choices {
        if violates(task, label, world, choices) { can_go_wrong(task, world) }
      }
    }
  } by {
    replay = Replay { label, world, state: world.start, later: [] }
    fuel = 2 * block_size(task.body) + 1
    supplies = Supplies { inputs: replay.inputs(task.body, choices), fuel }
    block_replays(replay, task.body, choices, fuel)
    prove if violates(task, label, world, choices) { goes_wrong(task, world, supplies) }
  }
}

// Where a walk starts, and the inputs that should be left when it ends.
spec data Replay { label: Label, world: World, state: State, later: List<Datum> }

// The inputs that make a run choose what the walk does.
spec fn Replay.inputs(self, block: [Statement], choices: Choices) -> [Datum] {
  if block.size == 0 { return @later }
  :next(choice, rest) = choices else return @later
  verdict = walk_one(block[0], @label, @world, @state, choice)
  later = if verdict is :passed(state) {
    Replay { ..self, state }.inputs(block[1..], rest)
  } else {
    []
  }

  Replay { ..self, later }.inputs_of(block[0], choice)
}

spec fn Replay.inputs_of(self, statement: Statement, choice: Choice) -> [Datum] {
  match statement.action {
    :choose(variable) => [choice.picked.get(variable)] + @later
    :branch(test, then, otherwise) => if holds(test, Scene { world: @world, state: @state }) {
      @inputs(then, choice.inner)
    } else {
      @inputs(otherwise, choice.inner)
    }
    :assign(_, _) | :assume(_) | :assert(_) | :while_loop(_, _, _) | :jump(_) => @later
  }
}

spec fn Replay.ends_alike(self, verdict: Verdict, ending: Ending) -> Bool {
  match verdict {
    :passed(state) => ending == :finished(Machine { state, inputs: @later })
    :jumped(jump, _, state) =>
      ending is :jumped(taken, machine) and taken == jump and machine.state == state
    :violated => ending is :violated_assertion
    :abandoned => true
  }
}

proof fn block_replays(replay: Replay, block: [Statement], choices: Choices, fuel: Int) {
  spec machine = Machine { state: replay.state, inputs: replay.inputs(block, choices) }

  require not has_loop(block), fuel > 2 * block_size(block)
  decreases fuel

  claim replay.ends_alike(
    walk(block, replay.label, replay.world, replay.state, choices),
    run(block, replay.world, machine, fuel),
  )

  if block.size > 0 and choices is :next(choice, rest) {
    if walk_one(block[0], replay.label, replay.world, replay.state, choice) is :passed(state) {
      next = Replay { ..replay, state }
      first = Replay { ..replay, later: next.inputs(block[1..], rest) }
      statement_replays(first, block[0], choice, fuel - 1)
      block_replays(next, block[1..], rest, fuel - 1)
    } else {
      statement_replays(Replay { ..replay, later: [] }, block[0], choice, fuel - 1)
    }
  }
}

proof fn statement_replays(replay: Replay, statement: Statement, choice: Choice, fuel: Int) {
  spec machine = Machine { state: replay.state, inputs: replay.inputs_of(statement, choice) }

  require not has_loop([statement]), fuel >= 2 * statement_size(statement)
  decreases fuel

  claim replay.ends_alike(
    walk_one(statement, replay.label, replay.world, replay.state, choice),
    run_one(statement, replay.world, machine, fuel),
  )

  if statement.action is :branch(_, then, otherwise) {
    block_replays(replay, then, choice.inner, fuel - 1)
    block_replays(replay, otherwise, choice.inner, fuel - 1)
  }
}
