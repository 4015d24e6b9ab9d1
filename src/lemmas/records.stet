// The idea behind the proof that `pull_back` is sound.
//
// As a run goes on, write down each value under its version. Later entries never disturb earlier
// ones, since versions only grow. So the steps that the run has been through pass however the
// record is completed, and what they have to show is then true of the run itself.

import ../../logic { Value, Variable }
import ../steps { Step }
import ../definitions/meaning { Naming, Scene, State, World }
import ../definitions/misses { all_pass, any_leaves }
import ../definitions/runs { Ending, all_hold }
import ../passes/context { Context, has_values }
import ../passes/versions { Versions }
import ./showing { all_shown }

// The values of a run, which are filled in up to these versions.
pub spec data Record { world: World, naming: Naming, versions: Versions }

pub spec fn Record.scene(self) -> Scene { Scene { world: @world, naming: @naming } }

pub spec fn Record.ends_in(self, state: State) -> Bool { @versions.stand_for(state, @scene(), []) }

// True if `naming` is one way to complete this record.
pub spec fn Record.allows(self, naming: Naming) -> Bool {
  every variable: Variable {
    every version in 0..@versions.get(variable) + 1 {
      naming.get(variable, version) == @naming.get(variable, version)
    }
  }
}

pub spec fn Record.passes(self, steps: [Step]) -> Bool {
  every naming: Naming {
    if @allows(naming) { all_pass(steps, Scene { world: @world, naming }) }
  }
}

pub spec fn Record.shows(self, steps: [Step]) -> Bool {
  every naming: Naming {
    if @allows(naming) { all_shown(steps, Scene { world: @world, naming }) }
  }
}

pub spec fn Record.moved(self, naming: Naming, versions: Versions) -> Record {
  Record { world: @world, naming, versions }
}

// True if the ending violated no assertion, and met what's due if it's a jump. If the run goes on,
// past the steps or by a break, the record has to be able to follow it through them.
pub spec fn Record.explains(
  self,
  ending: Ending,
  context: Context,
  steps: [Step],
  after: Versions,
) -> Bool {
  match ending {
    :abandoned => true
    :violated_assertion => false
    :finished(machine) => any naming: Naming { @reaches(naming, after, steps, machine.state) }
    :jumped(:break_loop(levels), machine) => context.has_loop(levels) and any naming: Naming {
      @escapes(naming, after, steps, levels, context.loops[levels - 1].exit, machine.state)
    }
    :jumped(:continue_loop(levels), machine) =>
      context.has_loop(levels) and all_hold(context.loops[levels - 1].invariants, @world, machine)
    :jumped(:finish_run, machine) => all_hold(context.task.goals, @world, machine)
    :jumped(:fail_run, machine) => all_hold(context.task.failure_goals, @world, machine)
  }
}

// After a break, the state is written down again at the end of each block that it goes out of.
pub spec fn Record.escapes(
  self,
  naming: Naming,
  after: Versions,
  steps: [Step],
  levels: Int,
  exit: [Value],
  state: State,
) -> Bool {
  @allows(naming)
    and @moved(naming, after).ends_in(state)
    and @moved(naming, after).leaves(steps, levels, exit, state)
}

// True if the steps leave by a break, however the record is completed with this state at the exit.
pub spec fn Record.leaves(self, steps: [Step], levels: Int, exit: [Value], state: State) -> Bool {
  every naming: Naming {
    scene = Scene { world: @world, naming }
    if @allows(naming) and has_values(state, exit, scene) { any_leaves(steps, levels, exit, scene) }
  }
}

pub spec fn Record.reaches(
  self,
  naming: Naming,
  after: Versions,
  steps: [Step],
  state: State,
) -> Bool {
  @allows(naming) and @moved(naming, after).ends_in(state) and @moved(naming, after).passes(steps)
}

pub spec fn in_order(before: Versions, after: Versions) -> Bool {
  every variable: Variable { 0 <= before.get(variable) <= after.get(variable) }
}

pub proof fn shows_first(record: Record, first: [Step], second: [Step]) {
  require record.shows(first + second)
  claim record.shows(first)
}

// Once a record has been carried through the first steps, the second ones are shown from there.
pub proof fn shows_second(
  record: Record,
  naming: Naming,
  middle: Versions,
  first: [Step],
  second: [Step],
) {
  require in_order(record.versions, middle), record.allows(naming)
  require record.moved(naming, middle).passes(first), record.shows(first + second)
  claim record.moved(naming, middle).shows(second)
}

// What the second steps explain from there, both explain from the start.
pub proof fn explains_both(
  record: Record,
  naming: Naming,
  middle: Versions,
  first: [Step],
  second: [Step],
  after: Versions,
  context: Context,
  ending: Ending,
) {
  spec next = record.moved(naming, middle)

  require in_order(record.versions, middle), in_order(middle, after), record.allows(naming)
  require next.passes(first), next.explains(ending, context, second, after)

  claim record.explains(ending, context, first + second, after)

  if ending is :finished(machine) {
    prove every last: Naming {
      if next.reaches(last, after, second, machine.state) {
        record.reaches(last, after, first + second, machine.state)
      }
    }
  }

  if ending is :jumped(:break_loop(levels), machine) {
    exit = context.loops[levels - 1].exit
    prove every last: Naming {
      if next.escapes(last, after, second, levels, exit, machine.state) {
        record.escapes(last, after, first + second, levels, exit, machine.state)
      }
    } by {
      prove every whole: Naming {
        scene = Scene { world: record.world, naming: whole }
        if record.moved(last, after).allows(whole) and has_values(machine.state, exit, scene) {
          any_leaves(first + second, levels, exit, scene)
        }
      }
    }
  }
}

// A run that stops in the first steps is explained whatever follows them.
pub proof fn explains_early(
  record: Record,
  middle: Versions,
  first: [Step],
  second: [Step],
  after: Versions,
  context: Context,
  ending: Ending,
) {
  require in_order(record.versions, middle), in_order(middle, after)
  require ending is not :finished(_), record.explains(ending, context, first, middle)
  claim record.explains(ending, context, first + second, after)

  if ending is :jumped(:break_loop(levels), machine) {
    exit = context.loops[levels - 1].exit
    prove every naming: Naming {
      if record.escapes(naming, middle, first, levels, exit, machine.state) {
        record.explains(ending, context, first + second, after)
      }
    } by {
      last = record.moved(naming, middle).jump(after, machine.state)

      prove record.escapes(last, after, first + second, levels, exit, machine.state)
    }
  }
}

// True if only the variables whose versions go up by `after` differ in this state.
pub spec fn Record.can_jump(self, after: Versions, state: State) -> Bool {
  every variable: Variable {
    if @versions.get(variable) == after.get(variable) {
      state.get(variable).as_sort(variable.sort)
        == @scene().version(variable, after.get(variable)).as_sort(variable.sort)
    }
  }
}

// Writes down a new state, under later versions.
pub spec fn Record.jump(self, after: Versions, state: State) -> Naming {
  opaque

  require in_order(@versions, after), @can_jump(after, state)
  claim @allows(result) and @moved(result, after).ends_in(state)

  var naming = @naming
  entries = after.numbers.entry_list()
  for at, entry in entries {
    invariant @allows(naming)
    invariant every variable: Variable {
      if @versions.get(variable) < after.get(variable)
          and any done in entries[..at] { done.key == variable } {
        naming.get(variable, after.get(variable)) == state.get(variable)
      }
    }

    if @versions.get(entry.key) < entry.value {
      naming = :set(naming, entry.key, entry.value, state.get(entry.key))
    }
  }

  naming
}
