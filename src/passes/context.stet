// The task and the loops around a statement, which say what's due where a jump lands.

import ../../logic { Value }
import ../../program { Condition, Task }
import ../definitions/labels { Duties }
import ../definitions/meaning { Scene, State }
import ../definitions/sizes { conditions_size, task_size }

// `loops` has those around a statement, from the nearest outward.
pub data Context { task: read Task, loops: List<Frozen<Enclosing>> = [] }

// If the loop is breakable, `exit` has the value after the loop of each variable that it writes.
// The proofs use that to say where a break lands, but the code asks the Cursor.
pub data Enclosing { invariants: List<Condition>, exit: ProofOnly<List<Value>> }

pub fn Context.inside(self, take nearest: Enclosing) -> Context {
  claim result.is_inside(self, old nearest.invariants, old nearest.exit)
  claim result.duties() == @duties().inside(old nearest.invariants)

  Context { task: @task, loops: [Frozen.of(nearest)] + @loops }
}

pub spec fn Context.has_loop(self, levels: Int) -> Bool { 1 <= levels <= @loops.size }

// True if this is `outer` with one more loop, which has these invariants and this exit.
pub spec fn Context.is_inside(
  self,
  outer: Context,
  invariants: [Condition],
  exit: [Value],
) -> Bool {
  identical(@task, outer.task)
    and @loops.size == outer.loops.size + 1
    and @loops[0].invariants == invariants
    and @loops[0].exit == exit
    and every at in 1..@loops.size { identical(@loops[at], outer.loops[at - 1]) }
}

// True if the state has these values.
pub spec fn has_values(state: State, values: [Value], scene: Scene) -> Bool {
  every value in values {
    state.get(value.variable).as_sort(value.variable.sort) == scene.value(value)
  }
}

// A bound on the size of what any one jump shows, or hands to the end of its loop.
pub spec fn Context.jump_size(self) -> Int { task_size(@task) }

// True if a statement of this size, and the loops around it, are no larger than the whole task.
pub spec fn Context.has_room_for(self, size: Int) -> Bool {
  size <= @jump_size() and every enclosing in @loops {
    conditions_size(enclosing.invariants) <= @jump_size() and enclosing.exit.size <= @jump_size()
  }
}

pub spec fn Context.duties(self) -> Duties {
  invariants = @loops.map(enclosing => enclosing.invariants)
  Duties { goals: @task.goals, failure_goals: @task.failure_goals, invariants }
}
