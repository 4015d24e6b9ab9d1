// What a jump needs to know about the task around it.

import ../logic { Value, Variable }
import ../program { Condition, Statement, Task }
import ./labels { Duties }
import ./meaning { Scene, State }
import ./sizes { conditions_size, task_size }

// `loops` has those around a statement, from the nearest outward. `has_exits` says whether any of
// them has values in its `exit`.
pub data Context { task: read Task, loops: List<Frozen<Enclosing>> = [], has_exits: Bool = false }

// If the loop has a break in it, `exit` has the value after the loop of each variable that it
// writes, and `places` says where. `blocks` is how much of an `Ahead` is outside the loop.
pub data Enclosing {
  invariants: List<Condition>,
  exit: List<Value>,
  places: Map<Variable, Size>,
  blocks: Size,
}

pub fn Context.inside(self, take nearest: Enclosing) -> Context {
  claim result.is_inside(self, old nearest.invariants, old nearest.exit)
  claim identical(result.loops[0].places, old nearest.places)
    and result.loops[0].blocks == old nearest.blocks
  claim result.has_exits == (@has_exits or not result.loops[0].exit.is_empty())
  claim result.duties() == @duties().inside(old nearest.invariants)

  has_exits = @has_exits or not nearest.exit.is_empty()
  Context { task: @task, loops: [Frozen.of(nearest)] + @loops, has_exits }
}

pub spec fn Context.has_loop(self, levels: Int) -> Bool { 1 <= levels <= @loops.size }

// True if this is `outer` with one more loop, which has these invariants and this exit.
pub spec fn Context.is_inside(
  self,
  outer: Context,
  invariants: [Condition],
  exit: [Value],
) -> Bool {
  identical(@task, outer.task)
    and @loops.size == outer.loops.size + 1
    and @loops[0].invariants == invariants
    and @loops[0].exit == exit
    and every at in 1..@loops.size { identical(@loops[at], outer.loops[at - 1]) }
}

// True if the state has these values.
pub spec fn has_values(state: State, values: [Value], scene: Scene) -> Bool {
  every value in values {
    state.get(value.variable).as_sort(value.variable.sort) == scene.value(value)
  }
}

// A bound on the size of what any one jump shows, or hands to the end of its loop.
pub spec fn Context.jump_size(self) -> Int { task_size(@task) }

// True if a statement of this size, and the loops around it, are no larger than the whole task.
pub spec fn Context.has_room_for(self, size: Int) -> Bool {
  size <= @jump_size() and every enclosing in @loops {
    conditions_size(enclosing.invariants) <= @jump_size() and enclosing.exit.size <= @jump_size()
  }
}

pub spec fn Context.duties(self) -> Duties {
  invariants = @loops.map(enclosing => enclosing.invariants)
  Duties { goals: @task.goals, failure_goals: @task.failure_goals, invariants }
}

pub spec fn has_break(block: [Statement]) -> Bool {
  block.any(statement => match statement.action {
    :branch(_, then, otherwise) => has_break(then) or has_break(otherwise)
    :while_loop(_, _, body) => has_break(body)
    else => statement.action is :jump(:break_loop(_))
  })
}
