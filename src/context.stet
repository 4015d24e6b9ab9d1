// What a jump needs to know about the task around it.

import ../program { Condition, Task }
import ./labels { Duties }

// `loops` has those around a statement, from the nearest outward.
pub data Context { task: read Task, loops: List<Frozen<Enclosing>> = [] }

pub data Enclosing { invariants: List<Condition> }

pub fn Context.inside(self, take nearest: Enclosing) -> Context {
  Context { task: @task, loops: [Frozen.of(nearest)] + @loops }
}

pub spec fn Context.duties(self) -> Duties {
  invariants = @loops.map(enclosing => enclosing.invariants)
  Duties { goals: @task.goals, failure_goals: @task.failure_goals, invariants }
}
