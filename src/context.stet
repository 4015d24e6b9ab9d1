// What a jump needs to know about the task around it.

import ../program { Task }
import ./labels { Duties }

pub data Context { task: read Task }

pub spec fn Context.duties(self) -> Duties {
  Duties { goals: @task.goals, failure_goals: @task.failure_goals }
}
