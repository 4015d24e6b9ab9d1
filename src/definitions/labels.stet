// Which claims a task should get, and in what order.

import ../../backward { Claim, Kind }
import ../../program { Condition, Statement, Task }
import ../steps { Label }

// The conditions that the jumps in a block can be checked against. `invariants` has those of each
// loop around the block, from the nearest outward.
pub spec data Duties {
  goals: List<Condition>,
  failure_goals: List<Condition>,
  invariants: List<List<Condition>>,
}

pub spec fn Duties.inside(self, invariants: [Condition]) -> Duties {
  Duties { ..self, invariants: [invariants] + @invariants }
}

pub spec fn duties_of(task: Task) -> Duties {
  Duties { goals: task.goals, failure_goals: task.failure_goals, invariants: [] }
}

pub spec fn label_of(made: Claim) -> Label {
  Label { kind: made.kind, source: made.source, jump: made.jump }
}

pub spec fn claim_labels(claims: [Claim]) -> [Label] { claims.map(made => label_of(made)) }

pub spec fn task_labels(task: Task) -> [Label] {
  block_labels(task.body, duties_of(task)) + condition_labels(:goal, none, task.goals)
}

pub spec fn condition_labels(kind: Kind, jump: Text?, conditions: [Condition]) -> [Label] {
  conditions.map(condition => Label { kind, source: condition.source, jump })
}

pub spec fn block_labels(block: [Statement], duties: Duties) -> [Label] {
  block.flat_map(statement => statement_labels(statement, duties))
}

pub spec fn statement_labels(statement: Statement, duties: Duties) -> [Label] {
  match statement.action {
    :assign(_, _) | :choose(_) | :assume(_) | :jump(:break_loop(_)) => []
    :assert(_) => [Label { kind: :assertion, source: statement.source }]
    :branch(_, then, otherwise) => block_labels(then, duties) + block_labels(otherwise, duties)
    :while_loop(_, invariants, body) => condition_labels(:invariant_on_entry, none, invariants)
      + block_labels(body, duties.inside(invariants))
      + condition_labels(:invariant_preserved, none, invariants)
    :jump(:continue_loop(levels)) => condition_labels(
      :invariant_on_continuing,
      statement.source,
      duties.invariants.get(levels - 1) else [],
    )
    :jump(:finish_run) => condition_labels(:goal_on_finishing, statement.source, duties.goals)
    :jump(:fail_run) => condition_labels(:failure_goal, statement.source, duties.failure_goals)
  }
}
