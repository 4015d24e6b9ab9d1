// Which claims a task should get, and in what order. Like meaning.stet, this is only for proofs.

import ../backward { Claim, Kind }
import ../program { Condition, Statement, Task }
import ./sizes { block_size, jumps_in, jumps_of, statement_size, task_size }
import ./steps { Label, Step }

// The conditions that the jumps in a block can be checked against. `invariants` has those of each
// loop around the block, from the nearest outward.
pub spec data Duties {
  goals: List<Condition>,
  failure_goals: List<Condition>,
  invariants: List<List<Condition>>,
}

pub spec fn Duties.inside(self, invariants: [Condition]) -> Duties {
  Duties { ..self, invariants: [invariants] + @invariants }
}

pub spec fn duties_of(task: Task) -> Duties {
  Duties { goals: task.goals, failure_goals: task.failure_goals, invariants: [] }
}

pub spec fn label_of(made: Claim) -> Label {
  Label { kind: made.kind, source: made.source, jump: made.jump }
}

pub spec fn claim_labels(claims: [Claim]) -> [Label] { claims.map(made => label_of(made)) }

pub spec fn task_labels(task: Task) -> [Label] {
  block_labels(task.body, duties_of(task)) + condition_labels(:goal, none, task.goals)
}

pub spec fn condition_labels(kind: Kind, jump: Text?, conditions: [Condition]) -> [Label] {
  conditions.map(condition => Label { kind, source: condition.source, jump })
}

pub spec fn block_labels(block: [Statement], duties: Duties) -> [Label] {
  block.flat_map(statement => statement_labels(statement, duties))
}

pub spec fn statement_labels(statement: Statement, duties: Duties) -> [Label] {
  match statement.action {
    :assign(_, _) | :choose(_) | :assume(_) | :jump(:break_loop(_)) => []
    :assert(_) => [Label { kind: :assertion, source: statement.source }]
    :branch(_, then, otherwise) => block_labels(then, duties) + block_labels(otherwise, duties)
    :while_loop(_, invariants, body) => condition_labels(:invariant_on_entry, none, invariants)
      + block_labels(body, duties.inside(invariants))
      + condition_labels(:invariant_preserved, none, invariants)
    :jump(:continue_loop(levels)) => condition_labels(
      :invariant_on_continuing,
      statement.source,
      duties.invariants.get(levels - 1) else [],
    )
    :jump(:finish_run) => condition_labels(:goal_on_finishing, statement.source, duties.goals)
    :jump(:fail_run) => condition_labels(:failure_goal, statement.source, duties.failure_goals)
  }
}

pub spec fn steps_labels(steps: [Step]) -> [Label] { steps.flat_map(step => step_labels(step)) }

pub spec fn step_labels(step: Step) -> [Label] {
  match step {
    :define(_, _) | :given(_) | :leave(_, _) => []
    :show(label, _) => [label]
    :branch(_, then, otherwise) => steps_labels(then) + steps_labels(otherwise)
    :aside(inner) | :breakable(inner, _, _) => steps_labels(inner)
  }
}

pub proof fn labels_join(first: [Step], second: [Step]) {
  claim steps_labels(first + second) == steps_labels(first) + steps_labels(second)
}

pub proof fn labels_are_few(task: Task) {
  claim task_labels(task).size <= (2 + jumps_in(task.body)) * task_size(task)

  few_in_block(task.body, duties_of(task), task_size(task))
}

// True if no jump has more than this many conditions.
spec fn Duties.are_within(self, limit: Int) -> Bool {
  @goals.size <= limit
    and @failure_goals.size <= limit
    and every invariants in @invariants { invariants.size <= limit }
}

proof fn few_in_block(block: [Statement], duties: Duties, limit: Int) {
  require duties.are_within(limit), block_size(block) <= limit
  decreases (block_size(block), 1)
  claim block_labels(block, duties).size <= 2 * block_size(block) + jumps_in(block) * limit

  if block.size > 0 {
    few_in_statement(block[0], duties, limit)
    few_in_block(block[1..], duties, limit)
  }
}

proof fn few_in_statement(statement: Statement, duties: Duties, limit: Int) {
  require duties.are_within(limit), statement_size(statement) <= limit
  decreases (statement_size(statement), 0)
  claim statement_labels(statement, duties).size
    <= 2 * statement_size(statement) + jumps_of(statement) * limit

  match statement.action {
    :assign(_, _) | :choose(_) | :assume(_) | :assert(_) | :jump(_) => {}
    // Each arm is counted once, however many paths lead to it.
    :branch(_, then, otherwise) => {
      few_in_block(then, duties, limit)
      few_in_block(otherwise, duties, limit)
    }
    :while_loop(_, invariants, body) => few_in_block(body, duties.inside(invariants), limit)
  }
}
