// Which claims a task should get, and in what order. Like meaning.stet, this is only for proofs.

import ../backward { Claim, Kind }
import ../program { Condition, Statement, Task }
import ./sizes { block_size, conditions_size, statement_size, task_size }
import ./steps { Step }

pub spec data Label { kind: Kind, source: Text }

pub spec fn label_of(made: Claim) -> Label { Label { kind: made.kind, source: made.source } }

pub spec fn claim_labels(claims: [Claim]) -> [Label] { claims.map(made => label_of(made)) }

pub spec fn task_labels(task: Task) -> [Label] {
  block_labels(task.body) + condition_labels(:goal, task.goals)
}

pub spec fn condition_labels(kind: Kind, conditions: [Condition]) -> [Label] {
  conditions.map(condition => Label { kind, source: condition.source })
}

pub spec fn block_labels(block: [Statement]) -> [Label] {
  block.flat_map(statement => statement_labels(statement))
}

pub spec fn statement_labels(statement: Statement) -> [Label] {
  match statement.action {
    :assign(_, _) | :choose(_) | :assume(_) => []
    :assert(_) => [Label { kind: :assertion, source: statement.source }]
    :branch(_, then, otherwise) => block_labels(then) + block_labels(otherwise)
    :while_loop(_, invariants, body) => condition_labels(:invariant_on_entry, invariants)
      + block_labels(body)
      + condition_labels(:invariant_preserved, invariants)
  }
}

pub spec fn steps_labels(steps: [Step]) -> [Label] { steps.flat_map(step => step_labels(step)) }

pub spec fn step_labels(step: Step) -> [Label] {
  match step {
    :define(_, _) | :given(_) => []
    :show(kind, source, _) => [Label { kind, source }]
    :branch(_, then, otherwise) => steps_labels(then) + steps_labels(otherwise)
    :aside(inner) => steps_labels(inner)
  }
}

pub proof fn labels_join(first: [Step], second: [Step]) {
  claim steps_labels(first + second) == steps_labels(first) + steps_labels(second)
}

pub proof fn labels_are_few(task: Task) {
  claim task_labels(task).size <= 2 * task_size(task)

  few_in_block(task.body)
}

proof fn few_in_block(block: [Statement]) {
  decreases (block_size(block), 1)
  claim block_labels(block).size <= 2 * block_size(block)

  if block.size > 0 {
    few_in_statement(block[0])
    few_in_block(block[1..])
  }
}

proof fn few_in_statement(statement: Statement) {
  decreases (statement_size(statement), 0)
  claim statement_labels(statement).size <= 2 * statement_size(statement)

  match statement.action {
    :assign(_, _) | :choose(_) | :assume(_) | :assert(_) => {}
    // Each arm is counted once, however many paths lead to it.
    :branch(_, then, otherwise) => {
      few_in_block(then)
      few_in_block(otherwise)
    }
    :while_loop(_, _, body) => few_in_block(body)
  }
}
