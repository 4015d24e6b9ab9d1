// The lemmas behind the bound on the number of claims.

import ../../program { Statement, Task }
import ../definitions/labels { Duties, block_labels, duties_of, statement_labels, task_labels }
import ../definitions/sizes { block_size, jumps_in, jumps_of, statement_size, task_size }

pub proof fn labels_are_few(task: Task) {
  claim task_labels(task).size <= (2 + jumps_in(task.body)) * task_size(task)

  few_in_block(task.body, duties_of(task), task_size(task))
}

// True if no jump has more than this many conditions.
spec fn are_within(duties: Duties, limit: Int) -> Bool {
  duties.goals.size <= limit
    and duties.failure_goals.size <= limit
    and every invariants in duties.invariants { invariants.size <= limit }
}

proof fn few_in_block(block: [Statement], duties: Duties, limit: Int) {
  require are_within(duties, limit), block_size(block) <= limit
  decreases (block_size(block), 1)
  claim block_labels(block, duties).size <= 2 * block_size(block) + jumps_in(block) * limit

  if block.size > 0 {
    few_in_statement(block[0], duties, limit)
    few_in_block(block[1..], duties, limit)
  }
}

proof fn few_in_statement(statement: Statement, duties: Duties, limit: Int) {
  require are_within(duties, limit), statement_size(statement) <= limit
  decreases (statement_size(statement), 0)
  claim statement_labels(statement, duties).size
    <= 2 * statement_size(statement) + jumps_of(statement) * limit

  match statement.action {
    :assign(_, _) | :choose(_) | :assume(_) | :assert(_) | :jump(_) => {}
    // Each arm is counted once, however many paths lead to it.
    :branch(_, then, otherwise) => {
      few_in_block(then, duties, limit)
      few_in_block(otherwise, duties, limit)
    }
    :while_loop(_, invariants, body) => few_in_block(body, duties.inside(invariants), limit)
  }
}
