// The measures of a task and of a claim, in which the promised bounds and `max_parts` are stated.
// Each is linear in the length of a block.

import ../../backward { Claim }
import ../../logic { Term }
import ../../program { Condition, Statement, Task }
import ./contents { has_break }

pub spec fn size_of(term: Term) -> Int {
  claim result >= 1

  match term.shape {
    :number(_) | :truth(_) | :variable(_) | :value(_) => 1
    :apply(_, operands) => 1 + operands.sum(operand => size_of(operand))
    :quantify(_, _, body) => 1 + size_of(body)
  }
}

pub spec fn total_size(terms: [Term]) -> Int { terms.sum(term => size_of(term)) }

pub spec fn claim_size(made: Claim) -> Int { total_size(made.givens) + size_of(made.goal) }

pub spec fn task_size(task: Task) -> Int {
  conditions_size(task.assumptions)
    + block_size(task.body)
    + conditions_size(task.goals)
    + conditions_size(task.failure_goals)
}

pub spec fn conditions_size(conditions: [Condition]) -> Int {
  claim result >= 0

  conditions.sum(condition => size_of(condition.term))
}

pub spec fn block_size(block: [Statement]) -> Int {
  claim result >= 0 and result >= writers_in(block)

  block.sum(statement => statement_size(statement))
}

// A statement's size is that of its terms and blocks, except that a write counts once more for each
// branch that it's inside.
pub spec fn statement_size(statement: Statement) -> Int {
  claim result >= 1 and result >= writers_of(statement)

  1 + match statement.action {
    :choose(_) | :jump(_) => 0
    :assign(_, term) | :assume(term) | :assert(term) => size_of(term)
    :branch(test, then, otherwise) =>
      size_of(test) + block_size(then) + block_size(otherwise) + writers_of(statement)
    :while_loop(test, invariants, body) =>
      size_of(test) + conditions_size(invariants) + block_size(body)
  }
}

// The number of statements that write a variable, at any depth.
pub spec fn writers_in(block: [Statement]) -> Int { block.sum(statement => writers_of(statement)) }

pub spec fn writers_of(statement: Statement) -> Int {
  claim result >= 0

  match statement.action {
    :assign(_, _) | :choose(_) => 1
    :assume(_) | :assert(_) | :jump(_) => 0
    :branch(_, then, otherwise) => writers_in(then) + writers_in(otherwise)
    :while_loop(_, _, body) => writers_in(body)
  }
}

// The number of jumps, at any depth.
pub spec fn jumps_in(block: [Statement]) -> Int {
  claim result >= 0

  block.sum(statement => jumps_of(statement))
}

pub spec fn jumps_of(statement: Statement) -> Int {
  claim result >= 0

  match statement.action {
    :assign(_, _) | :choose(_) | :assume(_) | :assert(_) => 0
    :branch(_, then, otherwise) => jumps_in(then) + jumps_in(otherwise)
    :while_loop(_, _, body) => jumps_in(body)
    :jump(_) => 1
  }
}

// The number of loops that have a break in them, at any depth.
pub spec fn breakable_loops_in(block: [Statement]) -> Int {
  claim result >= 0

  block.sum(statement => breakable_loops_of(statement))
}

pub spec fn breakable_loops_of(statement: Statement) -> Int {
  claim result >= 0

  match statement.action {
    :assign(_, _) | :choose(_) | :assume(_) | :assert(_) | :jump(_) => 0
    :branch(_, then, otherwise) => breakable_loops_in(then) + breakable_loops_in(otherwise)
    :while_loop(_, _, body) => breakable_loops_in(body) + if has_break(body) { 1 } else { 0 }
  }
}

// The size of all of a task's terms, and nothing else.
pub spec fn task_parts(task: Task) -> Int {
  conditions_size(task.assumptions)
    + block_parts(task.body)
    + conditions_size(task.goals)
    + conditions_size(task.failure_goals)
}

pub spec fn block_parts(block: [Statement]) -> Int {
  claim result >= 0

  block.sum(statement => statement_parts(statement))
}

pub spec fn statement_parts(statement: Statement) -> Int {
  claim result >= 0

  match statement.action {
    :choose(_) | :jump(_) => 0
    :assign(_, term) | :assume(term) | :assert(term) => size_of(term)
    :branch(test, then, otherwise) => size_of(test) + block_parts(then) + block_parts(otherwise)
    :while_loop(test, invariants, body) =>
      size_of(test) + conditions_size(invariants) + block_parts(body)
  }
}
