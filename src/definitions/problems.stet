// What it means for a task to have a problem.

import ../../logic { Function, Term, Variable }
import ../../program { Condition, Statement, Task }
import ./sizes { task_parts }

// True if the task has no problem, unless that's a loop without an invariant.
pub spec fn is_well_formed(task: Task, max_nesting: Int, max_parts: Int) -> Bool {
  task_fits(task, max_nesting)
    and task_parts(task) <= max_parts
    and not task_uses(task, :intermediate_value)
    and every name: Text { not has_conflict_over(task, name) }
    and every source: Text { not has_stray_jump(task.body, 0, source) }
}

// True if a jump with this source names a loop that isn't there. The block is inside `loops` loops.
pub spec fn has_stray_jump(block: [Statement], loops: Int, source: Text) -> Bool {
  block.any(statement => is_stray(statement, loops, source))
}

spec fn is_stray(statement: Statement, loops: Int, source: Text) -> Bool {
  match statement.action {
    :branch(_, then, otherwise) =>
      has_stray_jump(then, loops, source) or has_stray_jump(otherwise, loops, source)
    :while_loop(_, _, body) => has_stray_jump(body, loops + 1, source)
    :jump(:break_loop(levels) | :continue_loop(levels)) =>
      statement.source == source and not (1 <= levels <= loops)
    else => false
  }
}

// Something that a task can use.
pub spec type Part = variable(Variable) | function(Function) | intermediate_value

// True if these are two variables, or two functions, that have this name and yet differ.
pub spec fn conflict_over(name: Str, first: Part, second: Part) -> Bool {
  match (first, second) {
    (:variable(a), :variable(b)) => a.name == name and b.name == name and a != b
    (:function(a), :function(b)) => a.name == name and b.name == name and a != b
    else => false
  }
}

pub spec fn has_conflict_over(task: Task, name: Str) -> Bool {
  any first: Part {
    any second: Part {
      task_uses(task, first) and task_uses(task, second) and conflict_over(name, first, second)
    }
  }
}

pub spec fn task_uses(task: Task, part: Part) -> Bool {
  conditions_use(task.assumptions, part)
    or block_uses(task.body, part)
    or conditions_use(task.goals, part)
    or conditions_use(task.failure_goals, part)
}

pub spec fn conditions_use(conditions: [Condition], part: Part) -> Bool {
  conditions.any(condition => term_uses(condition.term, part))
}

pub spec fn block_uses(block: [Statement], part: Part) -> Bool {
  block.any(statement => statement_uses(statement, part))
}

pub spec fn statement_uses(statement: Statement, part: Part) -> Bool {
  match statement.action {
    :assign(variable, term) => part == :variable(variable) or term_uses(term, part)
    :choose(variable) => part == :variable(variable)
    :assume(test) | :assert(test) => term_uses(test, part)
    :branch(test, then, otherwise) =>
      term_uses(test, part) or block_uses(then, part) or block_uses(otherwise, part)
    :while_loop(test, invariants, body) =>
      term_uses(test, part) or conditions_use(invariants, part) or block_uses(body, part)
    :jump(_) => false
  }
}

pub spec fn term_uses(term: Term, part: Part) -> Bool {
  match term.shape {
    :number(_) | :truth(_) => false
    :variable(variable) => part == :variable(variable)
    :value(value) =>
      part == :variable(value.variable) or (part is :intermediate_value and value.version != 0)
    :apply(operator, operands) => (operator is :call(function) and part == :function(function))
      or operands.any(operand => term_uses(operand, part))
    :quantify(_, bound, body) => part == :variable(bound) or term_uses(body, part)
  }
}

// True if no statement and no term is nested more than `limit` deep.
pub spec fn task_fits(task: Task, limit: Int) -> Bool {
  conditions_fit(task.assumptions, limit)
    and block_fits(task.body, limit, limit)
    and conditions_fit(task.goals, limit)
    and conditions_fit(task.failure_goals, limit)
}

pub spec fn conditions_fit(conditions: [Condition], limit: Int) -> Bool {
  conditions.all(condition => term_fits(condition.term, limit))
}

// `levels` is what's left for statements. Each term has the whole limit to itself.
pub spec fn block_fits(block: [Statement], levels: Int, limit: Int) -> Bool {
  block.all(statement => statement_fits(statement, levels, limit))
}

pub spec fn statement_fits(statement: Statement, levels: Int, limit: Int) -> Bool {
  levels > 0 and match statement.action {
    :choose(_) | :jump(_) => true
    :assign(_, term) | :assume(term) | :assert(term) => term_fits(term, limit)
    :branch(test, then, otherwise) => term_fits(test, limit)
      and block_fits(then, levels - 1, limit)
      and block_fits(otherwise, levels - 1, limit)
    :while_loop(test, invariants, body) => term_fits(test, limit)
      and conditions_fit(invariants, limit)
      and block_fits(body, levels - 1, limit)
  }
}

pub spec fn term_fits(term: Term, levels: Int) -> Bool {
  levels > 0 and match term.shape {
    :number(_) | :truth(_) | :variable(_) | :value(_) => true
    :apply(_, operands) => operands.all(operand => term_fits(operand, levels - 1))
    :quantify(_, _, body) => term_fits(body, levels - 1)
  }
}

// True if there's a loop without an invariant, at any depth.
pub spec fn has_bare_loop(block: [Statement]) -> Bool {
  block.any(statement => match statement.action {
    :branch(_, then, otherwise) => has_bare_loop(then) or has_bare_loop(otherwise)
    :while_loop(_, invariants, body) => invariants.is_empty() or has_bare_loop(body)
    else => false
  })
}

// The sources of those loops, in order.
pub spec fn bare_loops(block: [Statement]) -> [Text] {
  block.flat_map(statement => match statement.action {
    :branch(_, then, otherwise) => bare_loops(then) + bare_loops(otherwise)
    :while_loop(_, [], body) => [statement.source] + bare_loops(body)
    :while_loop(_, _, body) => bare_loops(body)
    else => []
  })
}
