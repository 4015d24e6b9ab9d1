// Finds what would make a task's claims misleading, before any are made.

import ../../backward { Problem, default_max_parts }
import ../../logic { Function, Sort, Term, Variable }
import ../../program { Condition, Statement, Task }
import ../definitions/problems {
  Part, bare_loops, block_fits, block_uses, conditions_fit, conditions_use, conflict_over,
  has_bare_loop, has_conflict_over, has_stray_jump, is_well_formed, task_fits, task_uses, term_fits,
  term_uses,
}
import ../definitions/sizes { block_parts, conditions_size, size_of, task_parts }

// Fails if the task has a problem, and otherwise returns the sort of each variable that it uses.
pub fn inspect(
  task: Task,
  max_nesting: Size,
  max_parts: Size = default_max_parts,
) -> Map<Text, Sort> fails Problem {
  claim if has_bare_loop(task.body) { fails }
  claim if fails :missing_invariants(sources) {
    not sources.is_empty() and sources == bare_loops(task.body)
  }

  claim succeeds == (is_well_formed(task, max_nesting, max_parts) and not has_bare_loop(task.body))
  claim if fails :missing_invariants(_) { is_well_formed(task, max_nesting, max_parts) }
  claim if fails :too_deep(_) { not task_fits(task, max_nesting) }
  claim if fails :too_large(_) { task_parts(task) > max_parts }
  claim if fails :intermediate_value(_) { task_uses(task, :intermediate_value) }
  claim if fails :name_conflict(_, name) { has_conflict_over(task, name) }
  claim if fails :no_such_loop(source) { has_stray_jump(task.body, 0, source) }
  claim if succeeds {
    every variable: Variable {
      if task_uses(task, :variable(variable)) { result.has(variable.name) }
    }
  }

  var inspector = Inspector { max_nesting, parts_left: max_parts }
  inspector.check_conditions(task.assumptions)
  inspector.check_block(task.body, depth: 1, loops: 0)
  inspector.check_conditions(task.goals)
  inspector.check_conditions(task.failure_goals)

  sources = loops_without_invariants(task.body)
  if not sources.is_empty() { fail :missing_invariants(sources) }
  take inspector.variables
}

// Returns the sources of all such loops in order, even of those that no run can reach.
fn loops_without_invariants(block: [Statement]) -> List<Text> {
  claim result == bare_loops(block)
  claim result.is_empty() == not has_bare_loop(block)

  var sources = List<Text>()
  for statement in block {
    match statement.action {
      :assign(_, _) | :choose(_) | :assume(_) | :assert(_) | :jump(_) => {}
      :branch(_, then, otherwise) => {
        sources.append(loops_without_invariants(then))
        sources.append(loops_without_invariants(otherwise))
      }
      :while_loop(_, invariants, body) => {
        if invariants.is_empty() { sources.push(statement.source) }
        sources.append(loops_without_invariants(body))
      }
    }
  }

  sources
}

// Remembers what each name has meant so far. One name with two meanings would be two different
// things that look alike in a claim.
type Inspector {
  max_nesting: Size,
  parts_left: Size,
  variables: Map<Text, Sort> = Map(),
  functions: Map<Text, Function> = Map(),
}
  claim every name, function in @functions { function.name == name }

spec fn Inspector.knows(self, part: Part) -> Bool {
  match part {
    :variable(variable) => @variables.get(variable.name) == variable.sort
    :function(function) => @functions.get(function.name) == function
    :intermediate_value => false
  }
}

// True if this name already means something other than the part.
spec fn Inspector.rejects(self, name: Text, part: Part) -> Bool {
  @meaning_of(name, part) is some(known) and conflict_over(name, known, part)
}

spec fn Inspector.meaning_of(self, name: Text, part: Part) -> Part? {
  claim if result is some(known) { @knows(known) }

  match part {
    :variable(_) => :variable(Variable { name, sort: try @variables.get(name) })
    :function(_) => :function(try @functions.get(name))
    :intermediate_value => none
  }
}

// `loops` counts the loops around the block.
fn Inspector.check_block(edit self, block: [Statement], depth: Int, loops: Int) fails Problem {
  claim never fails :missing_invariants(_)
  claim @max_nesting == old @max_nesting
  claim if succeeds { @parts_left == old @parts_left - block_parts(block) }
  claim every part: Part {
    if @knows(part) { (old self).knows(part) or block_uses(block, part) }
  }

  claim if succeeds {
    block_fits(block, @max_nesting - depth + 1, @max_nesting) and every part: Part {
      if (old self).knows(part) or block_uses(block, part) { @knows(part) }
    }
  }

  claim if fails :too_deep(_) {
    not block_fits(block, @max_nesting - depth + 1, @max_nesting)
  }

  claim if fails :too_large(_) { block_parts(block) > old @parts_left }
  claim if fails :intermediate_value(_) { block_uses(block, :intermediate_value) }
  claim if fails :name_conflict(_, name) {
    any part: Part { block_uses(block, part) and @rejects(name, part) }
  }

  claim if fails :no_such_loop(stray) { has_stray_jump(block, loops, stray) }
  claim if succeeds {
    every stray: Text { not has_stray_jump(block, loops, stray) }
  }

  for statement in block {
    source = statement.source
    if depth > @max_nesting { fail :too_deep(source) }

    match statement.action {
      :assign(variable, term) => {
        @check_variable(variable, source)
        @check_term(term, source, 1)
      }
      :choose(variable) => @check_variable(variable, source)
      :assume(test) | :assert(test) => @check_term(test, source, 1)
      :branch(test, then, otherwise) => {
        @check_term(test, source, 1)
        @check_block(then, depth + 1, loops)
        @check_block(otherwise, depth + 1, loops)
      }
      :while_loop(test, invariants, body) => {
        @check_term(test, source, 1)
        @check_conditions(invariants)
        @check_block(body, depth + 1, loops + 1)
      }
      :jump(:break_loop(levels) | :continue_loop(levels)) => if not (1 <= levels <= loops) {
        fail :no_such_loop(source)
      }
      :jump(:finish_run | :fail_run) => {}
    }
  }
}

fn Inspector.check_conditions(edit self, conditions: [Condition]) fails Problem {
  claim never fails :missing_invariants(_)
  claim never fails :no_such_loop(_)
  claim @max_nesting == old @max_nesting
  claim if succeeds { @parts_left == old @parts_left - conditions_size(conditions) }
  claim every part: Part {
    if @knows(part) { (old self).knows(part) or conditions_use(conditions, part) }
  }

  claim if succeeds {
    conditions_fit(conditions, @max_nesting) and every part: Part {
      if (old self).knows(part) or conditions_use(conditions, part) { @knows(part) }
    }
  }

  claim if fails :too_deep(_) { not conditions_fit(conditions, @max_nesting) }
  claim if fails :too_large(_) { conditions_size(conditions) > old @parts_left }
  claim if fails :intermediate_value(_) { conditions_use(conditions, :intermediate_value) }
  claim if fails :name_conflict(_, name) {
    any part: Part { conditions_use(conditions, part) and @rejects(name, part) }
  }

  for condition in conditions { @check_term(condition.term, condition.source, 1) }
}

fn Inspector.check_term(edit self, term: Term, source: Str, depth: Int) fails Problem {
  claim never fails :missing_invariants(_)
  claim never fails :no_such_loop(_)
  claim @max_nesting == old @max_nesting
  claim if succeeds { @parts_left == old @parts_left - size_of(term) }
  claim every part: Part {
    if @knows(part) { (old self).knows(part) or term_uses(term, part) }
  }

  claim if succeeds {
    term_fits(term, @max_nesting - depth + 1) and every part: Part {
      if (old self).knows(part) or term_uses(term, part) { @knows(part) }
    }
  }

  claim if fails :too_deep(_) { not term_fits(term, @max_nesting - depth + 1) }
  claim if fails :too_large(_) { size_of(term) > old @parts_left }
  claim if fails :intermediate_value(_) { term_uses(term, :intermediate_value) }
  claim if fails :name_conflict(_, name) {
    any part: Part { term_uses(term, part) and @rejects(name, part) }
  }

  if depth > @max_nesting { fail :too_deep(source) }

  // Counting as it goes stops this walk too, which meets a shared part once for each use.
  if @parts_left == 0 { fail :too_large(source) }
  @parts_left -= 1

  match term.shape {
    :number(_) | :truth(_) => {}
    :variable(variable) => @check_variable(variable, source)
    :value(value) => {
      if value.version != 0 { fail :intermediate_value(source) }
      @check_variable(value.variable, source)
    }
    :apply(operator, operands) => {
      if operator is :call(function) { @check_function(function, source) }
      for operand in operands { @check_term(operand, source, depth + 1) }
    }
    :quantify(_, bound, body) => {
      @check_variable(bound, source)
      @check_term(body, source, depth + 1)
    }
  }
}

fn Inspector.check_variable(edit self, variable: Variable, source: Str) fails Problem {
  claim if fails { @rejects(variable.name, :variable(variable)) }

  if @variables.get_or_insert(variable.name, variable.sort) != variable.sort {
    fail :name_conflict(source, variable.name)
  }
}

fn Inspector.check_function(edit self, function: Function, source: Str) fails Problem {
  claim if fails { @rejects(function.name, :function(function)) }

  if @functions.get_or_insert(function.name, function) != function {
    fail :name_conflict(source, function.name)
  }
}
