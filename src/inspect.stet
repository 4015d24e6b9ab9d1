// Finds what would make a task's claims misleading, before any are made.

import ../backward { Problem }
import ../logic { Function, Sort, Term, Variable }
import ../program { Condition, Statement, Task }

pub fn inspect(task: Task, max_nesting: Size) fails Problem {
  claim if has_bare_loop(task.body) { fails }
  claim if fails :missing_invariants(sources) {
    not sources.is_empty() and sources == bare_loops(task.body)
  }

  var inspector = Inspector { max_nesting }
  inspector.check_conditions(task.assumptions)
  inspector.check_block(task.body, 1)
  inspector.check_conditions(task.goals)

  sources = loops_without_invariants(task.body)
  if not sources.is_empty() { fail :missing_invariants(sources) }
}

// True if there's a loop without an invariant, at any depth.
pub spec fn has_bare_loop(block: [Statement]) -> Bool {
  block.any(statement => match statement.action {
    :branch(_, then, otherwise) => has_bare_loop(then) or has_bare_loop(otherwise)
    :while_loop(_, invariants, body) => invariants.is_empty() or has_bare_loop(body)
    else => false
  })
}

// The sources of those loops, in order.
pub spec fn bare_loops(block: [Statement]) -> [Text] {
  block.flat_map(statement => match statement.action {
    :branch(_, then, otherwise) => bare_loops(then) + bare_loops(otherwise)
    :while_loop(_, [], body) => [statement.source] + bare_loops(body)
    :while_loop(_, _, body) => bare_loops(body)
    else => []
  })
}

// Returns the sources of all such loops in order, even of those that no run can reach.
fn loops_without_invariants(block: [Statement]) -> List<Text> {
  claim result == bare_loops(block)
  claim result.is_empty() == not has_bare_loop(block)

  var sources = List<Text>()
  for statement in block {
    match statement.action {
      :assign(_, _) | :choose(_) | :assume(_) | :assert(_) => {}
      :branch(_, then, otherwise) => {
        sources.append(loops_without_invariants(then))
        sources.append(loops_without_invariants(otherwise))
      }
      :while_loop(_, invariants, body) => {
        if invariants.is_empty() { sources.push(statement.source) }
        sources.append(loops_without_invariants(body))
      }
    }
  }

  sources
}

// Remembers what each name has meant so far. One name with two meanings would be two different
// things that look alike in a claim.
type Inspector {
  max_nesting: Size,
  variables: Map<Text, Sort> = Map(),
  functions: Map<Text, Function> = Map(),
}

fn Inspector.check_block(edit self, block: [Statement], depth: Int) fails Problem {
  claim never fails :missing_invariants(_)

  for statement in block {
    source = statement.source
    if depth > @max_nesting { fail :too_deep(source) }

    match statement.action {
      :assign(variable, term) => {
        @check_variable(variable, source)
        @check_term(term, source, 1)
      }
      :choose(variable) => @check_variable(variable, source)
      :assume(test) | :assert(test) => @check_term(test, source, 1)
      :branch(test, then, otherwise) => {
        @check_term(test, source, 1)
        @check_block(then, depth + 1)
        @check_block(otherwise, depth + 1)
      }
      :while_loop(test, invariants, body) => {
        @check_term(test, source, 1)
        @check_conditions(invariants)
        @check_block(body, depth + 1)
      }
    }
  }
}

fn Inspector.check_conditions(edit self, conditions: [Condition]) fails Problem {
  for condition in conditions { @check_term(condition.term, condition.source, 1) }
}

fn Inspector.check_term(edit self, term: Term, source: Str, depth: Int) fails Problem {
  claim never fails :missing_invariants(_)

  if depth > @max_nesting { fail :too_deep(source) }

  match term.shape {
    :number(_) | :truth(_) => {}
    :variable(variable) => @check_variable(variable, source)
    :value(value) => {
      if value.version != 0 { fail :intermediate_value(source) }
      @check_variable(value.variable, source)
    }
    :apply(operator, operands) => {
      if operator is :call(function) { @check_function(function, source) }
      for operand in operands { @check_term(operand, source, depth + 1) }
    }
    :quantify(_, bound, body) => {
      @check_variable(bound, source)
      @check_term(body, source, depth + 1)
    }
  }
}

fn Inspector.check_variable(edit self, variable: Variable, source: Str) fails Problem {
  if @variables.get_or_insert(variable.name, variable.sort) != variable.sort {
    fail :name_conflict(source, variable.name)
  }
}

fn Inspector.check_function(edit self, function: Function, source: Str) fails Problem {
  if @functions.get_or_insert(function.name, function) != function {
    fail :name_conflict(source, function.name)
  }
}
