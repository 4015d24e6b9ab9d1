// Counts how many versions of each variable a block uses up.

import ../../logic { Variable }
import ../../program { Statement }
import ../definitions/sizes { writers_in, writers_of }

// Only the variables that are written are listed. Claims list a loop's variables in this order.
pub type Writes { pub readonly counts: Map<Variable, Int> = Map() }
  claim every _, count in @counts { count > 0 }

pub fn Writes.get(self, variable: Variable) -> Int { @counts.get(variable) else 0 }

pub fn Writes.variables(self) -> List<Variable> {
  claim every variable: Variable { result.has(variable) == (@get(variable) > 0) }
  claim result.size == @counts.size and result.all_distinct(variable => variable)

  @counts.keys()
}

pub fn Writes.variables_except(self, others: Set<Variable>) -> List<Variable> {
  claim every variable: Variable {
    result.has(variable) == (@get(variable) > 0 and not others.has(variable))
  }

  claim result.all_distinct(variable => variable)

  var variables = @counts.keys()
  variables.retain(variable => not others.has(variable))
  variables
}

pub fn Writes.into_counts(take self) -> Map<Variable, Int> { take @counts }

// Only one arm of a branch runs, so the arms share their versions. A loop needs one more than its
// body, for the value at the start of a turn.
pub fn writes_in(block: [Statement]) -> Writes {
  claim every variable: Variable { result.get(variable) == count_in(block, variable) }
  claim result.counts.size <= writers_in(block)

  var writes = Writes {}
  for statement in block { writes = merged(writes, writes_of(statement), :total) }
  writes
}

pub fn writes_of(statement: Statement) -> Writes {
  claim every variable: Variable { result.get(variable) == count_of(statement, variable) }
  claim result.counts.size <= writers_of(statement)

  match statement.action {
    :assign(variable, _) | :choose(variable) => Writes { counts: Map.of_pairs([(variable, 1)]) }
    :assume(_) | :assert(_) | :jump(_) => Writes {}
    :branch(_, then, otherwise) => merged(writes_in(then), writes_in(otherwise), :larger)
    :while_loop(_, _, body) => {
      var writes = writes_in(body)
      for variable in writes.counts.keys() { writes.counts.get_or_insert(variable, 0) += 1 }
      writes
    }
  }
}

type Merge = total | larger

fn merged(take large: Writes, take small: Writes, merge: Merge) -> Writes {
  claim every variable: Variable {
    (a, b) = (large.get(variable), small.get(variable))
    result.get(variable) == if merge is :total { a + b } else { max(a, b) }
  }

  claim result.counts.size <= large.counts.size + small.counts.size

  // Visiting only the smaller one keeps deeply nested blocks cheap.
  if large.counts.size < small.counts.size { swap(edit large, edit small) }
  for variable, count in small.counts {
    edit other = large.counts.get_or_insert(variable, 0)
    other = if merge is :total { other + count } else { max(other, count) }
  }

  large
}

// The rest is only for proofs.

pub spec fn count_in(block: [Statement], variable: Variable) -> Int {
  claim result >= 0

  block.sum(statement => count_of(statement, variable))
}

pub spec fn count_of(statement: Statement, variable: Variable) -> Int {
  claim result >= 0

  match statement.action {
    :assign(written, _) | :choose(written) => if written == variable { 1 } else { 0 }
    :assume(_) | :assert(_) | :jump(_) => 0
    :branch(_, then, otherwise) => max(count_in(then, variable), count_in(otherwise, variable))
    :while_loop(_, _, body) => if count_in(body, variable) > 0 {
      count_in(body, variable) + 1
    } else {
      0
    }
  }
}
