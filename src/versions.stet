// Numbers the values that each variable has, and substitutes them for the variables in a term.

import ../logic { Term, Value, Variable }
import ../program { Statement }

// A number for each variable, which is 0 unless it's listed. At a point in a program, it's the
// version that the variable has there. For a block, it's how many versions the block uses up.
pub type Versions { pub readonly numbers: Map<Variable, Int> = Map() }

pub fn Versions.new() -> Versions { Versions {} }

pub fn Versions.get(self, variable: Variable) -> Int { @numbers.get(variable) else 0 }

pub fn Versions.set(edit self, variable: Variable, number: Int) { @numbers[variable] = number }

pub fn Versions.value(self, variable: Variable) -> Value {
  Value { variable, version: @get(variable) }
}

// Goes back past some writes of a variable, and returns the value that it had after them.
pub fn Versions.step_back(edit self, variable: Variable, count: Int) -> Value {
  later = @value(variable)
  @set(variable, later.version - count)
  later
}

// Goes forward past a block that has these writes.
pub fn Versions.add(edit self, writes: Versions) {
  for variable, count in writes.numbers { @set(variable, @get(variable) + count) }
}

// Counts the versions that a block uses up. Only one arm of a branch runs, so the arms share
// theirs. A loop needs one more than its body, for the value at the start of a turn.
pub fn writes_in(block: [Statement]) -> Versions {
  var writes = Versions()
  for statement in block { writes = merged(writes, writes_of(statement), :total) }
  writes
}

pub fn writes_of(statement: Statement) -> Versions {
  match statement.action {
    :assign(variable, _) | :choose(variable) => Versions { numbers: Map.of_pairs([(variable, 1)]) }
    :assume(_) | :assert(_) => Versions()
    :branch(_, then, otherwise) => merged(writes_in(then), writes_in(otherwise), :larger)
    :while_loop(_, _, body) => {
      var writes = writes_in(body)
      for variable in writes.numbers.keys() { writes.set(variable, writes.get(variable) + 1) }
      writes
    }
  }
}

type Merge = total | larger

fn merged(take large: Versions, take small: Versions, merge: Merge) -> Versions {
  // Visiting only the smaller one keeps deeply nested blocks cheap.
  if large.numbers.size < small.numbers.size { swap(edit large, edit small) }
  for variable, count in small.numbers {
    other = large.get(variable)
    large.set(variable, if merge is :total { other + count } else { max(other, count) })
  }

  large
}

// Replaces each of the program's variables with the value that it has at this point.
pub fn Versions.substitute(self, term: Term) -> Term { @substitute_except(term, []) }

fn Versions.substitute_except(self, term: Term, bound: [Variable]) -> Term {
  match term.shape {
    :number(_) | :truth(_) => term
    :variable(variable) => if bound.has(variable) {
      term
    } else {
      Term.of_shape(:value(@value(variable)))
    }
    :value(value) => {
      if value.version != 0 { panic("a task with an intermediate value is refused") }
      term
    }
    :apply(operator, operands) =>
      Term.of_shape(:apply(operator, operands.map(operand => @substitute_except(operand, bound))))
    :quantify(quantifier, variable, body) =>
      Term.of_shape(:quantify(quantifier, variable, @substitute_except(body, bound + [variable])))
  }
}
