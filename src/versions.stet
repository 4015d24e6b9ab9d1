// Numbers the values that each variable has, and substitutes them for the variables in a term.

import ../logic { Term, Value, Variable }
import ../program { Statement }
import ./meaning { Scene, State, meaning }
import ./mentions { mentions }
import ./sizes { size_of, writers_in, writers_of }

// A number for each variable, which is 0 unless it's listed. At a point in a program, it's the
// version that the variable has there. For a block, it's how many versions the block uses up.
pub type Versions { pub readonly numbers: Map<Variable, Int> = Map() }

pub fn Versions.new() -> Versions { Versions {} }

pub fn Versions.get(self, variable: Variable) -> Int { @numbers.get(variable) else 0 }

pub fn Versions.set(edit self, variable: Variable, number: Int) { @numbers[variable] = number }

pub fn Versions.value(self, variable: Variable) -> Value {
  Value { variable, version: @get(variable) }
}

// Goes back past some writes of a variable, and returns the value that it had after them.
pub fn Versions.step_back(edit self, variable: Variable, count: Int) -> Value {
  later = @value(variable)
  @set(variable, later.version - count)
  later
}

// Goes back past one write of each variable that's among these writes.
pub fn Versions.step_back_each(edit self, writes: Versions) {
  proved require writes.is_positive()
  claim every variable: Variable {
    @get(variable) == (old self).get(variable) - min(writes.get(variable), 1)
  }

  for variable, _ in writes.numbers { _ = @step_back(variable, 1) }
}

// Goes forward past a block that has these writes.
pub fn Versions.add(edit self, writes: Versions) {
  claim every variable: Variable {
    @get(variable) == (old self).get(variable) + writes.get(variable)
  }

  for variable, count in writes.numbers { @set(variable, @get(variable) + count) }
}

// The values here of the variables that are among these writes.
pub fn Versions.values_of(self, writes: Versions) -> List<Value> {
  proved require writes.is_positive()
  claim every value in result { value == @value(value.variable) }
  claim every variable: Variable { writes.get(variable) == 0 or result.has(@value(variable)) }
  claim every value in result { writes.get(value.variable) > 0 }
  claim every at, value in result { not result[..at].has(value) }
  claim result.size == writes.numbers.size

  writes.numbers.keys().map(variable => @value(variable))
}

// These writes, but for those of the variables that are among the others.
pub fn Versions.without(take self, others: Versions) -> Versions {
  proved require @is_positive() and others.is_positive()
  claim result.is_positive()
  claim every variable: Variable {
    result.get(variable) == if others.get(variable) > 0 { 0 } else { (old self).get(variable) }
  }

  for variable, _ in others.numbers { _ = @numbers.swap_remove(variable) }
  self
}

// Counts the versions that a block uses up. Only one arm of a branch runs, so the arms share
// theirs. A loop needs one more than its body, for the value at the start of a turn.
pub fn writes_in(block: [Statement]) -> Versions {
  claim result.is_positive()
  claim every variable: Variable { result.get(variable) == count_in(block, variable) }
  claim result.numbers.size <= writers_in(block)

  var writes = Versions()
  for statement in block { writes = merged(writes, writes_of(statement), :total) }
  writes
}

pub fn writes_of(statement: Statement) -> Versions {
  claim result.is_positive()
  claim every variable: Variable { result.get(variable) == count_of(statement, variable) }
  claim result.numbers.size <= writers_of(statement)

  match statement.action {
    :assign(variable, _) | :choose(variable) => Versions { numbers: Map.of_pairs([(variable, 1)]) }
    :assume(_) | :assert(_) | :jump(_) => Versions()
    :branch(_, then, otherwise) => merged(writes_in(then), writes_in(otherwise), :larger)
    :while_loop(_, _, body) => {
      var writes = writes_in(body)
      for variable in writes.numbers.keys() { writes.set(variable, writes.get(variable) + 1) }
      writes
    }
  }
}

pub spec fn count_in(block: [Statement], variable: Variable) -> Int {
  claim result >= 0

  block.sum(statement => count_of(statement, variable))
}

pub spec fn count_of(statement: Statement, variable: Variable) -> Int {
  claim result >= 0

  match statement.action {
    :assign(written, _) | :choose(written) => if written == variable { 1 } else { 0 }
    :assume(_) | :assert(_) | :jump(_) => 0
    :branch(_, then, otherwise) => max(count_in(then, variable), count_in(otherwise, variable))
    :while_loop(_, _, body) => if count_in(body, variable) > 0 {
      count_in(body, variable) + 1
    } else {
      0
    }
  }
}

pub spec fn Versions.is_positive(self) -> Bool {
  every _, number in @numbers { number > 0 }
}

pub type Merge = total | larger

pub fn merged(take large: Versions, take small: Versions, merge: Merge) -> Versions {
  proved require large.is_positive() and small.is_positive()
  claim result.is_positive()
  claim every variable: Variable {
    (a, b) = (large.get(variable), small.get(variable))
    result.get(variable) == if merge is :total { a + b } else { max(a, b) }
  }

  claim result.numbers.size <= large.numbers.size + small.numbers.size

  // Visiting only the smaller one keeps deeply nested blocks cheap.
  if large.numbers.size < small.numbers.size { swap(edit large, edit small) }
  for variable, count in small.numbers {
    other = large.get(variable)
    large.set(variable, if merge is :total { other + count } else { max(other, count) })
  }

  large
}

// Replaces each of the program's variables with the value that it has at this point.
pub fn Versions.substitute(self, term: Term) -> Term {
  claim @translates(term, result)
  claim every value: Value {
    if mentions(result, value) { value.version == 0 or value == @value(value.variable) }
  }

  claim size_of(result) == size_of(term)

  @substitute_except(term, [])
}

fn Versions.substitute_except(self, term: Term, bound: [Variable]) -> Term {
  claim result.sort == term.sort
  claim every scene: Scene {
    every state: State {
      if @stand_for(state, scene, bound) {
        meaning(result, scene) == meaning(term, Scene { world: scene.world, state })
      }
    }
  }

  claim every value: Value {
    if mentions(result, value) { value.version == 0 or value == @value(value.variable) }
  }

  claim size_of(result) == size_of(term)

  match term.shape {
    :number(_) | :truth(_) => term
    :variable(variable) => if bound.has(variable) {
      term
    } else {
      Term.of_shape(:value(@value(variable)))
    }
    :value(value) => {
      if value.version != 0 { panic("a task with an intermediate value is refused") }
      term
    }
    :apply(operator, operands) =>
      Term.of_shape(:apply(operator, operands.map(operand => @substitute_except(operand, bound))))
    :quantify(quantifier, variable, body) => {
      inner = bound + [variable]
      named = @substitute_except(body, inner)
      prove every scene: Scene {
        every state: State {
          every one in scene.world.domain {
            if @stand_for(state, scene, bound) {
              meaning(named, scene.set(variable, one))
                == meaning(body, Scene { world: scene.world, state }.set(variable, one))
            }
          }
        }
      } by {
        // Inside, both sides read the bound variable from the quantifier.
        prove if @stand_for(state, scene, bound) {
          @stand_for(:set(state, variable, one), scene.set(variable, one), inner)
        }
      }

      Term.of_shape(:quantify(quantifier, variable, named))
    }
  }
}

// True if `named` means what `term` does, in whatever state these versions stand for. A captured
// variable would make that false.
pub spec fn Versions.translates(self, term: Term, named: Term) -> Bool {
  named.sort == term.sort and every scene: Scene {
    every state: State {
      if @stand_for(state, scene, []) {
        meaning(named, scene) == meaning(term, Scene { world: scene.world, state })
      }
    }
  }
}

// True if each variable of `state` is equal to its value in the scene at these versions, or if it's
// bound, to the scene's variable.
pub spec fn Versions.stand_for(self, state: State, scene: Scene, bound: [Variable]) -> Bool {
  every variable: Variable {
    datum = if bound.has(variable) {
      scene.state.get(variable)
    } else {
      scene.version(variable, @get(variable))
    }

    state.get(variable).as_sort(variable.sort) == datum.as_sort(variable.sort)
  }
}
