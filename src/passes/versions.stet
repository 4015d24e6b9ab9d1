// Numbers the values that each variable has, and substitutes them for the variables in a term.

import ../../logic { Term, Value, Variable }
import ../definitions/meaning { Scene, State, meaning }
import ../definitions/sizes { size_of }
import ../lemmas/mentions { mentions }
import ./writes { Writes }

// The version that each variable has at some place in a program, which is 0 unless it's listed.
pub type Versions { pub readonly numbers: Map<Variable, Int> = Map() }

// The versions at the end of a task that has these writes.
pub fn Versions.after(take writes: Writes) -> Versions {
  Versions { numbers: writes.into_counts() }
}

pub fn Versions.get(self, variable: Variable) -> Int { @numbers.get(variable) else 0 }

pub fn Versions.value(self, variable: Variable) -> Value {
  Value { variable, version: @get(variable) }
}

// Goes back past some writes of a variable, and returns the value that it had after them.
pub fn Versions.step_back(edit self, variable: Variable, count: Int) -> Value {
  edit version = @numbers.get_or_insert(variable, 0)
  later = Value { variable, version }
  version -= count
  later
}

// Goes forward past a block that has these writes.
pub fn Versions.add(edit self, writes: Writes) {
  claim every variable: Variable {
    @get(variable) == (old self).get(variable) + writes.get(variable)
  }

  for variable, count in writes.counts { @numbers.get_or_insert(variable, 0) += count }
}

// The values that these variables have here.
pub fn Versions.values_of(self, variables: [Variable]) -> List<Value> {
  claim every value in result {
    value == @value(value.variable) and variables.has(value.variable)
  }

  claim every variable: Variable { result.has(@value(variable)) == variables.has(variable) }

  variables.map(variable => @value(variable))
}

// The values that the written variables had before a block with these writes that ends here.
pub fn Versions.values_before(self, writes: Writes) -> List<Value> {
  claim result.size == writes.counts.size
  claim every value in result {
    value.version == @get(value.variable) - writes.get(value.variable)
  }

  claim every v: Variable {
    writes.get(v) == 0 or any value in result { value.variable == v }
  }

  writes.counts.map((variable, count) => Value { variable, version: @get(variable) - count })
}

// Replaces each of the program's variables with the value that it has at this point.
pub fn Versions.substitute(self, term: Term) -> Term {
  claim @translates(term, result)
  claim every value: Value {
    if mentions(result, value) { value.version == 0 or value == @value(value.variable) }
  }

  claim size_of(result) == size_of(term)

  @substitute_except(term, [])
}

fn Versions.substitute_except(self, term: Term, bound: [Variable]) -> Term {
  claim result.sort == term.sort
  claim every scene: Scene {
    every state: State {
      if @stand_for(state, scene, bound) {
        meaning(result, scene) == meaning(term, Scene { world: scene.world, state })
      }
    }
  }

  claim every value: Value {
    if mentions(result, value) { value.version == 0 or value == @value(value.variable) }
  }

  claim size_of(result) == size_of(term)

  match term.shape {
    :number(_) | :truth(_) => term
    :variable(variable) => if bound.has(variable) {
      term
    } else {
      Term.of_shape(:value(@value(variable)))
    }
    :value(value) => {
      if value.version != 0 { panic("a task with an intermediate value is refused") }
      term
    }
    :apply(operator, operands) =>
      Term.of_shape(:apply(operator, operands.map(operand => @substitute_except(operand, bound))))
    :quantify(quantifier, variable, body) => {
      inner = bound + [variable]
      named = @substitute_except(body, inner)
      prove every scene: Scene {
        every state: State {
          every one in scene.world.domain {
            if @stand_for(state, scene, bound) {
              meaning(named, scene.set(variable, one))
                == meaning(body, Scene { world: scene.world, state }.set(variable, one))
            }
          }
        }
      } by {
        // Inside, both sides read the bound variable from the quantifier.
        prove if @stand_for(state, scene, bound) {
          @stand_for(:set(state, variable, one), scene.set(variable, one), inner)
        }
      }

      Term.of_shape(:quantify(quantifier, variable, named))
    }
  }
}

// True if `named` means what `term` does, in whatever state these versions stand for. A captured
// variable would make that false.
pub spec fn Versions.translates(self, term: Term, named: Term) -> Bool {
  named.sort == term.sort and every scene: Scene {
    every state: State {
      if @stand_for(state, scene, []) {
        meaning(named, scene) == meaning(term, Scene { world: scene.world, state })
      }
    }
  }
}

// True if each variable of `state` is equal to its value in the scene at these versions, or if it's
// bound, to the scene's variable.
pub spec fn Versions.stand_for(self, state: State, scene: Scene, bound: [Variable]) -> Bool {
  every variable: Variable {
    datum = if bound.has(variable) {
      scene.state.get(variable)
    } else {
      scene.version(variable, @get(variable))
    }

    state.get(variable).as_sort(variable.sort) == datum.as_sort(variable.sort)
  }
}
