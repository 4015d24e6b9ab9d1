// What terms mean. The package's promises are stated in this folder's definitions, so a reader has
// to trust them. None of them is built.

import ../../logic { Operator, Sort, Term, Value, Variable }
import ./arrays { Array, have_same_items }

pub spec type Datum = integer(Int) | boolean(Bool) | array(Array)

// Reading a datum as the wrong sort gives a default, so that every table below makes sense.
pub spec fn Datum.number(self) -> Int {
  if self is :integer(n) { n } else { 0 }
}

pub spec fn Datum.is_true(self) -> Bool { self is :boolean(true) }

pub spec fn Datum.items(self) -> Array {
  if self is :array(items) { items } else { Array.filled(0) }
}

pub spec fn Datum.as_sort(self, sort: Sort) -> Datum {
  match sort {
    :integer => :integer(@number())
    :boolean => :boolean(@is_true())
    :array => :array(@items())
  }
}

pub spec fn are_equal(a: Datum, b: Datum) -> Bool {
  if a is :array(first) and b is :array(second) { have_same_items(first, second) } else { a == b }
}

// What each variable holds.
pub spec type State = blank | set(State, Variable, Datum)

pub spec fn State.get(self, variable: Variable) -> Datum {
  match self {
    :blank => :integer(0)
    :set(earlier, written, datum) => if variable == written { datum } else { earlier.get(variable) }
  }
}

// What each intermediate value stands for.
pub spec type Naming = blank | set(Naming, Variable, Int, Datum)

pub spec fn Naming.get(self, variable: Variable, version: Int) -> Datum {
  match self {
    :blank => :integer(0)
    :set(earlier, named, named_version, datum) => if variable == named
        and version == named_version {
      datum
    } else {
      earlier.get(variable, version)
    }
  }
}

pub spec data Answer { operator: Operator, operands: List<Datum>, datum: Datum }

// What stays fixed during a run. `answers` says what calls and division by zero give.
//
// Quantifiers range over `domain`. That may have any size, but it has to be finite, since a spec
// function can't recurse under an infinite quantifier.
pub spec data World { start: State, answers: List<Answer>, domain: List<Datum> }
  where domain.size > 0

spec fn World.answer(self, operator: Operator, operands: [Datum]) -> Datum {
  opaque
  found =
    @answers.first_where(answer => answer.operator == operator and answer.operands == operands)
  if found is some(answer) { answer.datum } else { :integer(0) }
}

// All that a term's meaning depends on.
pub spec data Scene { world: World, naming: Naming = :blank, state: State = :blank }

pub spec fn Scene.version(self, variable: Variable, version: Int) -> Datum {
  if version == 0 { @world.start.get(variable) } else { @naming.get(variable, version) }
}

pub spec fn Scene.value(self, value: Value) -> Datum {
  @version(value.variable, value.version).as_sort(value.variable.sort)
}

pub spec fn Scene.set(self, variable: Variable, datum: Datum) -> Scene {
  Scene { ..self, state: :set(@state, variable, datum) }
}

pub spec fn Scene.renamed(self, naming: Naming) -> Scene { Scene { ..self, naming } }

pub spec fn holds(term: Term, scene: Scene) -> Bool { meaning(term, scene).is_true() }

pub spec fn meaning(term: Term, scene: Scene) -> Datum {
  claim result == result.as_sort(term.sort)

  datum: Datum = match term.shape {
    :number(n) => :integer(n.value())
    :truth(is_true) => :boolean(is_true)
    :variable(variable) => scene.state.get(variable)
    :value(value) => scene.value(value)
    :apply(operator, operands) =>
      applied(operator, operands.map(operand => meaning(operand, scene)), scene.world)
    :quantify(:for_all, bound, body) =>
      :boolean(every one in scene.world.domain { meaning(body, scene.set(bound, one)).is_true() })
    :quantify(:exists, bound, body) =>
      :boolean(any one in scene.world.domain { meaning(body, scene.set(bound, one)).is_true() })
  }

  datum.as_sort(term.sort)
}

pub spec fn applied(operator: Operator, operands: [Datum], world: World) -> Datum {
  match (operator, operands) {
    (:add, [a, b]) => :integer(a.number() + b.number())
    (:subtract, [a, b]) => :integer(a.number() - b.number())
    (:multiply, [a, b]) => :integer(a.number() * b.number())
    (:divide, [a, b]) if b.number() != 0 => :integer(quotient_of(a.number(), b.number()))
    (:modulo, [a, b]) if b.number() != 0 => :integer(a.number().floor_mod(b.number().abs()))
    (:negate, [a]) => :integer(-a.number())
    (:equal, [a, b]) => :boolean(are_equal(a, b))
    (:unequal, [a, b]) => :boolean(not are_equal(a, b))
    (:less, [a, b]) => :boolean(a.number() < b.number())
    (:at_most, [a, b]) => :boolean(a.number() <= b.number())
    (:greater, [a, b]) => :boolean(a.number() > b.number())
    (:at_least, [a, b]) => :boolean(a.number() >= b.number())
    (:opposite, [a]) => :boolean(not a.is_true())
    (:all_of, _) => :boolean(operands.all(operand => operand.is_true()))
    (:any_of, _) => :boolean(operands.any(operand => operand.is_true()))
    (:implies, [a, b]) => :boolean(not a.is_true() or b.is_true())
    (:if_else, [test, a, b]) => if test.is_true() { a } else { b }
    (:item, [a, index]) => :integer(a.items().at(index.number()))
    (:with_item, [a, index, item]) => :array(a.items().written(index.number(), item.number()))
    else => world.answer(operator, operands)
  }
}

pub spec fn quotient_of(a: Int, b: Int) -> Int {
  if b > 0 { a.floor_div(b) } else { -a.floor_div(-b) }
}

pub spec fn number_of(term: Term, scene: Scene) -> Int { meaning(term, scene).number() }
