// A world so small that a claim can be decided by trying every value, and random tasks that stay
// inside it. An integer variable holds 0, 1 or 2, a boolean is 0 or 1, and an array has two such
// integers, packed as digits in base 3.

import random
import ../logic { Operator, Sort, Term, Value, Variable, apply, number }
import ../program { Condition, Statement, Task }

pub type State = Map<Text, Int>

pub data Unknown { value: Value }

pub fn count_of(sort: Sort) -> Int {
  match sort {
    :integer => 3
    :boolean => 2
    :array => 9
  }
}

pub fn evaluate(term: Term, state: State, values: Map<Value, Int>) -> Int fails Unknown {
  match term.shape {
    :number(n) => n.to_int() else panic("generated numbers are small")
    :truth(is_true) => Int(is_true)
    :variable(variable) => state.get(variable.name) else panic("{variable.name} isn't bound")
    :value(value) => values.get(value) else fail Unknown { value }
    // The arm that isn't taken is left alone, so that a search doesn't have to try its values.
    :apply(:if_else, [test, then, otherwise]) =>
      evaluate(if evaluate(test, state, values) == 1 { then } else { otherwise }, state, values)
    :apply(:all_of, operands) =>
      Int(operands.all(each_one => evaluate(each_one, state, values) == 1))
    :apply(operator, operands) =>
      operate(operator, operands.map(operand => evaluate(operand, state, values)))
    :quantify(quantifier, bound, body) => {
      var inner = copy state, true_count = 0
      for n in 0..count_of(bound.sort) {
        inner[bound.name] = n
        true_count += evaluate(body, inner, values)
      }

      Int(if quantifier is :exists { true_count > 0 } else { true_count == count_of(bound.sort) })
    }
  }
}

fn operate(operator: Operator, operands: [Int]) -> Int {
  match (operator, operands) {
    (:add, [a, b]) => a + b
    (:subtract, [a, b]) => a - b
    (:multiply, [a, b]) => a * b
    (:divide | :modulo, [a, 0]) => a + 7  // Any answer will do, and nothing may rely on it.
    (:divide, [a, b]) => (a - a.floor_mod(b.abs())) / b
    (:modulo, [a, b]) => a.floor_mod(b.abs())
    (:negate, [a]) => -a
    (:equal, [a, b]) => Int(a == b)
    (:unequal, [a, b]) => Int(a != b)
    (:less, [a, b]) => Int(a < b)
    (:at_most, [a, b]) => Int(a <= b)
    (:greater, [a, b]) => Int(a > b)
    (:at_least, [a, b]) => Int(a >= b)
    (:opposite, [a]) => 1 - a
    (:any_of, _) => Int(operands.has(1))
    (:implies, [a, b]) => Int(a == 0 or b == 1)
    (:item, [items, 0]) => items % 3
    (:item, [items, 1]) => items / 3
    (:item, [_, _]) => 0  // No generated term reads this far, but a test's own may.
    (:with_item, [items, 0, item]) => items - items % 3 + item
    (:with_item, [items, 1, item]) => items % 3 + item * 3
    (:call(_), [a]) => (a * a + 1) % 3
    else => panic("no generated term applies {operator} to {operands}")
  }
}

pub const variables: List<Variable> = [
  Variable { name: "x", sort: :integer },
  Variable { name: "y", sort: :integer },
  Variable { name: "p", sort: :boolean },
  Variable { name: "a", sort: :array },
]

pub fn start_values(start: State) -> Map<Value, Int> {
  Map.of(variables, variable => (Value { variable, version: 0 }, start[variable.name]))
}

pub type Generator { rng: random.Rng, sources: Int = 0, has_jumps: Bool = false, loops: Int = 0 }

pub fn Generator.new(seed: u64) -> Generator { Generator { rng: random.new(seed) } }

pub fn Generator.state(edit self) -> State {
  Map.of(variables, variable => (variable.name, @rng.below(count_of(variable.sort))))
}

pub fn Generator.task(edit self, has_jumps: Bool = false) -> Task {
  @has_jumps = has_jumps
  Task {
    assumptions: @conditions(@rng.below(2)),
    body: @block(3),
    goals: @conditions(1 + @rng.below(2)),
    failure_goals: @conditions(@rng.below(3)),
  }
}

// A loop that may jump, with conditions that ask which variables still have their starting values.
pub fn Generator.remembering_task(edit self) -> Task {
  (@has_jumps, @loops) = (true, 1)
  checks = @unchanged().map(check => {
    program.branch(@source(), @term(:boolean, 0), [program.assert(check.source, check.term)])
  })

  body = checks + @block(2) + [@jump(@source())]
  @loops = 0
  invariants = [program.condition(@source(), logic.truth(true))]
  Task {
    body: [program.while_loop(@source(), @term(:boolean, 1), invariants, body)],
    goals: @unchanged(),
    failure_goals: @unchanged(),
  }
}

// For some of the variables, a condition that it has its starting value.
fn Generator.unchanged(edit self) -> List<Condition> {
  variables.filter(_ => @rng.below(2) == 0).map(chosen => {
    term = logic.variable(chosen.name, chosen.sort)
    program.condition(@source(), term.equal_to(term.at_start()))
  })
}

fn Generator.block(edit self, depth: Int) -> List<Statement> {
  List.filled_by(@rng.below(4), _ => @statement(depth))
}

fn Generator.statement(edit self, depth: Int) -> Statement {
  source = @source()
  if @has_jumps and @rng.below(if @loops > 0 { 3 } else { 8 }) == 0 { return @jump(source) }

  target = @variable(@sort())
  match @rng.below(if depth == 0 { 7 } else if @has_jumps { 14 } else { 11 }) {
    0..=3 => program.assign(source, target, @storable(target.sort, 2))
    4 => program.choose(source, target)
    5 => program.assume(source, @likely())
    6 => program.assert(source, @likely())
    7..=9 => program.branch(source, @term(:boolean, 1), @block(depth - 1), @block(depth - 1))
    else => {
      invariants = @conditions(1 + @rng.below(2))
      test = @term(:boolean, 1)
      @loops += 1
      body = @block(depth - 1)
      @loops -= 1
      program.while_loop(source, test, invariants, body)
    }
  }
}

// Most jumps are under a test, so that some runs get past them, and some of those follow a write.
fn Generator.jump(edit self, source: Str) -> Statement {
  jump = match @rng.below(if @loops > 0 { 8 } else { 2 }) {
    0 => program.finish_run(source)
    1 => program.fail_run(source)
    2 | 3 => program.continue_loop(source, 1 + @rng.below(@loops))
    else => program.break_loop(source, 1 + @rng.below(@loops))
  }

  if @rng.below(4) == 0 { return jump }
  arm = List.filled_by(@rng.below(2), _ => @write()) + [jump]
  program.branch(@source(), @term(:boolean, 1), arm)
}

fn Generator.write(edit self) -> Statement {
  target = @variable(@sort())
  if @rng.below(4) == 0 { return program.choose(@source(), target) }
  program.assign(@source(), target, @storable(target.sort, 1))
}

fn Generator.conditions(edit self, count: Int) -> List<Condition> {
  List.filled_by(count, _ => program.condition(@source(), @likely()))
}

fn Generator.source(edit self) -> Text {
  @sources += 1
  "line {@sources}"
}

// A condition that's true more often than not, so that runs get past it.
fn Generator.likely(edit self) -> Term { logic.any_of([@term(:boolean, 2), @term(:boolean, 1)]) }

fn Generator.sort(edit self) -> Sort { variables[@rng.below(variables.size)].sort }

fn Generator.variable(edit self, sort: Sort) -> Term {
  choices = variables.filter(variable => variable.sort == sort)
  logic.variable(choices[@rng.below(choices.size)].name, sort)
}

// A term whose value a variable of this world can hold.
fn Generator.storable(edit self, sort: Sort, depth: Int) -> Term {
  match sort {
    :integer if @rng.below(3) == 0 => @variable(sort)
    :integer => @term(sort, depth).modulo(number(3))
    :boolean | :array => @term(sort, depth)
  }
}

fn Generator.index(edit self) -> Term { @term(:integer, 0).modulo(number(2)) }

pub fn Generator.term(edit self, sort: Sort, depth: Int) -> Term {
  if depth == 0 or @rng.below(6) == 0 { return @leaf(sort) }
  less = depth - 1
  if @rng.below(8) == 0 {
    return logic.if_else(@term(:boolean, less), @term(sort, less), @term(sort, less))
  }

  match sort {
    :integer => @arithmetic(less)
    :boolean => @test(less)
    :array => @term(:array, less).with_item(@index(), @storable(:integer, less))
  }
}

fn Generator.leaf(edit self, sort: Sort) -> Term {
  match (@rng.below(6), sort) {
    (0, _) => @variable(sort).at_start()
    (1 | 2, :integer) => number(@rng.below(5) - 2)
    (1, :boolean) => logic.truth(@rng.below(2) == 0)
    else => @variable(sort)
  }
}

fn Generator.arithmetic(edit self, depth: Int) -> Term {
  match @rng.below(9) {
    0 => @term(:integer, depth).negated()
    1 => @term(:array, depth).item(@index())
    2 => logic.call("f", [@term(:integer, depth)], :integer)
    else => @binary([:add, :add, :subtract, :multiply, :divide, :modulo], :integer, depth)
  }
}

// The bound variables have the same names as the program's, to invite capture.
fn Generator.test(edit self, depth: Int) -> Term {
  match @rng.below(12) {
    0 => @term(:boolean, depth).opposite()
    1 => logic.all_of(List.filled_by(@rng.below(4), _ => @term(:boolean, depth)))
    2 => logic.any_of(List.filled_by(@rng.below(4), _ => @term(:boolean, depth)))
    3 => @binary([:implies], :boolean, depth)
    4 => logic.for_all(@variable(@sort()), @term(:boolean, depth))
    5 => logic.exists(@variable(@sort()), @term(:boolean, depth))
    6..=8 => @binary([:equal, :unequal], @sort(), depth)
    else => @binary([:less, :at_most, :greater, :at_least], :integer, depth)
  }
}

fn Generator.binary(edit self, operators: [Operator], sort: Sort, depth: Int) -> Term {
  apply(operators[@rng.below(operators.size)], [@term(sort, depth), @term(sort, depth)])
}
