// Writes claims in SMT-LIB 2, for a solver such as Z3 or cvc5.

pub module

import ./backward { Claim }
import ./logic { Function, Operator, Sort, Term, Value, Variable }

// Returns a script that gets one answer for each claim, in order. It asks for a counterexample, so
// `unsat` means that the claim is true, `sat` that it's false, and `unknown` means neither.
pub fn script(claims: [Claim]) -> Text {
  var out = "(set-logic ALL)\n"
  for each_claim in claims { out.add("(push 1)\n{query(each_claim)}(pop 1)\n") }
  out
}

// Returns just the commands for one claim, from its declarations to its `(check-sat)`. If the
// answer is `sat`, the solver's model has the starting value of x as x@0.
//
// If you add to a claim yourself, write `x.at_start()`. A bare variable isn't declared, so a solver
// reports an error for it.
pub fn query(checked: Claim) -> Text {
  var writer = Writer {}
  for given in checked.givens {
    writer.out.add("(assert ")
    writer.write(given)
    writer.out.add(")\n")
  }

  writer.out.add("(assert (not ")
  writer.write(checked.goal)
  writer.out.add("))\n")

  "; {checked.label()}\n{writer.declarations()}{writer.out}(check-sat)\n"
}

// Notes the names that it writes, so that they can be declared.
type Writer { out: Text = "", values: Set<Value> = Set(), functions: Set<Function> = Set() }

fn Writer.write(edit self, term: Term) {
  match term.shape {
    :number(n) => @out.add(if n.negative { "(- {n.abs()})" } else { "{n}" })
    :truth(is_true) => @out.add("{is_true}")
    :variable(variable) => @out.add(bound_symbol(variable))
    :value(value) => {
      @values.add(value)
      @out.add(value_symbol(value))
    }
    :apply(operator, operands) => @write_application(operator, operands)
    :quantify(quantifier, bound, body) => {
      word = if quantifier is :for_all { "forall" } else { "exists" }
      @out.add("({word} (({bound_symbol(bound)} {sort_symbol(bound.sort)})) ")
      @write(body)
      @out.add(")")
    }
  }
}

fn Writer.write_application(edit self, operator: Operator, operands: [Term]) {
  if operator is :call(function) { @functions.add(function) }

  // In SMT-LIB, `and` and `or` need two operands, and a call with none has no parentheses.
  match (operator, operands) {
    (:all_of, []) => @out.add("true")
    (:any_of, []) => @out.add("false")
    (:all_of | :any_of, [only]) => @write(only)
    (_, []) => @out.add(operator_symbol(operator))
    else => {
      @out.add("({operator_symbol(operator)}")
      for operand in operands {
        @out.add(" ")
        @write(operand)
      }

      @out.add(")")
    }
  }
}

fn Writer.declarations(self) -> Text {
  var out = ""
  for function in @functions {
    parameters = function.parameters.map(sort => sort_symbol(sort)).join(" ")
    returns = sort_symbol(function.returns)
    out.add("(declare-fun {function_symbol(function)} ({parameters}) {returns})\n")
  }

  for value in @values {
    out.add("(declare-const {value_symbol(value)} {sort_symbol(value.variable.sort)})\n")
  }

  out
}

table sort_symbol(sort: Sort) -> Str {
  :integer => "Int"
  :boolean => "Bool"
  :array   => "(Array Int Int)"
}

fn operator_symbol(operator: Operator) -> Text {
  match operator {
    :add => "+"
    :subtract | :negate => "-"
    :multiply => "*"
    :divide => "div"
    :modulo => "mod"
    :equal => "="
    :unequal => "distinct"
    :less => "<"
    :at_most => "<="
    :greater => ">"
    :at_least => ">="
    :opposite => "not"
    :all_of => "and"
    :any_of => "or"
    :implies => "=>"
    :if_else => "ite"
    :item => "select"
    :with_item => "store"
    :call(function) => function_symbol(function)
  }
}

// The suffixes keep the three kinds of name apart from each other, and from the solver's own.
fn value_symbol(value: Value) -> Text { "{escaped(value.variable.name)}@{value.version}" }

fn bound_symbol(variable: Variable) -> Text { "{escaped(variable.name)}@bound" }

fn function_symbol(function: Function) -> Text { "{escaped(function.name)}@fn" }

// Gives each name a different spelling that a symbol can start with. Quoting with |…| wouldn't do,
// since it has no way to write a | or a backslash.
fn escaped(name: Str) -> Text {
  if name.is_empty() { return "%" }

  var out = ""
  for at, byte in name.bytes {
    if byte.is_letter() or byte == '_' or (byte.is_digit() and at > 0) {
      out.push_char(Char(byte))
    } else {
      out.add("%{Int(byte).hex(2)}")
    }
  }

  out
}
