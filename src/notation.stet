// Writes terms, names and sources for a person to read.

import json
import ../logic { Operator, Term }

// How tightly a term holds together, from the loosest to the tightest.
type Level =
  | open_ended
  | implication
  | disjunction
  | conjunction
  | negation
  | comparison
  | sum
  | product
  | signed
  | atom

const name_bytes = ascii_set_where(c => c is 'a'..='z' | 'A'..='Z' | '0'..='9' | '_')

const keywords: List<Text> = [
  "true", "false", "not", "and", "or", "implies", "if", "then", "else", "for", "all", "exists",
]

pub fn text_of(term: Term) -> Text {
  var out = ""
  write(edit out, term, :open_ended)
  out
}

// Puts the term in parentheses if it's looser than `needed`.
fn write(edit out: Text, term: Term, needed: Level) {
  is_loose = Int(level_of(term)) < Int(needed)
  if is_loose { out.add("(") }

  match term.shape {
    :number(n) => out.add(n.decimal())
    :truth(is_true) => out.add("{is_true}")
    :variable(variable) => out.add(name_text(variable.name))
    :value(value) => out.add("{name_text(value.variable.name)}@{value.version}")
    :apply(operator, operands) => write_application(edit out, operator, operands)
    :quantify(quantifier, bound, body) => {
      words = if quantifier is :for_all { "for all" } else { "exists" }
      out.add("{words} {bound.sort} {name_text(bound.name)}: ")
      write(edit out, body, :open_ended)
    }
  }

  if is_loose { out.add(")") }
}

fn write_application(edit out: Text, operator: Operator, operands: [Term]) {
  match operator {
    :add => write_infix(edit out, operands, " + ", :sum, :product)
    :subtract => write_infix(edit out, operands, " - ", :sum, :product)
    :multiply => write_infix(edit out, operands, " * ", :product, :signed)
    :divide => write_infix(edit out, operands, " / ", :product, :signed)
    :modulo => write_infix(edit out, operands, " % ", :product, :signed)
    :equal => write_infix(edit out, operands, " == ", :sum, :sum)
    :unequal => write_infix(edit out, operands, " != ", :sum, :sum)
    :less => write_infix(edit out, operands, " < ", :sum, :sum)
    :at_most => write_infix(edit out, operands, " <= ", :sum, :sum)
    :greater => write_infix(edit out, operands, " > ", :sum, :sum)
    :at_least => write_infix(edit out, operands, " >= ", :sum, :sum)
    :implies => write_infix(edit out, operands, " implies ", :disjunction, :disjunction)
    :all_of if operands.is_empty() => out.add("true")
    :all_of => write_infix(edit out, operands, " and ", :negation, :negation)
    :any_of if operands.is_empty() => out.add("false")
    :any_of => write_infix(edit out, operands, " or ", :negation, :negation)
    :negate => write_after(edit out, "-", operands[0], :atom)
    :opposite => write_after(edit out, "not ", operands[0], :atom)
    :if_else => {
      write_after(edit out, "if ", operands[0], :implication)
      write_after(edit out, " then ", operands[1], :implication)
      write_after(edit out, " else ", operands[2], :open_ended)
    }
    :item | :with_item => {
      write(edit out, operands[0], :atom)
      out.add("[")
      write_infix(edit out, operands[1..], " := ", :implication, :implication)
      out.add("]")
    }
    :call(function) => {
      out.add("{name_text(function.name)}(")
      write_infix(edit out, operands, ", ", :implication, :implication)
      out.add(")")
    }
  }
}

fn write_after(edit out: Text, prefix: Str, term: Term, needed: Level) {
  out.add(prefix)
  write(edit out, term, needed)
}

fn write_infix(edit out: Text, operands: [Term], separator: Str, first: Level, later: Level) {
  for at, operand in operands {
    if at == 0 {
      write(edit out, operand, first)
    } else {
      write_after(edit out, separator, operand, later)
    }
  }
}

fn level_of(term: Term) -> Level {
  match term.shape {
    :number(n) => if n.negative { :signed } else { :atom }
    :truth(_) | :variable(_) | :value(_) => :atom
    :apply(operator, _) => operator_level(operator)
    :quantify(_, _, _) => :open_ended
  }
}

fn operator_level(operator: Operator) -> Level {
  match operator {
    :if_else => :open_ended
    :implies => :implication
    :any_of => :disjunction
    :all_of => :conjunction
    :opposite => :negation
    :equal | :unequal | :less | :at_most | :greater | :at_least => :comparison
    :add | :subtract => :sum
    :multiply | :divide | :modulo => :product
    :negate => :signed
    :item | :with_item | :call(_) => :atom
  }
}

// A name is quoted if it could be read as anything else, as `x@1`, `a + b` and `true` could.
pub fn name_text(name: Str) -> Text {
  is_word =
    name.get(0) is some(first) and not first.is_digit() and name.skip(0, name_bytes) == name.size
  if is_word and not keywords.has(name) { name } else { quoted(name) }
}

// A JSON string. JSON itself only escapes the control characters that come before a space.
fn quoted(name: Str) -> Text {
  var out = ""
  for c in json.encode(name).chars {
    if c.is_unsafe_to_print() {
      for unit in "{c}".to_utf16() { out.add("\\u{Int(unit).hex(4)}") }
    } else {
      out.push_char(c)
    }
  }

  out
}

// One line that says something about a source.
pub fn line_about(source: Str, remark: Str) -> Text { "{on_one_line(source)}: {remark}" }

// After a line break or another control character, the rest of a source could pass for a given in a
// claim, or for a command in a solver's script.
pub fn on_one_line(source: Str) -> Text {
  var out = ""
  for c in source.chars {
    out.push_char(if c.is_unsafe_to_print() { ' ' } else { c })
  }

  out
}
