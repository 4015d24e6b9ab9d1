// Sources and names come from the script that's being checked, so they may hold anything.

import ../backward { Claim, Problem }
import ../logic { Function, TermError, boolean, truth }
import ../smt
import ./samples { claim_about, uses_of_name }

test "no kind of line break in a source can start a line of its own" {
  line_break = each("\u{b}", "\u{c}", "\u{85}", "\u{2028}", "\u{2029}")
  shown = Claim { kind: :goal, source: "a{line_break}given false", givens: [], goal: truth(false) }
  expect "{shown}" == "a given false: the goal holds at the end\n  show false"
}

test "a name can't break its line, or turn the rest of it around" {
  expect "{boolean("p\u{2028}q\u{202e}")}" == `"p\u2028q\u202e"`
}

test "one loop without an invariant is reported on one line" {
  expect "{Problem.missing_invariants(["a.sh:1\nb.sh:2"])}"
    == "a.sh:1 b.sh:2: this loop has no invariant"
}

// Everything that the package writes, with this text as each source and each name.
fn printouts(text: Str) -> List<Text> {
  made = Claim { ..claim_about(uses_of_name(text)), source: text }
  at_jump = Claim { ..made, kind: :failure_goal, jump: text }
  function = Function { name: text, parameters: [:integer], returns: :integer }
  [
    made.label(),
    "{made}",
    "{at_jump}",
    smt.script([made, at_jump]),
    "{Problem.missing_invariants([text, text])}",
    "{Problem.name_conflict(text, text)}",
    "{Problem.intermediate_value(text)}",
    "{Problem.too_deep(text)}",
    "{Problem.too_large(text)}",
    "{Problem.no_such_loop(text)}",
    "{TermError.wrong_operands(:call(function), [])}",
  ]
}

// The characters that a terminal, an editor or a solver acts on instead of showing.
fn controls_in(text: Str) -> List<Char> { text.char_list().filter(c => c.is_unsafe_to_print()) }

fn expect_same_layout(text: Str) {
  expect printouts(text).map(out => controls_in(out)) == printouts("x").map(out => controls_in(out))
}

test "whatever a source or a name holds, the package alone lays out what it writes" (text: Text) {
  expect_same_layout(text)
}

test "no control character gets through" {
  for code in 0..=0x10ffff {
    if Char.of(u32(code)) is some(c) and c.is_unsafe_to_print() { expect_same_layout("x{c}y") }
  }
}
