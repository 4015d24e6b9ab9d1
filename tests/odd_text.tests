// Sources and names come from the script that's being checked, so they may hold anything.

import ../backward { Claim, Problem }
import ../logic { boolean, truth }

test "no kind of line break in a source can start a line of its own" {
  line_break = each("\u{b}", "\u{c}", "\u{85}", "\u{2028}", "\u{2029}")
  shown = Claim { kind: :goal, source: "a{line_break}given false", givens: [], goal: truth(false) }
  expect "{shown}" == "a given false: the goal holds at the end\n  show false"
}

test "a name can't break its line, or turn the rest of it around" {
  expect "{boolean("p\u{2028}q\u{202e}")}" == `"p\u2028q\u202e"`
}

test "one loop without an invariant is reported on one line" {
  expect "{Problem.missing_invariants(["a.sh:1\nb.sh:2"])}"
    == "a.sh:1 b.sh:2: this loop has no invariant"
}
