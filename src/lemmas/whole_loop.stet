// The lemma that `pull_back_loop` cites. If each part of a loop is right, then so is the whole:
// it's sound, fair and numbered, and it has the right labels and size.

import ../../backward { Kind }
import ../../logic { Term, Value, Variable }
import ../../program { Condition, Statement }
import ../steps { Step }
import ../definitions/contents { has_break }
import ../definitions/labels { block_labels, condition_labels, statement_labels }
import ../definitions/paths { is_kept }
import ../definitions/sizes {
  breakable_loops_in, breakable_loops_of, conditions_size, size_of, statement_size, writers_in,
}
import ../passes/context { Context }
import ../passes/versions { Versions }
import ./bounds { allowance_in, allowance_of, loop_is_small }
import ./converse {
  asks_only, covers, gives_all, gives_outcome, is_fair, is_fair_one, loop_is_fair,
}
import ./loop_rule { Loop, are_copies, checks, copies_keep, loop_rule, supposes_test }
import ./numbering { is_numbered, numbered_copies, numbered_loop }
import ./rules { is_sound, is_sound_one }
import ./step_labels { labels_join, steps_labels }
import ./step_sizes { breakables_in, peak_in }

// `kept` has the values after the loop of the variables that it keeps.
pub proof fn loop_is_right(
  statement: Statement,
  context: Context,
  inner: Context,
  parts: Loop,
  kept: [Value],
  entry: [Step],
  rest: [Step],
) {
  spec steps = entry + rest

  require context.has_room_for(statement_size(statement))
  require statement.action is :while_loop(test, invariants, body)
    and inner.is_inside(context, invariants, parts.exit)
    and inner.duties() == context.duties().inside(invariants)
    and parts.is_numbered_for(body)
    and parts.ends_with(rest, has_break(body))
    and (covers(parts, body) or not has_break(body))
    and are_right_checks(entry, :invariant_on_entry, invariants, parts.before)
    and are_right_givens(parts.turn_start, invariants, test, true, parts.head)
    and has_right_body(parts, body, inner)
    and are_right_checks(parts.turn_end, :invariant_preserved, invariants, parts.end)
    and has_right_copies(parts, body, kept)
    and are_right_givens(parts.test_is_false, invariants, test, false, parts.after)

  claim is_sound_one(statement, context, parts.before, steps, parts.after)
  claim is_fair_one(statement, context, parts.before, steps, parts.after)
  claim is_numbered(steps, parts.before, parts.after)
  claim steps_labels(steps) == statement_labels(statement, context.duties())
  claim peak_in(steps) <= allowance_of(statement, context.jump_size())
  claim breakables_in(steps) == breakable_loops_of(statement)

  if statement.action is :while_loop(_, _, body) {
    copies_keep(parts, body, kept)
    loop_rule(statement, context, inner, parts, entry, rest)
    loop_is_fair(statement, context, inner, parts, entry, rest)
    numbered_copies(parts, kept)
    numbered_loop(parts, entry, rest, has_break(body))
    loop_adds_up(parts, entry, rest, has_break(body))
    loop_is_small(parts, entry, rest, has_break(body))
  }
}

proof fn loop_adds_up(parts: Loop, entry: [Step], rest: [Step], is_breakable: Bool) {
  require parts.ends_with(rest, is_breakable)
  require is_plain(parts.turn_start), is_plain(parts.copies), is_plain(parts.test_is_false)
  require breakables_in(entry) == 0, breakables_in(parts.turn_end) == 0
  claim steps_labels(entry + rest)
    == steps_labels(entry) + steps_labels(parts.body) + steps_labels(parts.turn_end)
  claim breakables_in(entry + rest) == breakables_in(parts.body) + Int(is_breakable)

  labels_join(parts.body, parts.turn_end)
  labels_join(parts.turn_start, parts.body + parts.turn_end)
  labels_join(parts.copies, parts.test_is_false)
  if not is_breakable { labels_join([rest[0]], parts.by_test()) }
  labels_join(entry, rest)
  prove breakables_in(parts.turn()) == breakables_in(parts.body)
    and breakables_in(parts.by_test()) == 0
}

// True if the steps have no claims, and no breakable loops.
spec fn is_plain(steps: [Step]) -> Bool { steps_labels(steps) == [] and breakables_in(steps) == 0 }

spec fn are_right_checks(
  steps: [Step],
  kind: Kind,
  invariants: [Condition],
  versions: Versions,
) -> Bool {
  checks(steps, invariants, versions)
    and asks_only(steps, kind, none, invariants, versions)
    and is_numbered(steps, versions, versions)
    and steps_labels(steps) == condition_labels(kind, none, invariants)
    and peak_in(steps) <= conditions_size(invariants)
    and breakables_in(steps) == 0
}

spec fn are_right_givens(
  steps: [Step],
  invariants: [Condition],
  test: Term,
  outcome: Bool,
  versions: Versions,
) -> Bool {
  supposes_test(steps, invariants, test, outcome, versions)
    and gives_all(steps, invariants, versions)
    and gives_outcome(steps, test, outcome, versions)
    and is_numbered(steps, versions, versions)
    and peak_in(steps) <= conditions_size(invariants) + size_of(test) + 1
    and is_plain(steps)
}

spec fn has_right_body(parts: Loop, body: [Statement], inner: Context) -> Bool {
  is_sound(body, inner, parts.head, parts.body, parts.end)
    and is_fair(body, inner, parts.head, parts.body, parts.end)
    and is_numbered(parts.body, parts.head, parts.end)
    and steps_labels(parts.body) == block_labels(body, inner.duties())
    and peak_in(parts.body) <= allowance_in(body, inner.jump_size())
    and breakables_in(parts.body) == breakable_loops_in(body)
}

spec fn has_right_copies(parts: Loop, body: [Statement], kept: [Value]) -> Bool {
  are_copies(parts.copies, kept, parts.before)
    and peak_in(parts.copies) <= 3 * writers_in(body)
    and is_plain(parts.copies)
    and (every at, value in kept {
      is_kept(body, value.variable)
        and value == parts.after.value(value.variable)
        and not kept[..at].has(value)
    })
    and every variable: Variable {
      if is_kept(body, variable) { kept.has(parts.after.value(variable)) }
    }
}
