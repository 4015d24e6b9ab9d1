// The lemmas that show that `pull_back` only defines fresh values, since versions only grow.

import ../../logic { Value }
import ../steps { Step }
import ../passes/versions { Versions }
import ./loop_rule { Loop, are_copies }
import ./mentions { is_fresh_in, steps_define, steps_mention }
import ./records { in_order }

// True if the steps define only versions that come after `before`, and mention none past `after`.
pub spec fn is_numbered(steps: [Step], before: Versions, after: Versions) -> Bool {
  in_order(before, after) and every value: Value {
    is_fresh_in(steps, value)
      and (not steps_define(steps, value) or value.version > before.get(value.variable))
      and (not steps_mention(steps, value) or value.version <= after.get(value.variable))
  }
}

pub proof fn numbered_join(
  before: Versions,
  first: [Step],
  middle: Versions,
  second: [Step],
  after: Versions,
) {
  spec both = first + second

  require is_numbered(first, before, middle), is_numbered(second, middle, after)

  claim is_numbered(both, before, after)
}

pub proof fn numbered_copies(parts: Loop, kept: [Value]) {
  require are_copies(parts.copies, kept, parts.before)
  require in_order(parts.before, parts.end), in_order(parts.end, parts.after)
  require every at, value in kept {
    value == parts.after.value(value.variable)
      and value.version > parts.end.get(value.variable)
      and not kept[..at].has(value)
  }

  claim is_numbered(parts.copies, parts.end, parts.after)
}

pub proof fn numbered_loop(parts: Loop, entry: [Step], rest: [Step], is_breakable: Bool) {
  require parts.ends_with(rest, is_breakable), in_order(parts.before, parts.head)
  require every value in parts.exit { value == parts.after.value(value.variable) }
  require is_numbered(entry, parts.before, parts.before),
    is_numbered(parts.turn_start, parts.head, parts.head),
    is_numbered(parts.body, parts.head, parts.end),
    is_numbered(parts.turn_end, parts.end, parts.end),
    is_numbered(parts.copies, parts.end, parts.after),
    is_numbered(parts.test_is_false, parts.after, parts.after)
  claim is_numbered(entry + rest, parts.before, parts.after)

  // The parts are joined from the inside out.
  numbered_join(parts.head, parts.body, parts.end, parts.turn_end, parts.end)
  numbered_join(parts.head, parts.turn_start, parts.head, parts.body + parts.turn_end, parts.end)
  numbered_join(parts.end, parts.copies, parts.after, parts.test_is_false, parts.after)
  if not is_breakable {
    numbered_join(parts.before, [rest[0]], parts.end, parts.by_test(), parts.after)
  }

  numbered_join(parts.before, entry, parts.before, rest, parts.after)
}
