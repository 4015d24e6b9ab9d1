// The lemmas behind the bound on a claim's size.

import ../../logic { Variable }
import ../../program { Statement }
import ../steps { Step }
import ../definitions/contents { has_break }
import ../definitions/problems { has_stray_jump }
import ../definitions/sizes {
  block_size, breakable_loops_in, breakable_loops_of, jumps_in, jumps_of, statement_size,
}
import ../passes/writes { Writes }
import ./loop_rule { Loop }
import ./step_sizes { peak_in, peak_join }

// The most that a block's steps may add to a claim. `limit` bounds what one jump shows or hands
// over, and how many variables one loop keeps.
pub spec fn allowance_in(block: [Statement], limit: Int) -> Int {
  claim result == 6 * block_size(block) + (jumps_in(block) + 3 * breakable_loops_in(block)) * limit

  if block.size == 0 { return 0 }
  allowance_of(block[0], limit) + allowance_in(block[1..], limit)
}

pub spec fn allowance_of(statement: Statement, limit: Int) -> Int {
  6 * statement_size(statement) + (jumps_of(statement) + 3 * breakable_loops_of(statement)) * limit
}

// Only a loop with a break puts its last turn and its copies in the same claim. So the copies of
// nested loops don't add up unless they have breaks.
pub proof fn loop_is_small(parts: Loop, entry: [Step], rest: [Step], is_breakable: Bool) {
  spec turn = peak_in(parts.turn_start) + peak_in(parts.body) + peak_in(parts.turn_end)
  spec by_test = peak_in(parts.copies) + peak_in(parts.test_is_false)

  require parts.ends_with(rest, is_breakable)

  claim peak_in(entry + rest)
    <= peak_in(entry) + if is_breakable { 3 + turn + by_test } else { max(turn, by_test) }

  peak_join(parts.body, parts.turn_end)
  peak_join(parts.turn_start, parts.body + parts.turn_end)
  peak_join(parts.copies, parts.test_is_false)
  if not is_breakable { peak_join([rest[0]], parts.by_test()) }
  peak_join(entry, rest)
}

pub proof fn kept_are_few(kept: Set<Variable>, writes: Writes) {
  require every variable in kept { writes.get(variable) > 0 }
  claim kept.size <= writes.counts.size

  // Each variable that's kept is a different one of those that are written.
  pigeonhole(kept.keys(), variable => variable, writes.counts.keys())
}

// So a task that's flattened has a loop with a break, which the bound then allows for.
pub proof fn breaks_are_in_loops(block: [Statement]) {
  require every source: Text { not has_stray_jump(block, 0, source) }
  claim has_break(block) == (breakable_loops_in(block) > 0)

  if block.size > 0 {
    breaks_are_in_loops(block[1..])
    match block[0].action {
      :assign(_, _) | :choose(_) | :assume(_) | :assert(_) => {}
      :jump(_) => prove not has_stray_jump(block, 0, block[0].source)
      :branch(_, then, otherwise) => {
        breaks_are_in_loops(then)
        breaks_are_in_loops(otherwise)
      }
      :while_loop(_, _, body) => breaks_are_jumps(body)
    }
  }
}

pub proof fn breaks_are_jumps(block: [Statement]) {
  claim if has_break(block) { jumps_in(block) > 0 } else { breakable_loops_in(block) == 0 }

  if block.size > 0 {
    breaks_are_jumps(block[1..])
    match block[0].action {
      :assign(_, _) | :choose(_) | :assume(_) | :assert(_) | :jump(_) => {}
      :branch(_, then, otherwise) => {
        breaks_are_jumps(then)
        breaks_are_jumps(otherwise)
      }
      :while_loop(_, _, body) => breaks_are_jumps(body)
    }
  }
}
