// What `pull_back` has to know about a loop's body before it goes in.

import ../../logic { Value, Variable }
import ../../program { Statement }
import ../definitions/contents { has_break }
import ../definitions/paths { is_kept, is_written }
import ../definitions/sizes { jumps_in, writers_in }
import ../lemmas/bounds { kept_are_few }
import ../lemmas/written { counted_is_written, keeping_needs_a_jump }
import ./changes { kept_by }
import ./versions { Versions }
import ./writes { Writes, count_in, writes_in }

// A loop is breakable if there's a break anywhere in it, even one that only leaves an inner loop.
pub data Survey { writes: Writes, kept: Set<Variable>, is_breakable: Bool }

pub fn survey_of(body: [Statement]) -> Survey {
  claim result.is_of(body)

  has_jumps = contains_jump(body)
  kept = if has_jumps { kept_by(body) } else { Set<Variable>() }
  prove every v: Variable {
    kept.has(v) == is_kept(body, v) and (count_in(body, v) > 0) == is_written(body, v)
  } by {
    counted_is_written(body, v)
    if not has_jumps { keeping_needs_a_jump(body, v) }
  }

  writes = writes_in(body)
  proof kept_are_few(kept, writes)
  Survey { writes, kept, is_breakable: has_jumps and contains_break(body) }
}

// The values at these versions of the variables that the loop keeps.
pub fn Survey.kept_values(self, versions: Versions) -> List<Value> {
  claim result.size == @kept.size
  claim every v: Variable { result.has(versions.value(v)) == @kept.has(v) }
  claim every at, value in result {
    @kept.has(value.variable)
      and value == versions.value(value.variable)
      and not result[..at].has(value)
  }

  versions.values_of(@kept.keys())
}

// True if there's a jump of any kind, at any depth.
fn contains_jump(block: [Statement]) -> Bool {
  claim result == (jumps_in(block) > 0)
  claim result or not has_break(block)

  block.any(statement => match statement.action {
    :branch(_, then, otherwise) => contains_jump(then) or contains_jump(otherwise)
    :while_loop(_, _, body) => contains_jump(body)
    else => statement.action is :jump(_)
  })
}

// True if there's a break at any depth, whichever loop it leaves.
pub fn contains_break(block: [Statement]) -> Bool {
  claim result == has_break(block)

  block.any(statement => match statement.action {
    :branch(_, then, otherwise) => contains_break(then) or contains_break(otherwise)
    :while_loop(_, _, body) => contains_break(body)
    else => statement.action is :jump(:break_loop(_))
  })
}

pub spec fn Survey.is_of(self, body: [Statement]) -> Bool {
  @is_breakable == has_break(body)
    and @kept.size <= @writes.counts.size <= writers_in(body)
    and every v: Variable {
      @kept.has(v) == is_kept(body, v)
        and @writes.get(v) == count_in(body, v)
        and (count_in(body, v) > 0) == is_written(body, v)
    }
}
