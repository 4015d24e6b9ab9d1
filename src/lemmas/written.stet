// The lemmas that tie together the ways of saying that a block writes a variable: by its count of
// versions, by its paths and by the names that it uses.

import ../../logic { Variable }
import ../../program { Statement }
import ../definitions/paths { can_end, can_write, is_written }
import ../definitions/problems { block_uses }
import ../definitions/sizes { jumps_in }
import ../passes/writes { count_in, count_of }

pub proof fn counted_is_written(block: [Statement], variable: Variable) {
  claim (count_in(block, variable) > 0) == is_written(block, variable)

  prove every statement in block {
    (count_of(statement, variable) > 0) == is_written([statement], variable)
  } by {
    match statement.action {
      :assign(_, _) | :choose(_) | :assume(_) | :assert(_) | :jump(_) => {}
      :branch(_, then, otherwise) => {
        counted_is_written(then, variable)
        counted_is_written(otherwise, variable)
      }
      :while_loop(_, _, body) => counted_is_written(body, variable)
    }
  }
}

// A loop without a jump changes all that it writes.
pub proof fn keeping_needs_a_jump(block: [Statement], variable: Variable) {
  require jumps_in(block) == 0
  claim can_end(block, :onward)
  claim can_write(block, variable, :onward) == is_written(block, variable)

  if block.size > 0 {
    keeping_needs_a_jump(block[1..], variable)
    match block[0].action {
      :assign(_, _) | :choose(_) | :assume(_) | :assert(_) | :jump(_) => {}
      :branch(_, then, otherwise) => {
        keeping_needs_a_jump(then, variable)
        keeping_needs_a_jump(otherwise, variable)
      }
      :while_loop(_, _, body) => keeping_needs_a_jump(body, variable)
    }
  }
}

pub proof fn unused_is_unwritten(block: [Statement], variable: Variable) {
  claim count_in(block, variable) == 0 or block_uses(block, :variable(variable))

  prove every statement in block {
    count_of(statement, variable) == 0 or block_uses([statement], :variable(variable))
  } by {
    match statement.action {
      :assign(_, _) | :choose(_) | :assume(_) | :assert(_) | :jump(_) => {}
      :branch(_, then, otherwise) => {
        unused_is_unwritten(then, variable)
        unused_is_unwritten(otherwise, variable)
      }
      :while_loop(_, _, body) => unused_is_unwritten(body, variable)
    }
  }
}
