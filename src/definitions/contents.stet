// Whether a block has a loop or a break in it, at any depth.

import ../../program { Statement }

pub spec fn has_break(block: [Statement]) -> Bool {
  block.any(statement => match statement.action {
    :branch(_, then, otherwise) => has_break(then) or has_break(otherwise)
    :while_loop(_, _, body) => has_break(body)
    else => statement.action is :jump(:break_loop(_))
  })
}

pub spec fn has_loop(block: [Statement]) -> Bool {
  block.any(statement => match statement.action {
    :assign(_, _) | :choose(_) | :assume(_) | :assert(_) | :jump(_) => false
    :branch(_, then, otherwise) => has_loop(then) or has_loop(otherwise)
    :while_loop(_, _, _) => true
  })
}
