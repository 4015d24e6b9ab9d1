// Which variables a loop changes, going by its statements alone. On a path, any test may go either
// way, and only a jump cuts it short.

import ../../logic { Variable }
import ../../program { Jump, Statement }

// How a path gets out of some statements: past their end, or by a jump with so many levels left.
pub spec type Way = onward | breaks(Int) | continues(Int) | stops

pub spec fn way_of(jump: Jump) -> Way {
  match jump {
    :break_loop(levels) => :breaks(levels)
    :continue_loop(levels) => :continues(levels)
    :finish_run | :fail_run => :stops
  }
}

// The way out of a loop's body that gets out of the loop in this way.
pub spec fn Way.inside_loop(self) -> Way {
  match self {
    :onward => :breaks(1)
    :breaks(levels) if levels >= 1 => :breaks(levels + 1)
    :continues(levels) if levels >= 1 => :continues(levels + 1)
    else => self
  }
}

// True if a path through a loop's body writes the variable, and comes back to the loop's test.
pub spec fn is_changed(body: [Statement], variable: Variable) -> Bool {
  can_write(body, variable, :onward) or can_write(body, variable, :continues(1))
}

// True if a loop's body writes the variable, but doesn't change it.
pub spec fn is_kept(body: [Statement], variable: Variable) -> Bool {
  is_written(body, variable) and not is_changed(body, variable)
}

pub spec fn is_written(block: [Statement], variable: Variable) -> Bool {
  block.any(statement => match statement.action {
    :assign(written, _) | :choose(written) => written == variable
    :assume(_) | :assert(_) | :jump(_) => false
    :branch(_, then, otherwise) => is_written(then, variable) or is_written(otherwise, variable)
    :while_loop(_, _, body) => is_written(body, variable)
  })
}

// True if a path gets out of the block in this way.
pub spec fn can_end(block: [Statement], way: Way) -> Bool {
  if block.size == 0 { return way is :onward }
  (way is not :onward and can_end_one(block[0], way))
    or (can_end_one(block[0], :onward) and can_end(block[1..], way))
}

pub spec fn can_end_one(statement: Statement, way: Way) -> Bool {
  match statement.action {
    :assign(_, _) | :choose(_) | :assume(_) | :assert(_) => way is :onward
    :branch(_, then, otherwise) => can_end(then, way) or can_end(otherwise, way)
    :while_loop(_, _, body) => way is :onward or can_end(body, way.inside_loop())
    :jump(jump) => way == way_of(jump)
  }
}

// True if a path writes the variable, and then gets out of the block in this way.
pub spec fn can_write(block: [Statement], variable: Variable, way: Way) -> Bool {
  claim if result { can_end(block, way) and is_written(block, variable) }

  if block.size == 0 { return false }
  (way is not :onward and can_write_one(block[0], variable, way))
    or (can_write_one(block[0], variable, :onward) and can_end(block[1..], way))
    or (can_end_one(block[0], :onward) and can_write(block[1..], variable, way))
}

pub spec fn can_write_one(statement: Statement, variable: Variable, way: Way) -> Bool {
  claim if result {
    can_end_one(statement, way) and is_written([statement], variable)
  }

  match statement.action {
    :assign(written, _) | :choose(written) => written == variable and way is :onward
    :assume(_) | :assert(_) | :jump(_) => false
    :branch(_, then, otherwise) =>
      can_write(then, variable, way) or can_write(otherwise, variable, way)
    // The write is either in the turn that gets out, or in one before the path's last test.
    :while_loop(_, _, body) => can_write(body, variable, way.inside_loop())
      or (is_changed(body, variable) and (way is :onward or can_end(body, way.inside_loop())))
  }
}
