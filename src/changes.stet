// Tells the variables that a loop changes from those that it only writes on its way out.

import ../program { Jump, Statement }
import ./versions { Versions, merged, writes_of }

// The variables that a loop with this body writes, but on no path that comes back to its test.
pub fn kept_by(body: [Statement]) -> Versions {
  // A break of this loop never comes back, and the loops around it don't matter here.
  var breaks_return: List<Bool> = [false]
  Flow { changed, leaving, .. } = block_flow(body, true, edit breaks_return)
  leaving.without(changed)
}

// What the paths through some statements do. A path returns if it comes back to the test of any
// loop around them, as far out as the one that's being judged.
data Flow {
  passes: Bool = true,             // Whether a path gets past the statements.
  levels: Int = 0,                 // The most levels of any jump by which a path returns.
  changed: Versions = Versions(),  // The writes that are on a path that returns.
  leaving: Versions = Versions(),  // All the other writes.
}

// `end_returns` says whether a path can return from the end of the block. `breaks_return` says the
// same of the place after each loop around it, from the outermost inward, and is left as it was.
fn block_flow(block: [Statement], end_returns: Bool, edit breaks_return: List<Bool>) -> Flow {
  var rest = Flow {}
  for statement in reverse block {
    rest_returns = rest.levels > 0 or (rest.passes and end_returns)
    first = statement_flow(statement, rest_returns, edit breaks_return)
    if not first.passes { rest = rest.cut_off() }
    rest = combined(first.passes and rest.passes, first, rest)
  }

  rest
}

fn statement_flow(statement: Statement, end_returns: Bool, edit breaks_return: List<Bool>) -> Flow {
  match statement.action {
    :assign(_, _) | :choose(_) => if end_returns {
      Flow { changed: writes_of(statement) }
    } else {
      Flow { leaving: writes_of(statement) }
    }
    :assume(_) | :assert(_) => Flow {}
    :branch(_, then, otherwise) => {
      then_flow = block_flow(then, end_returns, edit breaks_return)
      otherwise_flow = block_flow(otherwise, end_returns, edit breaks_return)
      combined(then_flow.passes or otherwise_flow.passes, then_flow, otherwise_flow)
    }
    :while_loop(_, _, body) => {
      breaks_return.push(end_returns)
      turn = block_flow(body, true, edit breaks_return)
      _ = breaks_return.pop()

      // Coming back to this inner test only counts if a path can go on from there to an outer one.
      if not end_returns and turn.levels <= 1 { return turn.cut_off() }
      Flow { ..turn, passes: true, levels: max(turn.levels - 1, 0) }
    }
    :jump(jump) => Flow { passes: false, levels: returning_levels(jump, breaks_return) }
  }
}

// The jump's levels if a path can return from where it lands, and otherwise 0.
fn returning_levels(jump: Jump, breaks_return: [Bool]) -> Int {
  loops = breaks_return.size
  match jump {
    :continue_loop(levels) if 1 <= levels <= loops => levels
    :break_loop(levels) if 1 <= levels <= loops and breaks_return[loops - levels] => levels
    else => 0
  }
}

// The flow of statements that turn out to be on no path that returns.
fn Flow.cut_off(take self) -> Flow { Flow { leaving: merged(@changed, @leaving, :larger) } }

fn combined(passes: Bool, take a: Flow, take b: Flow) -> Flow {
  Flow {
    passes,
    levels: max(a.levels, b.levels),
    changed: merged(a.changed, b.changed, :larger),
    leaving: merged(a.leaving, b.leaving, :larger),
  }
}
