// Tells the variables that a loop changes from those that it only writes on its way out.
//
// Here a place is live if a path from it returns, which means that it comes back to the test of a
// loop around it, as far out as the one that's being judged. See liveness.stet.

import ../../logic { Variable }
import ../../program { Jump, Statement }
import ../definitions/paths {
  Way, can_end, can_end_one, can_write, can_write_one, is_kept, is_written, way_of,
}
import ./liveness { Landings, lands_live }

// The variables that a loop with this body writes, but on no path that comes back to its test.
pub fn kept_by(body: [Statement]) -> Set<Variable> {
  claim every variable: Variable { result.has(variable) == is_kept(body, variable) }

  // A break of this loop never comes back, and the loops around it don't matter here.
  var landings: Landings = [false]
  flow = block_flow(body, true, edit landings)

  // Claims list these in the set's order, which `difference` would change.
  var kept = take flow.leaving
  for variable in flow.changed { kept.swap_remove(variable) }
  kept
}

// What the paths through some statements do.
data Flow {
  passes: Bool = true,             // Whether a path gets past the statements.
  levels: Int = 0,                 // The most levels of any jump by which a path returns.
  changed: Set<Variable> = Set(),  // The variables that are written in a live place.
  leaving: Set<Variable> = Set(),  // Those that are written in a dead one.
}

fn block_flow(block: [Statement], is_end_live: Bool, edit landings: Landings) -> Flow {
  claim landings == old landings
  claim result.is_of(block, Outlook { is_end_live, landings })

  spec outlook = Outlook { is_end_live, landings }
  var rest = Flow {}
  for at, statement in reverse block {
    invariant landings == old landings
    invariant rest.is_of(block[at..], outlook)

    is_rest_live = rest.levels > 0 or (rest.passes and is_end_live)
    first = statement_flow(statement, is_rest_live, edit landings)
    if not first.passes { rest = rest.cut_off() }
    rest = combined(first.passes and rest.passes, first, rest)
  }

  rest
}

fn statement_flow(statement: Statement, is_end_live: Bool, edit landings: Landings) -> Flow {
  claim landings == old landings
  claim result.is_of_one(statement, Outlook { is_end_live, landings })

  match statement.action {
    :assign(written, _) | :choose(written) => if is_end_live {
      prove can_write_one(statement, written, :onward)
      Flow { changed: Set.of([written]) }
    } else {
      Flow { leaving: Set.of([written]) }
    }
    :assume(_) | :assert(_) => Flow {}
    :branch(_, then, otherwise) => {
      then_flow = block_flow(then, is_end_live, edit landings)
      otherwise_flow = block_flow(otherwise, is_end_live, edit landings)
      combined(then_flow.passes or otherwise_flow.passes, then_flow, otherwise_flow)
    }
    :while_loop(_, _, body) => {
      landings.push(is_end_live)
      turn = block_flow(body, true, edit landings)
      _ = landings.pop()
      proof loop_returns(statement, Outlook { is_end_live, landings }, turn)

      // Coming back to this inner test only counts if a path can go on from there to an outer one.
      if not is_end_live and turn.levels <= 1 { return turn.cut_off() }
      Flow { ..turn, passes: true, levels: max(turn.levels - 1, 0) }
    }
    :jump(jump) => {
      prove can_end_one(statement, way_of(jump))
      Flow { passes: false, levels: returning_levels(jump, landings) }
    }
  }
}

// The jump's levels if a path can return from where it lands, and otherwise 0.
fn returning_levels(jump: Jump, landings: [Bool]) -> Int {
  match jump {
    :continue_loop(levels) if 1 <= levels <= landings.size => levels
    :break_loop(levels) if lands_live(levels, landings) => levels
    else => 0
  }
}

// The flow of statements that turn out to be on no path that returns.
fn Flow.cut_off(take self) -> Flow { Flow { leaving: union(@changed, @leaving) } }

fn combined(passes: Bool, take a: Flow, take b: Flow) -> Flow {
  Flow {
    passes,
    levels: max(a.levels, b.levels),
    changed: union(a.changed, b.changed),
    leaving: union(a.leaving, b.leaving),
  }
}

// Visiting only the smaller set keeps deeply nested blocks cheap.
fn union(take a: Set<Variable>, take b: Set<Variable>) -> Set<Variable> {
  claim every variable: Variable {
    result.has(variable) == ((old a).has(variable) or (old b).has(variable))
  }

  if a.size < b.size { b.union(a) } else { a.union(b) }
}

// The rest is only for proofs.

spec data Outlook { is_end_live: Bool, landings: List<Bool> }

// True if a path can return once it has got out in this way.
spec fn Outlook.returns(self, way: Way) -> Bool {
  loops = @landings.size
  match way {
    :onward => @is_end_live
    :breaks(levels) => 1 <= levels <= loops and @landings[loops - levels]
    :continues(levels) => 1 <= levels <= loops
    :stops => false
  }
}

spec fn levels_of(way: Way) -> Int {
  if way is :breaks(levels) | :continues(levels) { levels } else { 0 }
}

spec fn Flow.has_writes_of(self, block: [Statement]) -> Bool {
  every variable: Variable {
    (@changed.has(variable) or @leaving.has(variable)) == is_written(block, variable)
  }
}

// True if this is the flow of the block, in every part.
spec fn Flow.is_of(self, block: [Statement], outlook: Outlook) -> Bool {
  @has_writes_of(block)
    and @passes == can_end(block, :onward)
    and (every way: Way {
      if outlook.returns(way) and can_end(block, way) { levels_of(way) <= @levels }
    })
    and (@levels == 0 or any way: Way {
      outlook.returns(way) and can_end(block, way) and levels_of(way) == @levels
    })
    and every variable: Variable {
      @changed.has(variable)
        == any way: Way { outlook.returns(way) and can_write(block, variable, way) }
    }
}

spec fn Flow.is_of_one(self, statement: Statement, outlook: Outlook) -> Bool {
  @has_writes_of([statement])
    and @passes == can_end_one(statement, :onward)
    and outlook.has_levels(statement, @levels)
    and every variable: Variable {
      @changed.has(variable) == outlook.returns_with(statement, variable)
    }
}

spec fn Outlook.has_levels(self, statement: Statement, levels: Int) -> Bool {
  (every way: Way {
    if @returns(way) and can_end_one(statement, way) { levels_of(way) <= levels }
  })
    and (levels == 0 or any way: Way {
      @returns(way) and can_end_one(statement, way) and levels_of(way) == levels
    })
}

spec fn Outlook.returns_with(self, statement: Statement, variable: Variable) -> Bool {
  any way: Way { @returns(way) and can_write_one(statement, variable, way) }
}

// The way out of a loop that this way out of its body leads to, if its test is then false.
spec fn outward(way: Way) -> Way {
  match way {
    :breaks(levels) if levels > 1 => :breaks(levels - 1)
    :continues(levels) if levels > 1 => :continues(levels - 1)
    else => :onward
  }
}

proof fn loop_returns(statement: Statement, outlook: Outlook, turn: Flow) {
  spec inner = Outlook { is_end_live: true, landings: outlook.landings + [outlook.is_end_live] }

  require statement.action is :while_loop(_, _, body) and turn.is_of(body, inner)

  claim outlook.has_levels(statement, max(turn.levels - 1, 0))
  claim every variable: Variable {
    outlook.returns_with(statement, variable)
      == (turn.changed.has(variable) and (outlook.is_end_live or turn.levels > 1))
  }

  if statement.action is :while_loop(_, _, body) {
    // A jump that returns from beyond this loop still does so once it has passed out of it.
    prove every way: Way {
      if inner.returns(way) and can_end(body, way) and levels_of(way) > 1 {
        outlook.returns(outward(way))
          and can_end_one(statement, outward(way))
          and levels_of(outward(way)) == levels_of(way) - 1
      }
    }
  }
}
