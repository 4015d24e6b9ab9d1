// Finds the values that a break has to hand to the end of its loop.
//
// Most of the loop's variables may already have the versions that they will after it. Looking at
// them all would cost each break as much as the whole loop, so a break looks only at those that are
// written further on.

import ../logic { Value, Variable }
import ../program { Statement }
import ./context { Context, Enclosing }
import ./steps { Handover }
import ./versions { Versions }
import ./writes { count_of }

// The variables that are written further on in each block around a place, from the outermost
// inward. Before a loop's body come those that it keeps, which take a new version at its exit.
pub type Ahead = List<Set<Variable>>

// Adds the variables that a statement writes. Unlike counting its writes, this takes no longer for
// those that are deep in loops.
pub fn add_written(statement: Statement, edit written: Set<Variable>) {
  claim every v: Variable {
    written.has(v) == ((old written).has(v) or count_of(statement, v) > 0)
  }

  match statement.action {
    :assign(variable, _) | :choose(variable) => written.add(variable)
    :assume(_) | :assert(_) | :jump(_) => {}
    :branch(_, then, otherwise) => {
      for inner in then { add_written(inner, edit written) }
      for inner in otherwise { add_written(inner, edit written) }
    }
    :while_loop(_, _, body) => for inner in body { add_written(inner, edit written) }
  }
}

// Where each variable's value is in a loop's exit.
pub fn places_in(exit: [Value]) -> Map<Variable, Size> {
  proved require every at, value in exit {
    every earlier in exit[..at] { earlier.variable != value.variable }
  }

  claim are_places(result, exit)

  var places = Map<Variable, Size>()
  for at, value in exit { places[value.variable] = at }
  places
}

// The values here of those variables of a loop that will have others after it, in the exit's order.
pub fn handovers_to(target: Enclosing, ahead: Ahead, versions: Versions) -> List<Handover> {
  proved require is_ahead_in(target, ahead, versions)
  claim hands_over(result, target.exit, versions)
  claim every one in result { not target.exit.has(one.value) }
  claim result.size <= target.exit.size

  var places = Set<Size>()
  for block in target.blocks..ahead.size {
    invariant every at: Size {
      places.has(at)
        == (at < target.exit.size
          and any done in target.blocks..block { ahead[done].has(target.exit[at].variable) })
    }

    places.extend(ahead[block].filter_map(variable => target.places.get(variable)))
  }

  proof pigeonhole_in_range(places.keys(), at => at, 0, target.exit.size)
  places.keys().sorted().map(at => Handover { at, value: versions.value(target.exit[at].variable) })
}

// The rest is only for proofs.

// True if each of the exit's values is either the one that its variable has here, or is handed
// that.
pub spec fn hands_over(handovers: [Handover], exit: [Value], versions: Versions) -> Bool {
  (every one in handovers {
    one.at < exit.size and one.value == versions.value(exit[one.at].variable)
  })
    and every at, value in exit {
      value == versions.value(value.variable) or any one in handovers { one.at == at }
    }
}

spec fn are_places(places: Map<Variable, Size>, exit: [Value]) -> Bool {
  (every at, value in exit { places.get(value.variable) == at })
    and every variable, at in places { at < exit.size and exit[at].variable == variable }
}

pub spec fn is_ahead(context: Context, ahead: Ahead, versions: Versions) -> Bool {
  every enclosing in context.loops {
    is_ahead_in(enclosing, ahead, versions) and (context.has_exits or enclosing.exit.is_empty())
  }
}

// True if the loop's part of `ahead` has just those of its variables that have versions to come.
pub spec fn is_ahead_in(enclosing: Enclosing, ahead: Ahead, versions: Versions) -> Bool {
  enclosing.blocks <= ahead.size
    and are_places(enclosing.places, enclosing.exit)
    and every value in enclosing.exit {
      versions.get(value.variable) <= value.version
        and (versions.get(value.variable) < value.version)
          == any at in enclosing.blocks..ahead.size { ahead[at].has(value.variable) }
    }
}

// `after` has the versions at the loop's exit, and `end` has those at the end of its body.
pub proof fn ahead_in_loop(
  context: Context,
  outside: Ahead,
  after: Versions,
  inner: Context,
  ahead: Ahead,
  end: Versions,
) {
  require is_ahead(context, outside, after)
  require inner.loops.size > 0
    and inner.is_inside(context, inner.loops[0].invariants, inner.loops[0].exit)
    and inner.has_exits == (context.has_exits or not inner.loops[0].exit.is_empty())
    and inner.loops[0].blocks == outside.size
    and are_places(inner.loops[0].places, inner.loops[0].exit)
    and every value in inner.loops[0].exit { value == after.value(value.variable) }
  require ahead.size == outside.size + 1
    and identical(ahead[..outside.size], outside)
    and every v: Variable { end.get(v) == after.get(v) - Int(ahead[outside.size].has(v)) }
  claim is_ahead(inner, ahead, end)
}
