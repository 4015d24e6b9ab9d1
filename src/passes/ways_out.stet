// Says in one fact how a loop that has a break can have ended.
//
// Each way out is a path through the loop's last turn. Paths share their beginnings, and writing
// each one out would double the fact at every branch and every inner loop. So wherever a path
// forks, the condition for getting that far is given a name such as reached@1, and both sides start
// from that. The names follow one another, so the terms get no deeper however many breaks are in a
// row.

import ../../logic { Term, Value, truth }
import ../steps { Handover, Step, equation }
import ../definitions/meaning { Scene, holds }
import ../definitions/misses { all_pass, any_leaves, arrive, passes }
import ../definitions/sizes { size_of, total_size }
import ../lemmas/mentions { mentions, step_mentions, steps_mention }
import ../lemmas/showing { Target }
import ../lemmas/step_sizes { step_size, steps_size }
import ./fold { all_of, any_of, opposite }
import ./names { Names }

// Returns the condition for getting past a step, and adds the names that it needs.
pub fn condition_to_pass(step: Step, edit names: Names) -> Term {
  proved require every value: Value { not (step_mentions(step, value) and names.lack(value)) }
  claim names.extend(old names)
  claim every scene: Scene {
    if names.hold_since(old names, scene) { holds(result, scene) == passes(step, scene) }
  }

  claim every value: Value {
    if mentions(result, value) or names.mention_since(old names, value) {
      step_mentions(step, value) or names.have(value)
    }
  }

  claim size_of(result) + steps_size(names.definitions)
    <= steps_size((old names).definitions) + 3 * step_size(step) + 1

  var path = List<Term>()
  _ = trace_step(step, edit path, edit names)
  all_of(path)
}

// A break that hasn't yet come to the end of its loop, and the condition for taking it.
data Break { levels: Int, handovers: List<Handover>, condition: Term }

// Extends `path`, the conditions for getting to these steps, to those for getting past them.
// Returns the breaks that go out of them.
fn trace_block(steps: [Step], edit path: List<Term>, edit names: Names) -> List<Break> {
  proved require can_trace(steps, path, names)
  claim names.extend(old names)
  claim is_exact(steps, old path, old names, path, names, result)
  claim adds_only_names(steps, old path, old names, path, names, result)
  claim weight(path, names, result) <= weight(old path, old names, []) + 3 * steps_size(steps)

  var breaks = List<Break>()
  for at, step in steps {
    // The path and the breaks so far say just when the steps that are done pass and leave.
    invariant is_exact(steps[..at], old path, old names, path, names, breaks)
    invariant weight(path, names, breaks)
      <= weight(old path, old names, []) + 3 * steps_size(steps[..at])

    spec (middle_path, middle_names) = (path, names)
    more = trace_step(step, edit path, edit names)
    proof exact_join(
      steps[..at],
      step,
      old path,
      old names,
      middle_path,
      middle_names,
      path,
      names,
      breaks,
      more,
    )
    breaks.append(more)
  }

  breaks
}

fn trace_step(step: Step, edit path: List<Term>, edit names: Names) -> List<Break> {
  proved require can_trace([step], path, names)
  claim names.extend(old names)
  claim is_exact([step], old path, old names, path, names, result)
  claim adds_only_names([step], old path, old names, path, names, result)
  claim weight(path, names, result) <= weight(old path, old names, []) + 3 * step_size(step)

  match step {
    :define(value, term) => path.push(equation(value, term))
    :given(term) => path.push(term)
    :show(_, _) | :aside(_) => {}
    :branch(test, then, otherwise) => {
      start = names.add(all_of(path))
      then_arm = trace_from([start, test], then, edit names)
      otherwise_arm = trace_from([start, opposite(test)], otherwise, edit names)
      path = [any_of([then_arm.onward, otherwise_arm.onward])]
      return then_arm.breaks + otherwise_arm.breaks
    }
    :leave(levels, handovers) => {
      taken = Break { levels, handovers, condition: all_of(path) }
      path = [truth(false)]
      return [taken]
    }
    :breakable(turn, by_test, exit) => {
      start = names.add(all_of(path))
      last_turn = trace_from([start], turn, edit names)
      var endings: List<Term> = [trace_from([start], by_test, edit names).onward]
      outward = land(last_turn.breaks, exit, edit endings)
      path = [any_of(endings)]
      return outward
    }
  }

  []
}

// The condition for getting past some steps, and the breaks that go out of them.
data Traced { onward: Term, breaks: List<Break> }

fn trace_from(start: [Term], steps: [Step], edit names: Names) -> Traced {
  proved require can_trace(steps, start, names)
  claim names.extend(old names)
  claim result.onward.sort is :boolean
  claim is_exact(steps, start, old names, [result.onward], names, result.breaks)
  claim adds_only_names(steps, start, old names, [result.onward], names, result.breaks)
  claim weight([result.onward], names, result.breaks)
    <= weight(start, old names, []) + 3 * steps_size(steps) + 1

  var path = copy start
  breaks = trace_block(steps, edit path, edit names)
  Traced { onward: all_of(path), breaks }
}

// Adds an ending for each break that goes just to the end of this loop, and returns the others.
fn land(breaks: [Break], exit: [Value], edit endings: List<Term>) -> List<Break> {
  claim every ending in endings { ending.sort is :boolean or (old endings).has(ending) }
  claim lands(breaks, exit, old endings, endings, result)
  claim lands_without_new_values(breaks, exit, old endings, endings, result)
  claim total_size(endings) + breaks_size(result) <= total_size(old endings) + breaks_size(breaks)

  var outward = List<Break>()
  for at, taken in breaks {
    invariant total_size(endings) + breaks_size(outward)
      <= total_size(old endings) + breaks_size(breaks[..at])

    if taken.levels == 1 {
      endings.push(arrival(taken, exit))
    } else if taken.levels > 1 {
      outward.push(Break { ..taken, levels: taken.levels - 1 })
    }
  }

  outward
}

// Says that the break is taken, and that the values after its loop are those that it left with.
fn arrival(taken: Break, exit: [Value]) -> Term {
  claim result.sort is :boolean
  claim every scene: Scene {
    holds(result, scene) == (holds(taken.condition, scene) and arrive(taken.handovers, exit, scene))
  }

  claim every value: Value {
    if mentions(result, value) { break_mentions(taken, value) or exit.has(value) }
  }

  claim size_of(result) <= break_size(taken)

  var facts: List<Term> = [taken.condition]
  for at, one in taken.handovers {
    invariant every scene: Scene {
      all_hold(facts, scene)
        == (holds(taken.condition, scene) and arrive(taken.handovers[..at], exit, scene))
    }

    invariant every used: Value {
      if any_mentions(facts, used) { break_mentions(taken, used) or exit.has(used) }
    }

    invariant total_size(facts) <= size_of(taken.condition) + 3 * at

    facts.push(equation(exit[one.at], Term.of_shape(:value(one.value))))
  }

  all_of(facts)
}

// The rest is only for proofs.

spec fn all_hold(terms: [Term], scene: Scene) -> Bool { terms.all(term => holds(term, scene)) }

spec fn any_taken(breaks: [Break], levels: Int, exit: [Value], scene: Scene) -> Bool {
  any taken in breaks {
    taken.levels == levels
      and holds(taken.condition, scene)
      and arrive(taken.handovers, exit, scene)
  }
}

// True if, where the new names hold, `path` and `breaks` say just when the steps pass and leave.
spec fn is_exact(
  steps: [Step],
  start: [Term],
  earlier: Names,
  path: [Term],
  names: Names,
  breaks: [Break],
) -> Bool {
  every scene: Scene {
    if names.hold_since(earlier, scene) {
      all_hold(path, scene) == (all_hold(start, scene) and all_pass(steps, scene))
        and every target: Target {
          any_taken(breaks, target.levels, target.exit, scene)
            == (all_hold(start, scene) and any_leaves(steps, target.levels, target.exit, scene))
        }
    }
  }
}

proof fn exact_join(
  steps: [Step],
  step: Step,
  start: [Term],
  earlier: Names,
  middle: [Term],
  middle_names: Names,
  path: [Term],
  names: Names,
  breaks: [Break],
  more: [Break],
) {
  require middle_names.extend(earlier), names.extend(middle_names)
  require is_exact(steps, start, earlier, middle, middle_names, breaks),
    is_exact([step], middle, middle_names, path, names, more)
  claim is_exact(steps + [step], start, earlier, path, names, breaks + more)
}

spec fn lands(
  breaks: [Break],
  exit: [Value],
  earlier: [Term],
  endings: [Term],
  outward: [Break],
) -> Bool {
  every scene: Scene {
    endings.any(ending => holds(ending, scene))
        == (earlier.any(ending => holds(ending, scene)) or any_taken(breaks, 1, exit, scene))
      and every target: Target {
        any_taken(outward, target.levels, target.exit, scene)
          == (target.levels > 0 and any_taken(breaks, target.levels + 1, target.exit, scene))
      }
  }
}

spec fn any_mentions(terms: [Term], value: Value) -> Bool {
  terms.any(term => mentions(term, value))
}

spec fn break_mentions(taken: Break, value: Value) -> Bool {
  mentions(taken.condition, value) or taken.handovers.any(one => one.value == value)
}

spec fn breaks_mention(breaks: [Break], value: Value) -> Bool {
  breaks.any(taken => break_mentions(taken, value))
}

// True if nothing here mentions a name that's still to come.
spec fn can_trace(steps: [Step], path: [Term], names: Names) -> Bool {
  every value: Value {
    if steps_mention(steps, value) or any_mentions(path, value) { not names.lack(value) }
  }
}

spec fn adds_only_names(
  steps: [Step],
  start: [Term],
  earlier: Names,
  path: [Term],
  names: Names,
  breaks: [Break],
) -> Bool {
  every value: Value {
    if any_mentions(path, value)
        or breaks_mention(breaks, value)
        or names.mention_since(earlier, value) {
      any_mentions(start, value) or steps_mention(steps, value) or names.have(value)
    }
  }
}

spec fn lands_without_new_values(
  breaks: [Break],
  exit: [Value],
  earlier: [Term],
  endings: [Term],
  outward: [Break],
) -> Bool {
  every value: Value {
    if any_mentions(endings, value) or breaks_mention(outward, value) {
      any_mentions(earlier, value) or breaks_mention(breaks, value) or exit.has(value)
    }
  }
}

// The size that a break will have as an ending.
spec fn break_size(taken: Break) -> Int { 1 + size_of(taken.condition) + 3 * taken.handovers.size }

spec fn breaks_size(breaks: [Break]) -> Int {
  claim result >= 0

  breaks.sum(taken => break_size(taken))
}

spec fn weight(path: [Term], names: Names, breaks: [Break]) -> Int {
  total_size(path) + steps_size(names.definitions) + breaks_size(breaks)
}
