// Replaces each loop that has a break with one fact, which lists the ways that it can have ended.
//
// Each way is a path through the loop's last turn. Paths share their beginnings, and writing each
// one out would double the fact at every branch and every inner loop. So wherever a path forks, the
// condition for getting that far is given a name such as reached@1, and both sides start from that.
// The names follow one another, so the terms get no deeper however many breaks are in a row.

import ../logic { Term, Value, Variable, truth }
import ./fold { all_of, any_of, opposite }
import ./steps { Step }

// The names are versions of `unused`, which is a boolean variable that the steps don't write.
pub fn flatten(steps: [Step], unused: Variable) -> List<Step> {
  var names = Names { variable: unused }
  flatten_block(steps, edit names)
}

fn flatten_block(steps: [Step], edit names: Names) -> List<Step> {
  var flat = List<Step>()
  for step in steps { flat.append(flatten_step(step, edit names)) }
  flat
}

fn flatten_step(step: Step, edit names: Names) -> List<Step> {
  match step {
    :define(_, _) | :given(_) | :show(_, _) => [step]
    :branch(test, then, otherwise) => {
      flat_then = flatten_block(then, edit names)
      flat_otherwise = flatten_block(otherwise, edit names)
      [:branch(test, Frozen.of(flat_then), Frozen.of(flat_otherwise))]
    }
    :aside(inner) => [:aside(Frozen.of(flatten_block(inner, edit names)))]
    // To the claims inside a loop, a break is just a dead end.
    :leave(_, _) => [:given(truth(false))]
    :breakable(turn, _, _) => {
      aside = Step.aside(Frozen.of(flatten_block(turn, edit names)))
      [aside] + ways_to_end(step, edit names)
    }
  }
}

// Gives that a loop has ended, after defining the names that this needs.
fn ways_to_end(step: Step, edit names: Names) -> List<Step> {
  first = names.definitions.size
  var path = List<Term>()
  _ = trace_step(step, edit path, edit names)
  names.definitions[first..] + [Step.given(all_of(path))]
}

type Names { variable: Variable, definitions: List<Step> = [] }

// Returns a new name for a condition. Simplifying drops those that are short or aren't needed.
fn Names.add(edit self, condition: Term) -> Term {
  name = Value { variable: @variable, version: @definitions.size + 1 }
  @definitions.push(:define(name, condition))
  Term.of_shape(:value(name))
}

// A break that hasn't yet come to the end of its loop, and the condition for taking it.
data Break { levels: Int, values: List<Value>, condition: Term }

// Extends `path`, the conditions for getting to these steps, to those for getting past them.
// Returns the breaks that go out of them.
fn trace_block(steps: [Step], edit path: List<Term>, edit names: Names) -> List<Break> {
  var breaks = List<Break>()
  for step in steps { breaks.append(trace_step(step, edit path, edit names)) }
  breaks
}

fn trace_step(step: Step, edit path: List<Term>, edit names: Names) -> List<Break> {
  match step {
    :define(value, term) => path.push(equation(value, term))
    :given(term) => path.push(term)
    :show(_, _) | :aside(_) => {}
    :branch(test, then, otherwise) => {
      start = names.add(all_of(path))
      var then_path: List<Term> = [start, test]
      var otherwise_path: List<Term> = [start, opposite(test)]
      then_breaks = trace_block(then, edit then_path, edit names)
      otherwise_breaks = trace_block(otherwise, edit otherwise_path, edit names)
      path = [any_of([all_of(then_path), all_of(otherwise_path)])]
      return then_breaks + otherwise_breaks
    }
    :leave(levels, values) => {
      taken = Break { levels, values, condition: all_of(path) }
      path = [truth(false)]
      return [taken]
    }
    :breakable(turn, by_test, exit) => {
      start = names.add(all_of(path))
      var turn_path: List<Term> = [start]
      var test_path: List<Term> = [start]
      breaks = trace_block(turn, edit turn_path, edit names)
      _ = trace_block(by_test, edit test_path, edit names)
      var endings: List<Term> = [all_of(test_path)]
      outward = land(breaks, exit, edit endings)
      path = [any_of(endings)]
      return outward
    }
  }

  []
}

// Adds an ending for each break that goes just to the end of this loop, and returns the others.
fn land(take breaks: List<Break>, exit: [Value], edit endings: List<Term>) -> List<Break> {
  var outward = List<Break>()
  for taken in take breaks {
    if taken.levels == 1 {
      endings.push(arrival(taken, exit))
    } else if taken.levels > 1 {
      outward.push(Break { ..taken, levels: taken.levels - 1 })
    }
  }

  outward
}

// Says that the break is taken, and that the values after its loop are those that it left with.
fn arrival(taken: Break, exit: [Value]) -> Term {
  var facts: List<Term> = [taken.condition]
  for at, value in taken.values {
    if exit[at] != value { facts.push(equation(exit[at], Term.of_shape(:value(value)))) }
  }

  all_of(facts)
}

fn equation(value: Value, term: Term) -> Term {
  Term.of_shape(:apply(:equal, [Term.of_shape(:value(value)), term]))
}
