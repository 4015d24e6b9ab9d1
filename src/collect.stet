// Makes a claim of each step that has something to show, from the steps that lead up to it.

import ../backward { Claim, Kind }
import ../logic { Term, Value, truth }
import ./fold { all_of, conjuncts, fold, opposite }
import ./labels { claim_labels, steps_labels }
import ./meaning { Scene, holds }
import ./sizes { claim_size, size_of, step_size, steps_size, total_size }
import ./steps { Step, all_pass, all_shown, passes }

pub fn collect(steps: [Step]) -> List<Claim> {
  claim every scene: Scene {
    if all_true(result, scene) { all_shown(steps, scene) }
  }

  claim claim_labels(result) == steps_labels(steps)
  claim every one in result { claim_size(one) <= 1 + steps_size(steps) }

  var path = List<Step>(), pool = Pool {}
  claims_in(steps, edit path, edit pool)
}

pub spec fn all_true(claims: [Claim], scene: Scene) -> Bool {
  claims.all(one => one.is_true(scene))
}

// `path` has the steps that lead to these, and is left as it was.
fn claims_in(steps: [Step], edit path: List<Step>, edit pool: Pool) -> List<Claim> {
  claim path == old path
  claim every scene: Scene {
    if all_true(result, scene) and all_pass(path, scene) { all_shown(steps, scene) }
  }

  claim claim_labels(result) == steps_labels(steps)
  claim every one in result { claim_size(one) <= 1 + steps_size(path) + steps_size(steps) }

  start = path.size
  var claims = List<Claim>()
  for at, step in steps {
    invariant path == old path + steps[..at]
    invariant claim_labels(claims) == steps_labels(steps[..at])
    invariant every one in claims { claim_size(one) <= 1 + steps_size(path) }
    invariant every scene: Scene {
      if all_true(claims, scene) and all_pass(old path, scene) { all_shown(steps[..at], scene) }
    }

    match step {
      :define(_, _) | :given(_) => {}
      :show(kind, source, goal) => claims.push(claim_at(path, kind, source, goal, edit pool))
      :branch(test, then, otherwise) => {
        claims.append(claims_under(test, then, edit path, edit pool))
        claims.append(claims_under(opposite(test), otherwise, edit path, edit pool))
      }
      :aside(inner) => claims.append(claims_in(inner, edit path, edit pool))
    }

    path.push(step)
  }

  path.truncate(start)
  claims
}

fn claims_under(test: Term, arm: [Step], edit path: List<Step>, edit pool: Pool) -> List<Claim> {
  claim path == old path
  claim every scene: Scene {
    if all_true(result, scene) and all_pass(path, scene) and holds(test, scene) {
      all_shown(arm, scene)
    }
  }

  claim claim_labels(result) == steps_labels(arm)
  claim every one in result {
    claim_size(one) <= 1 + steps_size(path) + size_of(test) + steps_size(arm)
  }

  path.push(:given(test))
  claims = claims_in(arm, edit path, edit pool)
  _ = path.pop()
  claims
}

fn claim_at(path: [Step], kind: Kind, source: Str, goal: Term, edit pool: Pool) -> Claim {
  claim result.kind == kind and result.source == source
  claim every scene: Scene {
    if result.is_true(scene) and all_pass(path, scene) { holds(goal, scene) }
  }

  claim claim_size(result) <= 1 + steps_size(path) + size_of(goal)

  settled = Claim { kind, source, givens: [], goal: truth(true) }
  if goal.shape is :truth(true) { return settled }

  var needed = Set<Value>()
  add_values(goal, edit needed)
  givens = conjuncts(outcome(path, edit needed))
  if givens.has(goal) or givens.has(truth(false)) { return settled }
  Claim { kind, source, givens: givens.map(given => pool.shared(given)), goal }
}

// Later claims repeat most of the givens of earlier ones, so this keeps one copy of each.
type Pool { terms: Map<Term, Term> = Map() }
  claim every key, term in @terms { key == term }

fn Pool.shared(edit self, term: Term) -> Term {
  claim result == term

  @terms.get_or_insert(term, term)
}

// What's known once these steps are done. It works backward, so that a definition can be left out
// if nothing after it has needed that value.
fn outcome(steps: [Step], edit needed: Set<Value>) -> Term {
  claim every scene: Scene {
    if all_pass(steps, scene) { holds(result, scene) }
  }

  claim size_of(result) <= 1 + steps_size(steps)

  var latest_first = List<Term>()
  for at, step in reverse steps {
    invariant total_size(latest_first) <= steps_size(steps[at..])
    invariant every scene: Scene {
      if all_pass(steps, scene) {
        every fact in latest_first { holds(fact, scene) }
      }
    }

    if fact_of(step, edit needed) is some(fact) { latest_first.push(fact) }
  }

  all_of(latest_first.reversed())
}

fn fact_of(step: Step, edit needed: Set<Value>) -> Term? {
  claim if result is some(fact) {
    every scene: Scene {
      if passes(step, scene) { holds(fact, scene) }
    }
  }

  claim if result is some(fact) { size_of(fact) <= step_size(step) }

  match step {
    :define(value, term) => {
      if not needed.has(value) { return none }
      add_values(term, edit needed)
      Term.of_shape(:apply(:equal, [Term.of_shape(:value(value)), term]))
    }
    // Even a fact about other values is kept, since it may show that no run gets this far.
    :given(term) => {
      add_values(term, edit needed)
      term
    }
    :show(_, _, _) | :aside(_) => none
    // A whole branch is one fact, which has each arm once.
    :branch(test, then, otherwise) => {
      fact = fold(:if_else, [test, outcome(then, edit needed), outcome(otherwise, edit needed)])
      if fact.shape is not :truth(_) { add_values(test, edit needed) }
      fact
    }
  }
}

fn add_values(term: Term, edit values: Set<Value>) {
  match term.shape {
    :number(_) | :truth(_) | :variable(_) => {}
    :value(value) => values.add(value)
    :apply(_, operands) => for operand in operands { add_values(operand, edit values) }
    :quantify(_, _, body) => add_values(body, edit values)
  }
}
