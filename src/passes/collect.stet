// Makes a claim of each step that has something to show, from the steps that lead up to it.

import ../../backward { Claim }
import ../../logic { Term, Value, truth }
import ../steps { Label, Step, equation }
import ../definitions/labels { claim_labels, label_of }
import ../definitions/meaning { Naming, Scene, holds }
import ../definitions/misses { all_pass, passes }
import ../definitions/sizes { claim_size, size_of, total_size }
import ../lemmas/matching { matches, matches_under }
import ../lemmas/mentions { are_fresh, mentions }
import ../lemmas/omission { all_sum_up, is_subset, is_within, sums_up }
import ../lemmas/showing { all_shown }
import ../lemmas/step_labels { steps_labels }
import ../lemmas/step_sizes { peak_in, step_size, steps_size }
import ./fold { all_of, conjuncts, fold, opposite }

pub fn collect(steps: [Step]) -> List<Claim> {
  claim every scene: Scene {
    if all_true(result, scene) { all_shown(steps, scene) }
  }

  claim if are_fresh(steps) { matches(result, [], steps) }
  claim claim_labels(result) == steps_labels(steps)
  claim every one in result { claim_size(one) <= 1 + peak_in(steps) }

  var path = List<Step>(), pool = Pool {}
  claims_in(steps, edit path, edit pool)
}

pub spec fn all_true(claims: [Claim], scene: Scene) -> Bool {
  claims.all(one => one.is_true(scene))
}

// `path` has the steps that lead to these, and is left as it was.
fn claims_in(steps: [Step], edit path: List<Step>, edit pool: Pool) -> List<Claim> {
  claim path == old path
  claim every scene: Scene {
    if all_true(result, scene) and all_pass(path, scene) { all_shown(steps, scene) }
  }

  claim if are_fresh(path + steps) { matches(result, path, steps) }
  claim claim_labels(result) == steps_labels(steps)
  claim every one in result { claim_size(one) <= 1 + steps_size(path) + peak_in(steps) }

  start = path.size
  var claims = List<Claim>()
  for at, step in steps {
    // The claims so far are just those of the steps that are done, and show all that those have to.
    invariant path == old path + steps[..at]
    invariant if are_fresh(old path + steps) { matches(claims, old path, steps[..at]) }
    invariant claim_labels(claims) == steps_labels(steps[..at])
    invariant every one in claims {
      claim_size(one) <= 1 + steps_size(old path) + peak_in(steps[..at])
    }

    invariant every scene: Scene {
      if all_true(claims, scene) and all_pass(old path, scene) { all_shown(steps[..at], scene) }
    }

    spec earlier = claims
    proof if are_fresh(old path + steps) { matching.fresh_on_the_way(old path, steps, at) }
    match step {
      :define(_, _) | :given(_) => {}
      :show(label, goal) => claims.push(claim_at(path, label, goal, edit pool))
      :branch(test, then, otherwise) => {
        then_claims = claims_under(test, then, edit path, edit pool)
        otherwise_claims = claims_under(opposite(test), otherwise, edit path, edit pool)
        proof if are_fresh(path + [step]) {
          matching.branch_matches(path, step, opposite(test), then_claims, otherwise_claims)
        }

        claims.append(then_claims)
        claims.append(otherwise_claims)
      }
      :aside(inner) => claims.append(claims_in(inner, edit path, edit pool))
      :leave(_, _) | :breakable(_, _, _) => panic("breaks are flattened first")
    }

    proof if are_fresh(old path + steps) {
      matching.one_more_matches(old path, steps, at, earlier, claims[earlier.size..])
    }

    path.push(step)
  }

  path.truncate(start)
  claims
}

fn claims_under(test: Term, arm: [Step], edit path: List<Step>, edit pool: Pool) -> List<Claim> {
  claim path == old path
  claim every scene: Scene {
    if all_true(result, scene) and all_pass(path, scene) and holds(test, scene) {
      all_shown(arm, scene)
    }
  }

  claim matches_under(result, path, test, arm)
  claim claim_labels(result) == steps_labels(arm)
  claim every one in result {
    claim_size(one) <= 1 + steps_size(path) + size_of(test) + peak_in(arm)
  }

  path.push(:given(test))
  claims = claims_in(arm, edit path, edit pool)
  _ = path.pop()
  claims
}

fn claim_at(path: [Step], label: Label, goal: Term, edit pool: Pool) -> Claim {
  claim label_of(result) == label
  claim every scene: Scene {
    if result.is_true(scene) and all_pass(path, scene) { holds(goal, scene) }
  }

  claim if are_fresh(path) {
    every scene: Scene {
      result.is_true(scene) or any naming: Naming {
        all_pass(path, scene.renamed(naming)) and not holds(goal, scene.renamed(naming))
      }
    }
  }

  claim claim_size(result) <= 1 + steps_size(path) + size_of(goal)

  settled = Claim {
    kind: label.kind,
    source: label.source,
    jump: label.jump,
    givens: [],
    goal: truth(true),
  }

  if goal.shape is :truth(true) { return settled }

  var needed = Set<Value>()
  add_values(goal, edit needed)
  spec in_goal = needed
  known = outcome(path, edit needed)
  proof if are_fresh(path) { omission.counterexample_restored(known, path, goal, in_goal) }
  givens = conjuncts(known)
  if givens.has(goal) or givens.has(truth(false)) { return settled }
  Claim { ..settled, givens: givens.map(given => pool.shared(given)), goal }
}

// Later claims repeat most of the givens of earlier ones, so this keeps one copy of each.
type Pool { terms: Map<Term, Term> = Map() }
  claim every key, term in @terms { key == term }

fn Pool.shared(edit self, term: Term) -> Term {
  claim result == term

  @terms.get_or_insert(term, term)
}

// What's known once these steps are done. It works backward, so that a definition can be left out
// if nothing after it has needed that value.
fn outcome(steps: [Step], edit needed: Set<Value>) -> Term {
  claim every scene: Scene {
    if all_pass(steps, scene) { holds(result, scene) }
  }

  claim is_subset(old needed, needed) and is_within(result, needed)
  claim if are_fresh(steps) { sums_up(result, steps, old needed) }
  claim size_of(result) <= 1 + steps_size(steps)

  proof omission.nothing_to_sum_up(needed)
  var latest_first = List<Term>()
  for at, step in reverse steps {
    // The facts so far mention only needed values, and say all that their steps do.
    invariant is_subset(old needed, needed)
    invariant every fact in latest_first { is_within(fact, needed) }
    invariant if are_fresh(steps) { all_sum_up(latest_first, steps[at..], old needed) }
    invariant total_size(latest_first) <= steps_size(steps[at..])
    invariant every scene: Scene {
      if all_pass(steps, scene) {
        every fact in latest_first { holds(fact, scene) }
      }
    }

    spec needed_later = needed
    found = fact_of(step, edit needed)
    proof if are_fresh(steps) {
      omission.one_more_summed_up(steps[at..], found, latest_first, needed_later, old needed)
    }

    if found is some(fact) { latest_first.push(fact) }
  }

  all_of(latest_first.reversed())
}

fn fact_of(step: Step, edit needed: Set<Value>) -> Term? {
  claim if result is some(fact) {
    every scene: Scene {
      if passes(step, scene) { holds(fact, scene) }
    }
  }

  claim is_subset(old needed, needed)
  claim if result is some(fact) { is_within(fact, needed) }
  claim if are_fresh([step]) { sums_up(result, [step], old needed) }
  claim if result is some(fact) { size_of(fact) <= step_size(step) }

  match step {
    :define(value, term) => {
      if not needed.has(value) {
        proof if are_fresh([step]) { omission.definition_left_out(step, needed) }
        return none
      }

      add_values(term, edit needed)
      fact = equation(value, term)
      proof omission.step_stated(fact, step, old needed)
      fact
    }
    // Even a fact about other values is stated, since it may show that no run gets this far.
    :given(term) => {
      add_values(term, edit needed)
      proof omission.step_stated(term, step, old needed)
      term
    }
    :show(_, _) | :aside(_) => {
      // These always pass, so there's nothing to say about them.
      proof omission.step_stated(none, step, needed)
      none
    }
    // A whole branch is one fact, which has each arm once.
    :branch(test, then, otherwise) => {
      then_fact = outcome(then, edit needed)
      spec middle = needed
      otherwise_fact = outcome(otherwise, edit needed)
      spec arms = (then_fact, otherwise_fact)
      fact = fold(:if_else, [test, then_fact, otherwise_fact])
      if fact.shape is not :truth(_) { add_values(test, edit needed) }
      proof if are_fresh([step]) {
        omission.branch_summed_up(fact, step, arms.0, arms.1, old needed, middle)
      }

      fact
    }
    :leave(_, _) | :breakable(_, _, _) => panic("breaks are flattened first")
  }
}

fn add_values(term: Term, edit values: Set<Value>) {
  claim every value: Value {
    values.has(value) == ((old values).has(value) or mentions(term, value))
  }

  match term.shape {
    :number(_) | :truth(_) | :variable(_) => {}
    :value(value) => values.add(value)
    :apply(_, operands) => for operand in operands { add_values(operand, edit values) }
    :quantify(_, _, body) => add_values(body, edit values)
  }
}
