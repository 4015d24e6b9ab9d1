// Decides a claim by searching the small world for values that make it false.

import ../backward { Claim, claims_for }
import ../logic { Value }
import ../program { Task }
import ./small_world { count_of, evaluate }

// Searches for the other values that make the givens true and the goal false.
pub fn is_false(
  candidate: Claim,
  values: Map<Value, Int>,
  integers: Int = count_of(:integer),
) -> Bool {
  {
    candidate.givens.all(given => evaluate(given, Map(), values) == 1)
      and evaluate(candidate.goal, Map(), values) == 0
  } catch unknown {
    sort = unknown.value.variable.sort
    count = if sort is :integer { integers } else { count_of(sort) }
    var more = copy values
    for n in 0..count {
      more[unknown.value] = n
      if is_false(candidate, more, integers) { return true }
    }

    false
  }
}

// True if the claim holds from every start, where an integer is from 0 to `integers - 1`.
pub fn follows(candidate: Claim, integers: Int = 6) -> Bool {
  not is_false(candidate, Map(), integers)
}

// Whether each of the task's claims holds, where an integer is from 0 to 2.
pub fn verdicts(task: Task) -> List<Bool> {
  claims_for(task).map(made => follows(made, integers: 3))
}

// The same with each claim's label, and with the wider search that `follows` makes by default.
pub fn labeled_verdicts(task: Task) -> List<(Text, Bool)> {
  claims_for(task).map(made => (made.label(), follows(made)))
}
