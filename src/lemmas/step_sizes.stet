// The measures of steps, by which each pass bounds what it adds to a claim.

import ../steps { Step }
import ../definitions/sizes { size_of }

// How much these steps add to a claim that comes after them. No such claim sees into an aside.
pub spec fn steps_size(steps: [Step]) -> Int {
  claim result >= 0

  steps.sum(step => step_size(step))
}

pub spec fn step_size(step: Step) -> Int {
  claim result >= 0

  match step {
    :define(_, term) => 2 + size_of(term)
    :given(term) | :show(_, term) => size_of(term)
    :branch(test, then, otherwise) => 3 + size_of(test) + steps_size(then) + steps_size(otherwise)
    :aside(_) => 0
    :leave(_, handovers) => 1 + handovers.size
    :breakable(turn, by_test, _) => 3 + steps_size(turn) + steps_size(by_test)
  }
}

// The most that these steps add to any one claim, whether it's among them or after them. A loop's
// turn and what follows the loop are never in the same claim, so only the larger counts.
pub spec fn peak_in(steps: [Step]) -> Int {
  claim result >= steps_size(steps)

  if steps.size == 0 { return 0 }
  earlier = steps[..steps.size - 1]
  max(peak_in(earlier), steps_size(earlier) + peak_of(steps[steps.size - 1]))
}

pub spec fn peak_of(step: Step) -> Int {
  claim result >= step_size(step)

  match step {
    :define(_, _) | :given(_) | :show(_, _) | :leave(_, _) => step_size(step)
    :branch(test, then, otherwise) => 3 + size_of(test) + peak_in(then) + peak_in(otherwise)
    :aside(turn) | :breakable(turn, _, _) => max(peak_in(turn), step_size(step))
  }
}

pub proof fn peak_join(first: [Step], second: [Step]) {
  claim peak_in(first + second) == max(peak_in(first), steps_size(first) + peak_in(second))

  if second.size > 0 { peak_join(first, second[..second.size - 1]) }
}

pub proof fn no_peak(steps: [Step]) {
  require every step in steps { step is :define(_, _) | :given(_) | :show(_, _) }
  claim peak_in(steps) == steps_size(steps)

  if steps.size > 0 { no_peak(steps[..steps.size - 1]) }
}

pub spec fn breakables_in(steps: [Step]) -> Int {
  claim result >= 0

  steps.sum(step => breakables_of(step))
}

pub spec fn breakables_of(step: Step) -> Int {
  claim result >= 0

  match step {
    :define(_, _) | :given(_) | :show(_, _) | :leave(_, _) => 0
    :branch(_, then, otherwise) => breakables_in(then) + breakables_in(otherwise)
    :aside(inner) => breakables_in(inner)
    :breakable(turn, _, _) => 1 + breakables_in(turn)
  }
}
