// The labels of the claims that steps become, which no pass may change.

import ../steps { Label, Step }

pub spec fn steps_labels(steps: [Step]) -> [Label] { steps.flat_map(step => step_labels(step)) }

pub spec fn step_labels(step: Step) -> [Label] {
  match step {
    :define(_, _) | :given(_) | :leave(_, _) => []
    :show(label, _) => [label]
    :branch(_, then, otherwise) => steps_labels(then) + steps_labels(otherwise)
    :aside(inner) | :breakable(inner, _, _) => steps_labels(inner)
  }
}

pub proof fn labels_join(first: [Step], second: [Step]) {
  claim steps_labels(first + second) == steps_labels(first) + steps_labels(second)
}
