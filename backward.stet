// Pushes a goal backward through a program, and returns the claims that guarantee it.

pub module

import ./src/inspect

// Why a task has no claims. Each case holds the source that it's about.
pub type Problem =
  | missing_invariants(List<Text>)
  | name_conflict(Text, Text)  // The second is the name.
  | intermediate_value(Text)
  | too_deep(Text)

Problem is Shown {
  fn text(self) -> Text {
    match self {
      :missing_invariants(sources) =>
        sources.map(source => "{source}: this loop has no invariant").join("\n")
      :name_conflict(source, name) => "{source}: {name} is also used with other sorts"
      :intermediate_value(source) =>
        "{source}: an intermediate value only has a meaning in the claim that it came from"
      :too_deep(source) => "{source}: this is nested more than {inspect.max_nesting} levels deep"
    }
  }
}
