// Pushes a goal backward through a program, and returns the claims that guarantee it.

pub module

import ./logic { Term }
import ./program { Task }
import ./src/notation { line_about, name_text, on_one_line }
import ./src/steps { Label }
import ./src/definitions/contents { has_loop }
import ./src/definitions/labels { claim_labels, label_of, task_labels }
import ./src/definitions/meaning { Naming, Scene, World, holds }
import ./src/definitions/misses { can_miss, has_false_claim }
import ./src/definitions/problems {
  bare_loops, has_bare_loop, has_conflict_over, has_stray_jump, is_well_formed, task_fits,
  task_uses,
}
import ./src/definitions/runs { Supplies, can_go_wrong, goes_wrong }
import ./src/definitions/sizes { breakable_loops_in, claim_size, jumps_in, task_parts, task_size }
import ./src/definitions/textbook { can_violate }
import ./src/lemmas/bounds { breaks_are_in_loops, breaks_are_jumps }
import ./src/lemmas/label_count { labels_are_few }
import ./src/lemmas/matching { verdicts_agree }
import ./src/lemmas/replay { violations_are_real }
import ./src/lemmas/written { unused_is_unwritten }
import ./src/passes/collect { collect }
import ./src/passes/flatten { flatten }
import ./src/passes/inspect
import ./src/passes/names { path_variable }
import ./src/passes/pull_back { pull_back }
import ./src/passes/simplify { simplify }
import ./src/passes/survey { contains_break }

// This needs nearly 8 MiB of stack. README.md gives a limit for 1 MiB.
pub const default_max_nesting = 5000

// Tasks with this many parts were measured to need 1.5 to 4 GB.
pub const default_max_parts = 10_000_000

// Returns one claim for each assertion and goal, two for each invariant, and one for each condition
// that's due at each jump, in the order of the program. If they're all true, then no run that
// starts under the assumptions violates an assertion, each one that reaches the end or a finish
// meets the goals, and each one that reaches a fail meets the failure goals.
//
// `max_nesting` limits how deep statements nest, and separately how deep a term does, so that a
// deep task fails instead of overflowing the stack. On a stack of 1 MiB, pass 250. It doesn't limit
// how long a block is.
//
// `max_parts` limits the total `size()` of the task's terms. A term that's built by using the last
// one twice doubles at each step, so without it a few dozen steps would fill any memory.
pub fn claims_for(
  task: Task,
  max_nesting: Size = default_max_nesting,
  max_parts: Size = default_max_parts,
) -> List<Claim> fails Problem {
  // If the claims are true at some start, whatever their intermediate values are, then no run from
  // that start goes wrong.
  claim if succeeds {
    every world: World {
      if every naming: Naming { result.all(one => one.is_true(Scene { world, naming })) } {
        every supplies: Supplies { not goes_wrong(task, world, supplies) }
      }
    }
  }

  // A claim is only false if the textbook's rules can violate the condition that its label names.
  claim if succeeds {
    every world: World {
      every naming: Naming {
        every one in result {
          one.is_true(Scene { world, naming }) or can_violate(task, label_of(one), world)
        }
      }
    }
  }

  // Without loops, a false claim is never a false alarm.
  claim if succeeds and not has_loop(task.body) {
    every world: World {
      every naming: Naming {
        result.all(one => one.is_true(Scene { world, naming })) or can_go_wrong(task, world)
      }
    }
  } by {
    violations_are_real(task)
  }

  // Simplifying never makes a false claim true, or a true one false.
  claim if succeeds {
    every world: World {
      every label: Label {
        has_false_claim(result, label, world) == can_miss(pull_back(task), label, world)
      }
    }
  }

  // Each assertion, invariant, goal and jump gets its claims, in order, and there are no others.
  claim if succeeds { claim_labels(result) == task_labels(task) }

  // A loop without an invariant is never skipped, and the report names every one.
  claim if has_bare_loop(task.body) { fails }
  claim if fails :missing_invariants(sources) {
    not sources.is_empty() and sources == bare_loops(task.body)
  }

  // A task is refused just when it has a problem, and the problem that's reported is a real one.
  claim succeeds == (is_well_formed(task, max_nesting, max_parts) and not has_bare_loop(task.body))
  claim if fails :missing_invariants(_) { is_well_formed(task, max_nesting, max_parts) }
  claim if fails :name_conflict(_, name) { has_conflict_over(task, name) }
  claim if fails :intermediate_value(_) { task_uses(task, :intermediate_value) }
  claim if fails :too_deep(_) { not task_fits(task, max_nesting) }
  claim if fails :too_large(_) { task_parts(task) > max_parts }
  claim if fails :no_such_loop(source) { has_stray_jump(task.body, 0, source) }

  // Without jumps, the number of claims is linear in the task's size, and so is the size of each,
  // however many branches follow one another. With them, both are still bounded by a polynomial.
  spec n = task_size(task)
  spec jumps = jumps_in(task.body)
  spec breakable_loops = breakable_loops_in(task.body)
  claim if succeeds { result.size <= (2 + jumps) * n } by { labels_are_few(task) }
  claim if succeeds {
    every one in result {
      claim_size(one) <= 1 + 7 * n * (6 + jumps) * (1 + 4 * breakable_loops)
    }
  }

  claim if succeeds and jumps == 0 {
    every one in result { claim_size(one) <= 1 + 42 * n }
  } by {
    breaks_are_jumps(task.body)
  }

  variables = inspect.inspect(task, max_nesting, max_parts)
  reached = path_variable(variables)
  pulled = pull_back(task)
  proof unused_is_unwritten(task.body, reached)
  steps = if contains_break(task.body) { flatten(pulled, reached) } else { pulled }
  proof breaks_are_in_loops(task.body)
  simplified = simplify(steps)
  claims = collect(simplified)
  proof verdicts_agree(claims, simplified, steps)
  claims
}

// Says that `goal` is true wherever all of `givens` are, whatever the values that they name. In
// these terms, x@0 is the value that x starts with, and x@1, x@2 and so on are later ones. After a
// loop with a break, booleans such as reached@1 may name the conditions for getting to its parts.
//
// `source` is that of the condition. If the claim is at a jump, `jump` is the jump's source.
pub data Claim { kind: Kind, source: Text, givens: List<Term>, goal: Term, jump: Text? = none }

internal spec fn Claim.is_true(self, scene: Scene) -> Bool {
  if @givens.all(given => holds(given, scene)) { holds(@goal, scene) } else { true }
}

pub table Kind            | description: Str {
  goal                    | "the goal holds at the end"
  assertion               | "the assertion holds"
  invariant_on_entry      | "the invariant holds when the loop starts"
  invariant_preserved     | "the invariant holds after each turn"
  invariant_on_continuing | "the invariant holds on continuing"
  goal_on_finishing       | "the goal holds on finishing"
  failure_goal            | "the failure goal holds on failing"
}

// The source, the kind and any jump, on one line whatever the sources hold.
pub fn Claim.label(self) -> Text {
  line = line_about(@source, @kind.description)
  if @jump is some(jump) { "{line} at {on_one_line(jump)}" } else { line }
}

// True if simplifying was enough to show this claim. It then has no givens, and its goal is `true`.
pub fn Claim.is_settled(self) -> Bool {
  // A caller who skips the settled claims never skips a false one.
  claim if result {
    every scene: Scene { @is_true(scene) }
  }

  @goal.shape is :truth(true)
}

Claim is Shown {
  fn text(self) -> Text {
    var out = @label()
    for given in @givens { out.add("\n  given {given}") }
    out + "\n  show {@goal}"
  }
}

// Why a task has no claims. Each case holds the source that it's about.
pub type Problem =
  | missing_invariants(List<Text>)
  | name_conflict(Text, Text)  // The second is the name.
  | intermediate_value(Text)
  | too_deep(Text)
  | too_large(Text)     // This is where the count passed the limit.
  | no_such_loop(Text)  // A jump's levels are below 1, or more than the loops around it.

Problem is Shown {
  fn text(self) -> Text {
    match self {
      :missing_invariants(sources) =>
        sources.map(source => line_about(source, "this loop has no invariant")).join("\n")
      :name_conflict(source, name) =>
        line_about(source, "{name_text(name)} is also used with other sorts")
      :intermediate_value(source) => line_about(
        source,
        "an intermediate value only has a meaning in the claim that it came from",
      )
      :too_deep(source) => line_about(source, "this is nested more deeply than max_nesting allows")
      :too_large(source) => line_about(
        source,
        "written out, the terms up to here have more parts than max_parts allows",
      )
      :no_such_loop(source) =>
        line_about(source, "there is no loop that many levels around this jump")
    }
  }
}
