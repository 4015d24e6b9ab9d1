// Walks from the goals back to the start, and turns each statement into steps about values.
//
// The textbook rule for `x := e` rewrites all that follows it, and the rule for a branch copies all
// that follows into both arms. Here, what follows already speaks of a named value such as x@2. So
// an assignment only has to say what x@2 is, and both arms of a branch can speak of the same x@2.

import ../backward { Kind }
import ../logic { Term }
import ../program { Condition, Statement, Task }
import ./steps { Step }
import ./versions { Versions, writes_in, writes_of }

pub fn pull_back(task: Task) -> List<Step> {
  // Counting down from here leaves each variable at version 0 when the start is reached.
  var versions = writes_in(task.body)
  goals = shows(:goal, task.goals, versions)
  body = pull_back_block(task.body, edit versions)
  givens(task.assumptions, versions) + body + goals
}

// Moves `versions` from the end of the block to its start, as the next few functions do too.
fn pull_back_block(block: [Statement], edit versions: Versions) -> List<Step> {
  var latest_first = List<Step>()
  for statement in reverse block {
    latest_first.append(pull_back_statement(statement, edit versions).reversed())
  }

  latest_first.reversed()
}

fn pull_back_statement(statement: Statement, edit versions: Versions) -> List<Step> {
  match statement.action {
    :assign(variable, term) => {
      assigned = versions.step_back(variable, 1)
      [:define(assigned, versions.substitute(term))]
    }
    :choose(variable) => {
      _ = versions.step_back(variable, 1)
      []
    }
    :assume(test) => [:given(versions.substitute(test))]
    :assert(test) => {
      fact = versions.substitute(test)
      [:show(:assertion, statement.source, fact), :given(fact)]
    }
    :branch(test, then, otherwise) => {
      writes = writes_of(statement)
      otherwise_steps = pull_back_arm(otherwise, writes, edit versions)
      versions.add(writes)
      then_steps = pull_back_arm(then, writes, edit versions)
      [:branch(versions.substitute(test), Frozen.of(then_steps), Frozen.of(otherwise_steps))]
    }
    :while_loop(test, invariants, body) => pull_back_loop(test, invariants, body, edit versions)
  }
}

// Both arms have to start from the same versions. So if this one writes a variable less often than
// the whole branch does, it starts by copying the variable's value to a later version.
fn pull_back_arm(arm: [Statement], branch_writes: Versions, edit versions: Versions) -> List<Step> {
  arm_writes = writes_in(arm)
  steps = pull_back_block(arm, edit versions)
  var copies = List<Step>()
  for variable, count in branch_writes.numbers {
    unused = count - arm_writes.get(variable)
    if unused > 0 {
      later = versions.step_back(variable, unused)
      copies.push(:define(later, Term.of_shape(:value(versions.value(variable)))))
    }
  }

  copies.reversed() + steps
}

// The end of a turn shares its versions with the loop's exit. That's safe because the turn is an
// aside, so no claim speaks of both.
fn pull_back_loop(
  test: Term,
  invariants: [Condition],
  body: [Statement],
  edit versions: Versions,
) -> List<Step> {
  exit = givens(invariants, versions) + [Step.given(opposite_of(versions.substitute(test)))]

  turn_end = shows(:invariant_preserved, invariants, versions)
  body_steps = pull_back_block(body, edit versions)
  turn_start = givens(invariants, versions) + [Step.given(versions.substitute(test))]

  // A turn may start with any values of the variables that the body changes.
  for variable, _ in writes_in(body).numbers { _ = versions.step_back(variable, 1) }

  entry = shows(:invariant_on_entry, invariants, versions)
  entry + [Step.aside(Frozen.of(turn_start + body_steps + turn_end))] + exit
}

fn givens(conditions: [Condition], versions: Versions) -> List<Step> {
  conditions.map(condition => Step.given(versions.substitute(condition.term)))
}

fn shows(kind: Kind, conditions: [Condition], versions: Versions) -> List<Step> {
  conditions.map(
    condition => Step.show(kind, condition.source, versions.substitute(condition.term))
  )
}

fn opposite_of(test: Term) -> Term { Term.of_shape(:apply(:opposite, [test])) }
