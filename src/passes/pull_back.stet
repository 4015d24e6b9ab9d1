// Walks from the goals back to the start, and turns each statement into steps about values.
//
// The textbook rule for `x := e` rewrites all that follows it, and the rule for a branch copies all
// that follows into both arms. Here, what follows already speaks of a named value such as x@2. So
// an assignment only has to say what x@2 is, and both arms of a branch can speak of the same x@2.

import ../../backward { Kind }
import ../../logic { Term, Value, Variable }
import ../../program { Condition, Statement, Task }
import ../steps { Label, Step, dead_end }
import ../definitions/contents { has_break }
import ../definitions/labels { block_labels, condition_labels, statement_labels, task_labels }
import ../definitions/sizes {
  block_size, breakable_loops_in, breakable_loops_of, conditions_size, jumps_in, size_of,
  statement_size, task_size,
}
import ../lemmas/bounds { allowance_in, allowance_of }
import ../lemmas/converse { asks_only, gives_all, gives_outcome, is_fair, is_fair_one, is_fair_to }
import ../lemmas/loop_rule {
  Loop, are_copies, checks, givens_suppose, shows_check, supposes, supposes_test, test_supposed,
}
import ../lemmas/mentions { are_fresh, steps_mention }
import ../lemmas/numbering { is_numbered, numbered_join }
import ../lemmas/records { in_order }
import ../lemmas/rules { is_sound, is_sound_one }
import ../lemmas/step_labels { steps_labels }
import ../lemmas/step_sizes { breakables_in, no_peak, peak_in, peak_join }
import ../lemmas/task_rule { guarantees, task_rule }
import ../lemmas/whole_loop { loop_is_right }
import ./context { Context, Enclosing }
import ./cursor { Cursor }
import ./fold
import ./survey { survey_of }
import ./versions { Versions }
import ./writes { Writes, count_in, count_of, writes_in, writes_of }

pub fn pull_back(task: Task) -> List<Step> {
  claim guarantees(result, task)
  claim is_fair_to(result, task)
  claim are_fresh(result)
  claim steps_labels(result) == task_labels(task)
  claim every value: Value {
    if steps_mention(result, value) { value.version <= count_in(task.body, value.variable) }
  }

  claim peak_in(result)
    <= (6 + jumps_in(task.body) + 3 * breakable_loops_in(task.body)) * task_size(task)
  claim breakables_in(result) == breakable_loops_in(task.body)

  // Counting down from here leaves each variable at version 0 when the start is reached.
  var cursor = Cursor(Versions.after(writes_in(task.body)))
  spec after = cursor.versions
  goals = shows(:goal, none, task.goals, cursor.versions)
  context = Context { task }
  body = pull_back_block(task.body, context, edit cursor)
  assumptions = givens(task.assumptions, cursor.versions)

  proof task_rule(task, context, assumptions, cursor.versions, body, after, goals)
  proof converse.task_is_fair(task, context, assumptions, cursor.versions, body, after, goals)

  // The three parts use their versions one after another.
  proof numbered_join(cursor.versions, body, after, goals, after)
  proof numbered_join(cursor.versions, assumptions, cursor.versions, body + goals, after)
  proof peak_join(assumptions, body + goals)
  assumptions + (body + goals)
}

// Moves the cursor from the end of the block to its start, as the next few functions do too.
fn pull_back_block(block: [Statement], context: Context, edit cursor: Cursor) -> List<Step> {
  spec after = old cursor.versions

  proved require every v: Variable { cursor.versions.get(v) >= count_in(block, v) }
  proved require context.has_room_for(block_size(block))
  proved require cursor.has_exits_of(context) or not has_break(block)
  claim cursor.is_before(old cursor)
  claim every v: Variable { cursor.versions.get(v) == after.get(v) - count_in(block, v) }

  claim is_sound(block, context, cursor.versions, result, after)
  claim is_fair(block, context, cursor.versions, result, after)
  claim is_numbered(result, cursor.versions, after)
  claim steps_labels(result) == block_labels(block, context.duties())
  claim peak_in(result) <= allowance_in(block, context.jump_size())
  claim breakables_in(result) == breakable_loops_in(block)

  proof converse.empty_is_fair(context, cursor.versions)
  var latest_first = List<Step>()
  for at, statement in reverse block {
    invariant every v: Variable {
      cursor.versions.get(v) == after.get(v) - count_in(block[at..], v)
    }

    invariant cursor.is_before(old cursor)
    invariant steps_labels(latest_first.reversed()) == block_labels(block[at..], context.duties())
    invariant peak_in(latest_first.reversed()) <= allowance_in(block[at..], context.jump_size())
    invariant breakables_in(latest_first) == breakable_loops_in(block[at..])

    // The steps so far ask enough, ask no more than they should, and define only fresh values.
    invariant is_sound(block[at..], context, cursor.versions, latest_first.reversed(), after)
    invariant is_fair(block[at..], context, cursor.versions, latest_first.reversed(), after)
    invariant is_numbered(latest_first.reversed(), cursor.versions, after)

    spec middle = cursor.versions
    spec rest = latest_first.reversed()
    steps = pull_back_statement(statement, context, edit cursor)
    spec before = cursor.versions
    proof rules.sequence_rule(block[at..], context, before, steps, middle, rest, after)
    proof converse.sequence_is_fair(block[at..], context, before, steps, middle, rest, after)
    proof numbered_join(before, steps, middle, rest, after)
    proof peak_join(steps, rest)
    latest_first.append(steps.reversed())
  }

  latest_first.reversed()
}

fn pull_back_statement(statement: Statement, context: Context, edit cursor: Cursor) -> List<Step> {
  spec after = old cursor.versions

  proved require every v: Variable { cursor.versions.get(v) >= count_of(statement, v) }
  proved require context.has_room_for(statement_size(statement))
  proved require cursor.has_exits_of(context) or not has_break([statement])
  claim cursor.is_before(old cursor)
  claim every v: Variable {
    cursor.versions.get(v) == after.get(v) - count_of(statement, v)
  }

  claim is_sound_one(statement, context, cursor.versions, result, after)
  claim is_fair_one(statement, context, cursor.versions, result, after)
  claim is_numbered(result, cursor.versions, after)
  claim steps_labels(result) == statement_labels(statement, context.duties())
  claim peak_in(result) <= allowance_of(statement, context.jump_size())
  claim breakables_in(result) == breakable_loops_of(statement)

  // Each case cites two lemmas, one that its steps ask enough and one that they ask no more.
  match statement.action {
    :assign(variable, term) => {
      assigned = cursor.step_back(variable, 1)
      step = Step.define(assigned, cursor.versions.substitute(term))
      proof rules.assign_rule(statement, context, cursor.versions, step, after)
      proof converse.simple_is_fair(statement, context, cursor.versions, [step], after)
      [step]
    }
    :choose(variable) => {
      _ = cursor.step_back(variable, 1)
      proof rules.choose_rule(statement, context, cursor.versions, after)
      proof converse.simple_is_fair(statement, context, cursor.versions, [], after)
      []
    }
    :assume(test) | :assert(test) => {
      fact = cursor.versions.substitute(test)
      spec named = fact
      steps: List<Step> = if statement.action is :assert(_) {
        [:show(Frozen.of(Label { kind: :assertion, source: statement.source }), fact), :given(fact)]
      } else {
        [:given(fact)]
      }

      proof rules.test_rule(statement, context, cursor.versions, named, steps)
      proof converse.simple_is_fair(statement, context, cursor.versions, steps, cursor.versions)
      steps
    }
    :branch(test, then, otherwise) => {
      (writes, mark) = (writes_of(statement), cursor.mark())
      otherwise_steps = pull_back_arm(otherwise, writes, context, edit cursor)
      spec start = cursor.versions

      cursor.return_to(mark, writes)
      spec end = cursor.versions
      then_steps = pull_back_arm(then, writes, context, edit cursor)
      spec before = cursor.versions
      proof rules.same_rule(then, context, before, then_steps, end, before, after)
      proof rules.same_rule(otherwise, context, start, otherwise_steps, after, before, after)
      proof converse.same_is_fair(then, context, before, then_steps, end, before, after)
      proof converse.same_is_fair(otherwise, context, start, otherwise_steps, after, before, after)

      named = cursor.versions.substitute(test)
      step = Step.branch(named, Frozen.of(then_steps), Frozen.of(otherwise_steps))
      proof rules.branch_rule(statement, context, before, step, after)
      proof converse.branch_is_fair(statement, context, before, step, after)
      [step]
    }
    :while_loop(_, _, _) => pull_back_loop(statement, context, edit cursor)
    :jump(_) => pull_back_jump(statement, context, cursor)
  }
}

// A jump shows what's due where it lands. No run goes on to the next statement, so that's a dead
// end. A break instead hands what's known here to the end of its loop.
fn pull_back_jump(statement: Statement, context: Context, cursor: Cursor) -> List<Step> {
  proved require in_order(cursor.versions, cursor.versions), context.has_room_for(0)
  proved require cursor.has_exits_of(context) or not has_break([statement])
  claim is_sound_one(statement, context, cursor.versions, result, cursor.versions)
  claim is_fair_one(statement, context, cursor.versions, result, cursor.versions)
  claim is_numbered(result, cursor.versions, cursor.versions)
  claim steps_labels(result) == statement_labels(statement, context.duties())
  claim statement.action is :jump(_) and peak_in(result) <= 1 + context.jump_size()
  claim breakables_in(result) == 0

  // A break costs nothing for a variable that already has the value that it will after the loop.
  claim if result is [:leave(levels, handovers)] {
    context.has_loop(levels)
      and every one in handovers { not context.loops[levels - 1].exit.has(one.value) }
  }

  versions = cursor.versions
  :jump(jump) = statement.action else panic("only a jump is passed in")
  source = statement.source
  due = match jump {
    :break_loop(levels) => {
      step = Step.leave(levels, cursor.handovers(levels))
      proof rules.break_rule(statement, context, versions, step)
      proof converse.break_is_fair(statement, context, versions, step)
      return [step]
    }
    :continue_loop(levels) =>
      shows(:invariant_on_continuing, source, context.loops[levels - 1].invariants, versions)
    :finish_run => shows(:goal_on_finishing, source, context.task.goals, versions)
    :fail_run => shows(:failure_goal, source, context.task.failure_goals, versions)
  }

  last = dead_end()
  proof rules.jump_rule(statement, context, versions, due, last)
  proof converse.jump_is_fair(statement, context, versions, due, last)
  due + [last]
}

// Both arms have to start from the same versions. So if this one writes a variable less often than
// the whole branch does, it starts by copying the variable's value to a later version.
fn pull_back_arm(
  arm: [Statement],
  branch_writes: Writes,
  context: Context,
  edit cursor: Cursor,
) -> List<Step> {
  spec after = old cursor.versions

  proved require every v: Variable {
    cursor.versions.get(v) >= branch_writes.get(v) >= count_in(arm, v)
  }

  proved require context.has_room_for(block_size(arm))
  proved require cursor.has_exits_of(context) or not has_break(arm)
  claim cursor.is_before(old cursor)
  claim every v: Variable {
    cursor.versions.get(v) == after.get(v) - branch_writes.get(v)
  }

  claim is_sound(arm, context, cursor.versions, result, after)
  claim is_fair(arm, context, cursor.versions, result, after)
  claim is_numbered(result, cursor.versions, after)
  claim steps_labels(result) == block_labels(arm, context.duties())
  claim peak_in(result) <= allowance_in(arm, context.jump_size()) + 3 * branch_writes.counts.size
  claim breakables_in(result) == breakable_loops_in(arm)

  starts = cursor.versions.values_before(branch_writes)
  steps = pull_back_block(arm, context, edit cursor)
  var copies = List<Step>()
  for at, start in starts {
    invariant every v: Variable {
      is_done = any done in starts[..at] { done.variable == v }
      cursor.versions.get(v)
        == after.get(v) - if is_done { branch_writes.get(v) } else { count_in(arm, v) }
    }

    // Each copy moves the arm's start back, and leaves it sound.
    invariant is_sound(arm, context, cursor.versions, copies.reversed() + steps, after)
    invariant is_fair(arm, context, cursor.versions, copies.reversed() + steps, after)
    invariant is_numbered(copies.reversed() + steps, cursor.versions, after)
    invariant steps_labels(copies.reversed()) == []
    invariant peak_in(copies.reversed()) <= 3 * at
    invariant breakables_in(copies) == 0

    unused = cursor.versions.get(start.variable) - start.version
    if unused > 0 {
      spec middle = cursor.versions
      spec rest = copies.reversed() + steps
      later = cursor.step_back(start.variable, unused)
      step = Step.define(later, Term.of_shape(:value(start)))
      proof rules.copy_rule(arm, context, cursor.versions, step, middle, rest, after)
      proof converse.copy_is_fair(arm, context, cursor.versions, step, middle, rest, after)
      proof numbered_join(cursor.versions, [step], middle, rest, after)
      proof peak_join([step], copies.reversed())
      copies.push(step)
    }
  }

  proof peak_join(copies.reversed(), steps)
  copies.reversed() + steps
}

// The end of a turn shares its versions with the loop's exit. That's safe because the turn is an
// aside, so no claim speaks of both. A turn that ends in a break is the last, so the versions that
// it got to are the exit's too.
//
// A variable that's only written on the way out needs no new version at the start of a turn. It
// takes one at the exit instead, which is a copy of its old value if the loop ends by its test.
fn pull_back_loop(statement: Statement, context: Context, edit cursor: Cursor) -> List<Step> {
  spec after = old cursor.versions

  proved require every v: Variable { cursor.versions.get(v) >= count_of(statement, v) }
  proved require context.has_room_for(statement_size(statement))
  proved require cursor.has_exits_of(context) or not has_break([statement])
  claim cursor.is_before(old cursor)
  claim every v: Variable {
    cursor.versions.get(v) == after.get(v) - count_of(statement, v)
  }

  claim is_sound_one(statement, context, cursor.versions, result, after)
  claim is_fair_one(statement, context, cursor.versions, result, after)
  claim is_numbered(result, cursor.versions, after)
  claim steps_labels(result) == statement_labels(statement, context.duties())
  claim peak_in(result) <= allowance_of(statement, context.jump_size())
  claim breakables_in(result) == breakable_loops_of(statement)

  :while_loop(test, invariants, body) = statement.action else never
  survey = survey_of(body)
  test_is_false = givens_at_test(invariants, test, false, cursor.versions)
  kept_at_exit = survey.kept_values(cursor.versions)
  inner = context.inside(Enclosing { invariants, exit: proof_only(cursor.exit_of(survey)) })

  cursor.enter_loop(survey)
  spec end = cursor.versions
  turn_end = shows(:invariant_preserved, none, invariants, cursor.versions)
  body_steps = pull_back_block(body, inner, edit cursor)
  spec head = cursor.versions
  turn_start = givens_at_test(invariants, test, true, cursor.versions)
  exit = cursor.leave_loop(survey)

  entry = shows(:invariant_on_entry, none, invariants, cursor.versions)
  copies = copies_to(kept_at_exit, cursor.versions)

  spec parts = Loop {
    before: cursor.versions,
    head,
    end,
    after,
    turn_start,
    body: body_steps,
    turn_end,
    copies,
    test_is_false,
    exit,
  }

  turn = Frozen.of(turn_start + (body_steps + turn_end))
  by_test = copies + test_is_false
  rest: List<Step> = if survey.is_breakable {
    [:breakable(turn, Frozen.of(by_test), Frozen.of(exit))]
  } else {
    [Step.aside(turn)] + by_test
  }

  proof loop_is_right(statement, context, inner, parts, kept_at_exit, entry, rest)
  entry + rest
}

// Defines each of these later values as the one that its variable has here.
fn copies_to(values: [Value], versions: Versions) -> List<Step> {
  claim are_copies(result, values, versions)
  claim steps_labels(result) == []
  claim peak_in(result) == 3 * values.size by { no_peak(result) }
  claim breakables_in(result) == 0

  values.map(later => Step.define(later, Term.of_shape(:value(versions.value(later.variable)))))
}

// What's known once a loop's test has had this outcome.
fn givens_at_test(
  invariants: [Condition],
  test: Term,
  outcome: Bool,
  versions: Versions,
) -> List<Step> {
  proved require in_order(versions, versions)
  claim supposes_test(result, invariants, test, outcome, versions)
  claim gives_all(result, invariants, versions) and gives_outcome(result, test, outcome, versions)
  claim is_numbered(result, versions, versions)
  claim steps_labels(result) == []
  claim peak_in(result) <= conditions_size(invariants) + size_of(test) + 1
  claim breakables_in(result) == 0

  steps = givens(invariants, versions)
  named = versions.substitute(test)
  spec tested = named
  last = Step.given(if outcome { named } else { fold.opposite(named) })
  proof test_supposed(steps, invariants, test, outcome, versions, tested, last)
  steps + [last]
}

fn givens(conditions: [Condition], versions: Versions) -> List<Step> {
  proved require in_order(versions, versions)
  claim supposes(result, conditions, versions)
  claim gives_all(result, conditions, versions)
  claim is_numbered(result, versions, versions)
  claim steps_labels(result) == []
  claim peak_in(result) <= conditions_size(conditions)
  claim breakables_in(result) == 0

  steps = conditions.map(condition => Step.given(versions.substitute(condition.term)))
  proof no_peak(steps)
  proof givens_suppose(steps, conditions, versions)
  steps
}

fn shows(kind: Kind, jump: Text?, conditions: [Condition], versions: Versions) -> List<Step> {
  proved require in_order(versions, versions)
  claim checks(result, conditions, versions)
  claim asks_only(result, kind, jump, conditions, versions)
  claim is_numbered(result, versions, versions)
  claim steps_labels(result) == condition_labels(kind, jump, conditions)
  claim peak_in(result) <= conditions_size(conditions)
  claim breakables_in(result) == 0

  steps = conditions.map(condition => {
    label = Label { kind, source: condition.source, jump }
    Step.show(Frozen.of(label), versions.substitute(condition.term))
  })

  proof no_peak(steps)
  proof shows_check(steps, conditions, versions)
  steps
}
