// The statement tree that a goal is pushed through.
//
// Each statement and condition has a source, which is any text that tells your user where it came
// from, such as "deploy.sh:12". Claims and problems repeat it.

pub module

import ./logic { Term, TermError, Variable }

// What's to be shown of any run of `body` that starts under the assumptions: that it has met the
// goals if it reaches the end or a finish, and the failure goals if it reaches a fail.
pub data Task {
  assumptions: List<Condition> = [],
  body: List<Statement>,
  goals: List<Condition>,
  failure_goals: List<Condition> = [],
}

// An assumption, a goal, a failure goal or an invariant.
pub type Condition { pub readonly source: Text, pub readonly term: Term }
  where term.sort is :boolean

pub type Statement { pub readonly source: Text, pub readonly action: Action } where fits(action)

pub type Action =
  | assign(Variable, Term)
  | choose(Variable)
  | assume(Term)
  | assert(Term)
  | branch(Term, List<Statement>, List<Statement>)
  | while_loop(Term, List<Condition>, List<Statement>)
  | jump(Jump)

// The number is of levels: 1 for the nearest loop, 2 for the one around that, and so on.
pub type Jump = break_loop(Int) | continue_loop(Int) | finish_run | fail_run

fn fits(action: Action) -> Bool {
  match action {
    :assign(variable, term) => term.sort == variable.sort
    :choose(_) | :jump(_) => true
    :assume(test) | :assert(test) | :branch(test, _, _) | :while_loop(test, _, _) =>
      test.sort is :boolean
  }
}

// What's proved of a task is only of use if it's the task that the caller wrote.
spec fn Statement.is_made_of(self, source: Str, action: Action) -> Bool {
  @source == source and identical(@action, action)
}

pub fn condition(source: Str, term: Term) -> Condition fails TermError {
  claim fails == (term.sort is not :boolean)
  claim if succeeds { result.source == source and result.term == term }

  term.expect_sort(:boolean)
  Condition { source, term }
}

// To assign to one item of an array, assign `a.with_item(index, item)` to `a`.
pub fn assign(source: Str, target: Term, term: Term) -> Statement fails TermError {
  claim fails == (target.shape is not :variable(_) or term.sort != target.sort)
  claim if succeeds {
    target.shape is :variable(written) and result.is_made_of(source, :assign(written, term))
  }

  variable = target.as_variable()
  term.expect_sort(variable.sort)
  Statement { source, action: :assign(variable, term) }
}

// Gives a variable any value at all, as reading input does.
pub fn choose(source: Str, target: Term) -> Statement fails TermError {
  claim fails == (target.shape is not :variable(_))
  claim if succeeds {
    target.shape is :variable(written) and result.is_made_of(source, :choose(written))
  }

  Statement { source, action: :choose(target.as_variable()) }
}

// Leaves out the runs in which `test` is false here. Nothing checks that there are none.
pub fn assume(source: Str, test: Term) -> Statement fails TermError {
  claim fails == (test.sort is not :boolean)
  claim if succeeds { result.is_made_of(source, :assume(test)) }

  test.expect_sort(:boolean)
  Statement { source, action: :assume(test) }
}

// Asks for a claim that `test` is true here. Later claims can then rely on it.
pub fn assert(source: Str, test: Term) -> Statement fails TermError {
  claim fails == (test.sort is not :boolean)
  claim if succeeds { result.is_made_of(source, :assert(test)) }

  test.expect_sort(:boolean)
  Statement { source, action: :assert(test) }
}

pub fn branch(
  source: Str,
  test: Term,
  take then: List<Statement>,
  take otherwise: List<Statement> = [],
) -> Statement fails TermError {
  claim fails == (test.sort is not :boolean)
  claim if succeeds {
    result.is_made_of(source, :branch(test, old then, old otherwise))
  }

  test.expect_sort(:boolean)
  Statement { source, action: :branch(test, then, otherwise) }
}

// Repeats `body` while `test` is true. The invariants have to hold each time that `test` is
// reached. Where it's false, they're all that later claims know about the variables that the body
// changes. A write doesn't count if every path from it leaves the loop by a jump.
pub fn while_loop(
  source: Str,
  test: Term,
  take invariants: List<Condition>,
  take body: List<Statement>,
) -> Statement fails TermError {
  claim fails == (test.sort is not :boolean)
  claim if succeeds {
    result.is_made_of(source, :while_loop(test, old invariants, old body))
  }

  test.expect_sort(:boolean)
  Statement { source, action: :while_loop(test, invariants, body) }
}

// Leaves the nearest loop, or with `levels` of 2, the loop around that. The invariants needn't hold
// here, and the claims after the loop know what was known here.
pub fn break_loop(source: Str, levels: Int = 1) -> Statement {
  claim result.is_made_of(source, :jump(:break_loop(levels)))

  Statement { source, action: :jump(:break_loop(levels)) }
}

// Goes back to the test of the nearest loop, or with `levels` of 2, of the loop around that. Each
// of that loop's invariants gets a claim here.
pub fn continue_loop(source: Str, levels: Int = 1) -> Statement {
  claim result.is_made_of(source, :jump(:continue_loop(levels)))

  Statement { source, action: :jump(:continue_loop(levels)) }
}

// Ends the run successfully, from any depth. Each goal gets a claim here.
pub fn finish_run(source: Str) -> Statement {
  claim result.is_made_of(source, :jump(:finish_run))

  Statement { source, action: :jump(:finish_run) }
}

// Ends the run unsuccessfully, from any depth. Each failure goal gets a claim here, and the goals
// don't apply.
pub fn fail_run(source: Str) -> Statement {
  claim result.is_made_of(source, :jump(:fail_run))

  Statement { source, action: :jump(:fail_run) }
}
