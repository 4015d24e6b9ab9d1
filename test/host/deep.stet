// A library that builds deep tasks, so that test/stack.py can run them on a host's small stack.

import backward { claims_for }
import backward/logic { Term, integer, number }
import backward/program { Statement, Task, assign, branch, condition }
import backward/smt

// Sets x to j if k is j, for each j below the count.
export fn else_ifs(count: Size, max_nesting: Size) -> Text
    fails backward.Problem | logic.TermError {
  x = integer("x")
  var body = List<Statement>()
  for j in reverse 0..count {
    body = [branch("if", integer("k").equal_to(number(j)), [assign("set", x, number(j))], body)]
  }

  report(Task { body, goals: [condition("goal", x.at_least(number(0)))] }, max_nesting)
}

export fn long_sum(count: Size, max_nesting: Size) -> Text
    fails backward.Problem | logic.TermError {
  var total = integer("v0")
  for at in 1..count { total = total.plus(integer("v{at}")) }
  report(Task { body: [], goals: [condition("goal", total.at_least(number(0)))] }, max_nesting)
}

// Counts the claims that come out as text and as SMT-LIB, unless the task is too deep.
fn report(task: Task, max_nesting: Size) -> Text {
  claims = claims_for(task, max_nesting) catch :too_deep(_) { return "too deep" }
  shown = claims.sum(made => "{made}".count("\n  show "))
  "{claims.size} claims, {shown} shown, {smt.script(claims).count("(check-sat)")} queries"
}
