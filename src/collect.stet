// Makes a claim of each step that has something to show, from the steps that lead up to it.

import ../backward { Claim }
import ../logic { Term }
import ./fold { all_of, fold, opposite }
import ./pull_back { Step }

pub fn collect(steps: [Step]) -> List<Claim> {
  var path = List<Step>()
  claims_in(steps, edit path)
}

// `path` has the steps that lead to these, and is left as it was.
fn claims_in(steps: [Step], edit path: List<Step>) -> List<Claim> {
  start = path.size
  var claims = List<Claim>()
  for step in steps {
    match step {
      :define(_, _) | :given(_) => {}
      :show(kind, source, goal) => claims.push(Claim { kind, source, givens: facts(path), goal })
      :branch(test, then, otherwise) => {
        claims.append(claims_under(test, then, edit path))
        claims.append(claims_under(opposite(test), otherwise, edit path))
      }
      :aside(inner) => claims.append(claims_in(inner, edit path))
    }

    path.push(step)
  }

  path.truncate(start)
  claims
}

fn claims_under(test: Term, arm: [Step], edit path: List<Step>) -> List<Claim> {
  path.push(:given(test))
  claims = claims_in(arm, edit path)
  _ = path.pop()
  claims
}

// What's known once these steps are done. A whole branch is one fact, which has each arm once.
fn facts(steps: [Step]) -> List<Term> { steps.filter_map(step => fact_of(step)) }

fn fact_of(step: Step) -> Term? {
  match step {
    :define(value, term) => Term.of_shape(:apply(:equal, [Term.of_shape(:value(value)), term]))
    :given(term) => term
    :show(_, _, _) | :aside(_) => none
    :branch(test, then, otherwise) =>
      fold(:if_else, [test, all_of(facts(then)), all_of(facts(otherwise))])
  }
}
