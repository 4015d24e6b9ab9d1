import random
import ../../logic { boolean, integer, number, truth }
import ../../program {
  assign, assume, branch, break_loop, choose, continue_loop, fail_run, finish_run, while_loop,
}
import ../../tests/changes_model { changed_by, written_in }

fn write_x() -> Statement { assign("write", integer("x"), number(1)) }

fn maybe(take then: List<Statement>, take otherwise: List<Statement> = []) -> Statement {
  branch("if", boolean("p"), then, otherwise)
}

fn inner_loop(take body: List<Statement>) -> Statement {
  while_loop("loop", boolean("q"), [], body)
}

fn keeps_x(body: [Statement]) -> Bool { kept_by(body).has(integer("x").as_variable()) }

test "a write is on the way out if every path from it leaves the loop" {
  write = each(write_x(), choose("choose", integer("x")))
  out = each(
    break_loop("1"),
    break_loop("2", 2),
    continue_loop("3", 2),
    finish_run("4"),
    fail_run("5"),
  )
  expect keeps_x([write, out])
  expect keeps_x([maybe([write, assume("more", boolean("q")), out])])
  expect keeps_x([maybe([maybe([write]), out])])
  expect keeps_x([maybe([write, maybe([out], [out])])])
  expect keeps_x([maybe([continue_loop("earlier")]), write, out])

  expect not keeps_x([write, maybe([out])])
  expect not keeps_x([maybe([write], [out])])
  expect not keeps_x([maybe([write, out]), maybe([write])])
  expect not keeps_x([write, maybe([continue_loop("later")]), out])
}

test "an inner loop's write is judged by where the paths out of that loop go" {
  (write, out) = (write_x(), break_loop("out"))
  expect keeps_x([inner_loop([write, break_loop("both", 2)])])
  expect keeps_x([inner_loop([write]), out])
  expect keeps_x([inner_loop([write, each(break_loop("1"), continue_loop("2"))]), out])
  expect keeps_x([
    inner_loop([maybe([continue_loop("outer", 2)]), write, break_loop("inner")]),
    out,
  ])

  expect not keeps_x([inner_loop([write, break_loop("inner")])])
  expect not keeps_x([inner_loop([write, continue_loop("outer", 2)]), out])
  expect not keeps_x([write, inner_loop([break_loop("both", 2)])])
}

test "a write may come back by a jump that's before it, on an inner loop's next turn" {
  expect not keeps_x([inner_loop([maybe([continue_loop("outer", 2)]), write_x()]), fail_run("out")])
}

test "it's never worked out which tests can be true" {
  out = break_loop("out")
  expect not keeps_x([write_x(), branch("if", truth(true), [out])])
  expect not keeps_x([write_x(), assume("never", truth(false))])
  expect not keeps_x([write_x(), while_loop("endless", truth(true), [], [fail_run("fail")])])
}

test "a write or a continue that no path reaches doesn't count" {
  expect keeps_x([maybe([each(break_loop("1"), continue_loop("2")), write_x()])])
  expect keeps_x([write_x(), break_loop("out"), continue_loop("dead")])
}

// Each write has its own variable, so that none hides a wrong answer about another.
fn random_block(edit rng: random.Rng, depth: Int, loops: Int) -> List<Statement> {
  List.filled_by(rng.below(5), _ => match rng.below(if depth == 0 { 8 } else { 14 }) {
    0..=4 => choose("write", integer("v{rng.below(1000)}"))
    5 => break_loop("break", 1 + rng.below(loops))
    6 => continue_loop("continue", 1 + rng.below(loops))
    7 => fail_run("fail")
    8..=10 =>
      maybe(random_block(edit rng, depth - 1, loops), random_block(edit rng, depth - 1, loops))
    else => inner_loop(random_block(edit rng, depth - 1, loops + 1))
  })
}

test "a loop keeps just the variables that the slow model says it does" (seed: u64) {
  var rng = random.new(seed)
  for _ in 0..20 {
    body = random_block(edit rng, depth: 4, loops: 2)
    expect kept_by(body) == written_in(body).difference(changed_by(body))
  }
}
