// Runs the large tasks of bench/shapes.stet, and fails if one takes longer than the owner allows.

import backward { claims_for }
import backward/program { Task }
import ../bench/shapes

type Missed { why: Text }

Missed is Shown {
  fn text(self) -> Text { @why }
}

fn main() {
  keeping = shapes.kept_variables(loops: 500, variables: 100)
  expect_within(30s, timed("kept variables", keeping, claims: 1002))
  expect_within(3s, timed("wide loop", shapes.wide_loop(8000), claims: 4))

  // A busy machine can double either time, so a miss is measured once more.
  compare_counters() catch Missed(_) { compare_counters() }
}

fn compare_counters() {
  plain = timed("counters", shapes.counters(1000, has_breaks: false), claims: 2001)
  expect_within(plain * 3, timed("counters with breaks", shapes.counters(1000), claims: 2001))
}

fn timed(title: Str, task: Task, claims: Int) -> Duration {
  start = Clock.monotonic()
  count = claims_for(task).size
  taken = Clock.monotonic() - start
  Console.print("{title}: {count} claims in {taken}")
  if count != claims { fail Missed { why: "that should be {claims} claims" } }
  taken
}

fn expect_within(limit: Duration, taken: Duration) {
  if taken > limit { fail Missed { why: "{taken} is over the limit of {limit}" } }
}
