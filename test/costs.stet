// Runs the large tasks of bench/shapes.stet, and fails if one takes longer than the owner allows.

import backward { claims_for }
import backward/program { Task }
import ../bench/shapes

type Missed { why: Text }

Missed is Shown {
  fn text(self) -> Text { @why }
}

fn main() {
  _ = timed("ways out", shapes.ways_out(loops: 500, variables: 100), claims: 1002, limit: 30s)
  _ = timed("wide loop", shapes.wide_loop(8000), claims: 4, limit: 3s)

  plain = timed("counters", shapes.counters(1000, has_breaks: false), claims: 2001, limit: 5m)
  _ = timed("counters with breaks", shapes.counters(1000), claims: 2001, limit: plain * 3)
}

fn timed(title: Str, task: Task, claims: Int, limit: Duration) -> Duration {
  start = Clock.monotonic()
  count = claims_for(task).size
  taken = Clock.monotonic() - start
  Console.print("{title}: {count} claims in {taken}")
  if count != claims { fail Missed { why: "{title} should get {claims} claims" } }
  if taken > limit { fail Missed { why: "{title} should take at most {limit}" } }
  taken
}
