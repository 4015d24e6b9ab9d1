# backward
This package is for people who write checkers for scripts and workflows. You describe a script as a tree of assignments, branches and loops, and say what should hold at its end. The package works backward from that goal, and returns a list of claims, each labeled with its source. If they're all true, then every run that starts under your assumptions and reaches the end meets the goal.

It doesn't include a solver. You can show the claims to a person, or write them in SMT-LIB for a solver such as Z3.

## Getting a script's claims
Add the package to a Stet project with `stet add PATH/TO/backward tools/backward`. Then build a `Task`, and pass it to `claims_for`. Each loop needs an invariant, which is a condition that holds whenever the loop comes to its test. Each statement and condition has a source, which is any text that you like.

```stet
import tools/backward
import tools/backward/logic { integer, number }
import tools/backward/program { Task, assign, branch, condition, while_loop }

fn main() {
  (i, n, zero) = (integer("i"), integer("n"), number(0))
  task = Task {
    assumptions: [condition("start", i.equal_to(zero))],
    body: [
      branch("line 1", n.less_than(zero), [assign("line 2", n, n.negated())]),
      while_loop("line 3", i.less_than(n), [condition("line 4", i.at_most(n))], [
        assign("line 5", i, i.plus(number(1))),
      ]),
    ],
    goals: [condition("end", i.equal_to(n))],
  }

  for found in backward.claims_for(task) { Console.print("{found}") }
}
```

Put that in src/main.stet, and `stet run src/main.stet` prints three claims:

```text
line 4: the invariant holds when the loop starts
  given i@0 == 0
  given if n@0 < 0 then n@1 == -n@0 else n@1 == n@0
  show i@0 <= n@1
line 4: the invariant holds after each turn
  given i@0 == 0
  given if n@0 < 0 then n@1 == -n@0 else n@1 == n@0
  given i@1 <= n@1
  given i@1 < n@1
  show i@1 + 1 <= n@1
end: the goal holds at the end
  given i@0 == 0
  given if n@0 < 0 then n@1 == -n@0 else n@1 == n@0
  given i@2 <= n@1
  given i@2 >= n@1
  show i@2 == n@1
```

Here `n@0` is the value that n starts with, and `n@1`, `n@2` and so on name later ones. A claim is true if its `show` follows from its `given`s, whatever those values are. If you leave out the assumptions, the claims say what the starting values have to satisfy.

demo/main.stet is a longer example, with arrays and SMT-LIB. Build it with `stet build demo/main.stet -o tmp/demo`, and run `tmp/demo` or `tmp/demo --smt`.

| Module | What it has |
|-|-|
| `backward` | It has `claims_for`. A `Claim` has a `kind`, a `source`, `givens`, a `goal` and, if it's at a jump, that jump's source as `jump`. `is_settled()` says that simplifying already showed it. |
| `backward/program` | It has `Task`, `condition`, and the statements `assign`, `choose` (any value), `assume`, `assert`, `branch`, `while_loop` and the four jumps. |
| `backward/logic` | It builds terms from integers of any size, booleans, arrays of integers, `for_all`, `exists`, `x.at_start()`, and `call` for a function that only your assumptions describe. Match on `term.shape` to translate one yourself. |
| `backward/smt` | `script(claims)` and `query(claim)` write SMT-LIB 2, where the answer `unsat` means that a claim is true. A script uses `push` and `pop`, so run the solver in its incremental mode. |

## Leaving early
Four statements are jumps. The first two take `levels`, which is 1 for the nearest loop, 2 for the one around that, and so on.

| Jump | What the run does | What gets a claim there | The claim's `kind` |
|-|-|-|-|
| `break_loop` | Goes on after the loop | Nothing | |
| `continue_loop` | Goes back to the loop's test | Each of that loop's invariants | `invariant_on_continuing` |
| `finish_run` | Ends successfully | Each goal | `goal_on_finishing` |
| `fail_run` | Ends unsuccessfully | Each of the task's `failure_goals` | `failure_goal` |

The claims after each turn and at the end cover only the runs that pass the end of that body, or of the task. A statement that jumps cut off still gets its claims, which are true.

A claim after a loop may name the condition for getting partway to a break, as in `given reached@3 == (reached@2 and x@1 != y@0)`. Underscores are added to `reached` until no variable of your task has that name.

## Which variables need an invariant
A loop *changes* a variable if it can assign or choose it and then come back to its test, by the end of its body or by a continue. At the start of a turn, and when the loop ends by its test, claims know only what the invariants and the test say about such a variable.

Any other variable is known to still have its value from before the loop. That includes one that's only written on the way out, where every path from the write leaves the loop by a jump. So a search that sets `found` and then breaks needn't have `not found` as an invariant. At the jump, and after a break, claims know the new value.

- One write that isn't on the way out makes the variable count as changed. A write that no path reaches doesn't.
- This goes by the statements alone, and any test may go either way. So setting `found` and then breaking under `if found` is a change, and a loop whose test is `true` counts as able to end by its test.
- Each loop is judged by itself, so a write may be on the way out of an inner loop and not the outer one, or the reverse.

## Warnings
- **If a task has no `failure_goals`, which is the default, nothing is checked at a fail.** A script that fails while it holds a lock can then have every claim true.
- **The guarantee needs every claim to be true.** Each is judged by its own givens, which include the invariants and the earlier assertions. While one of those fails, a goal may be settled though real runs miss it.
- If your assumptions contradict each other, every claim is true. Nothing checks for that.
- Nothing is claimed about whether a loop ends.
- A jump runs nothing on its way out. Put whatever a `finally` or a `trap` would do before each jump.
- Integers don't overflow, and arrays have no bounds. Add an `assert` wherever your language would go wrong.
- Division is Euclidean, so -7 / 2 is -4 and a remainder is never negative. Dividing by zero gives an unknown number that depends only on the dividend.
- A `call` gives the same result for the same arguments, so `random() == random()` is settled. Use `choose` for input, a clock or anything else that can change.

## Refusals and limits
Building a term or a statement fails if its sorts don't fit. `claims_for` fails, and returns no claims, with one of these problems:

| Problem | When |
|-|-|
| `missing_invariants` | Some loops have no invariant, and it lists them all. To say nothing about a loop, give it `truth(true)`. |
| `name_conflict` | One name is used with two sorts, or one function with two signatures. |
| `intermediate_value` | The task has a value such as `x@1`, taken from a claim. |
| `too_deep` | Statements or a term nest more deeply than `max_nesting`, which is 5,000 unless you pass another. Each else-if is one level deeper, but jumps in a row aren't. |
| `too_large` | The task's terms have more parts in all, by `size()`, than `max_parts`, which is 10 million unless you pass another. |
| `no_such_loop` | The `levels` of a jump are below 1, or more than the loops around it. |

A part counts each time that it's used, so a term doubles if you build it from two uses of the last one. Assign each step to a variable instead.

**Choose `max_nesting` to suit your stack,** since a task that's too deep for the stack aborts the call.

| Stack | Enough for any task at this `max_nesting` |
|-|-|
| 1 MiB | 250 |
| 8 MiB | 5,000, the default |

The claims, their text and their SMT-LIB need up to about 100 KiB, and 1.5 KiB more for each level, so the default leaves you little of 8 MiB. A Stet program has 64 MiB. A library that wraps the package runs on its caller's stack, and its async calls get 1 MiB. These figures are for optimized native code on x86-64, and not for JavaScript or Wasm.

## Costs
Real scripts are cheap: 30 nested loops with breaks take milliseconds. These rough figures are for extreme tasks, and **`max_parts` limits none of them.** Where two costs apply, they multiply. bench/main.stet times many of these.

| Task | The cost grows with | Example |
|-|-|-|
| Branches in a row | Their number | 100,000 take a second. |
| Many assertions, continues, finishes or fails | The task's length times its claims, since each claim stands alone | 2,000 branches with an assertion each take 3 to 16 seconds and 400 MB. |
| Else-ifs that write one variable | The square of the depth, in time | 5,000 take 2 seconds. |
| Else-ifs that each write their own variable | The square of the depth, in memory too. Branches in a row are much cheaper, if they mean the same | 5,000 take 10 seconds and 4 GB. With an assertion about each variable, 400 take over 6 GB. |
| Breaks in one loop | Their number | 100,000 take 2 seconds and 500 MB. |
| Writes that come before a loop's breaks | Their number | 8,000 writes and 8,000 breaks take 0.1 seconds and 40 MB. |
| Breaks that each have their own variable | The square of their number, since a break restates what its loop writes later or on its way out | 1,000 take up to a second and 600 MB, and 4,000 up to 20 seconds and 9 GB. |
| Nested loops that each break after the next has ended | The square of the depth | 500 take a second and 400 MB, and 2,000 take 25 seconds and 6 GB. |
| Nested loops with variables set on the way out of them all | The variables times the depth in memory, and times its square in time | 500 loops and 100 variables take a second and 90 MB. With an assertion after each inner loop, 250 take 5 seconds and 3 GB. |
| Nested loops that each have their own counter | The cube of the depth, in time | 1,000 take 4 seconds, or 6 seconds and 350 MB with a break before each inner loop. |
| Nested counters with a break on each side of the next loop | The cube of the depth, in memory too | 250 take 3 seconds and 1.6 GB. |

## What's proved
These are about all of `claims_for`. *The textbook's rules* judge a task by replacing each loop with its invariants, and forgetting only the variables that the loop changes.
- **True claims guarantee the goal.** If every claim is true, then no run that starts under the assumptions violates an assertion. Each one that reaches the end or a finish meets the goals, and each one that reaches a fail meets the failure goals.
- **Claims ask no more than they should.** A claim is only false if the textbook's rules can violate its condition, at the place that it names. Without loops, that means that a real run goes wrong. With them, an invariant may just say too little, but never about a variable that's only written on the way out.
- **Simplifying never makes a false claim true, or a true one false,** and a settled claim is true.
- **Each assertion and goal gets one claim, each invariant two, and each jump one for each condition that's due there.** They have the right kinds and sources, they're in the order of the program, and there are no others.
- **A loop without an invariant is never skipped.** A `missing_invariants` lists exactly those loops, though any other problem is reported first.
- **A task is refused just when it has one of the six problems,** and it really has the one that's reported. A `name_conflict` gives a name that conflicts, and a `no_such_loop` gives the source of such a jump.
- **Branches and jumps never cause exponential growth.** Let n count the task's statements and the parts of its terms, with each write counted again for each branch that it's inside. Without jumps, there are at most 2n claims, of at most 1 + 42n parts each. With j jumps, and b loops that have a break in them, there are at most (2 + j)n claims, of at most 1 + 7n(6 + j)(1 + 4b) parts each.
- **Substitution never captures a variable,** and neither it nor folding changes what a term means.
- **A statement or a condition holds just what it was built from.** `apply`, `all_of`, `any_of` and `call` keep their operands, and `call` has the sort that you give it.

The proofs have these limits:
- They rest on the definitions in src/definitions/, and on a few that stand beside their code, such as `Claim.is_true` and `Versions.translates`.
- They don't tell apart claims that have the same kind and sources, so give each condition and each jump its own source.
- They end at the `Claim` values. They don't rule out a panic, and they say nothing about time or memory.
- In them, quantifiers range over a finite set of any size, and arrays and functions are finite tables with a default. A solver's quantifiers range over all the integers, and neither the proofs nor the tests cover that.

## What's only tested
- The text and the SMT-LIB mean what the claim does. A strict reader for each gets the same claim back, but no solver has read the SMT-LIB.
- No source or name can add a line or a control character to a claim's text, a script or an error.
- On small random tasks, each condition that the textbook's rules can violate makes its own claim false. No claim is false that would be true if loops forgot all that they write.
- A `name_conflict`, an `intermediate_value`, a `too_deep` or a `too_large` gives the right source, and a `too_large` comes without reading the rest of the term.
- The other functions that build terms, such as `plus` and `for_all`, build the right ones. That a term's sorts fit is checked each time that one is built.
- Claims are short, and their constants don't grow exponentially long. Each further jump adds a fixed amount to a claim if the loops write the same few variables, and jumps in a row don't make its terms deeper. A path through a loop is only traced if it leads to a claim.
- Labels have the right wording, and `reached` gets its underscores.
- The stacks above are enough, which test/stack.py tries from Python.
- In test/costs.stet, 500 nested loops with 100 variables set on the way out take at most 30 seconds, and 8,000 writes before 8,000 breaks take at most 3. A break in each of 1,000 nested counters at most triples their time. The other costs were measured by hand.
