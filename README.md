# backward
Finds what must be true beforehand for a goal to hold afterward. Give it a tree of assignments, branches and loops, with an invariant for each loop. It pushes the goal back to the start, and returns simplified claims, each labeled with its source. If a solver or a person shows that they're all true, every run that starts under your assumptions meets the goal if it reaches the end or a finish, and your failure goals if it fails. The package doesn't include a solver.

Add it to a Stet project with `stet add PATH/TO/backward tools/backward`.

```stet
import tools/backward
import tools/backward/logic { integer, number }
import tools/backward/program { Task, assign, branch, condition, while_loop }

fn main() {
  (i, n, zero) = (integer("i"), integer("n"), number(0))
  task = Task {
    assumptions: [condition("start", i.equal_to(zero))],
    body: [
      branch("line 1", n.less_than(zero), [assign("line 2", n, n.negated())]),
      while_loop("line 3", i.less_than(n), [condition("line 4", i.at_most(n))], [
        assign("line 5", i, i.plus(number(1))),
      ]),
    ],
    goals: [condition("end", i.equal_to(n))],
  }

  for found in backward.claims_for(task) { Console.print("{found}") }
}
```

This prints the following, where `n@0` is the value that n starts with, and `n@1`, `n@2` and so on name later ones. A claim is true if its `show` follows from its `given`s, whatever those values are.

```text
line 4: the invariant holds when the loop starts
  given i@0 == 0
  given if n@0 < 0 then n@1 == -n@0 else n@1 == n@0
  show i@0 <= n@1
line 4: the invariant holds after each turn
  given i@0 == 0
  given if n@0 < 0 then n@1 == -n@0 else n@1 == n@0
  given i@1 <= n@1
  given i@1 < n@1
  show i@1 + 1 <= n@1
end: the goal holds at the end
  given i@0 == 0
  given if n@0 < 0 then n@1 == -n@0 else n@1 == n@0
  given i@2 <= n@1
  given i@2 >= n@1
  show i@2 == n@1
```

Leave out the assumptions, and the claims say what the starting values have to satisfy.

demo/main.stet is a longer example, with arrays and SMT-LIB output. Build it with `stet build demo/main.stet -o tmp/demo`, and run `tmp/demo` or `tmp/demo --smt`.

## Leaving early
Four statements are jumps. Each takes a source, and the first two also take `levels`, which is 1 for the nearest loop, 2 for the one around that, and so on.

| Jump | What the run does | What gets a claim there | The claim's `kind` |
|-|-|-|-|
| `break_loop` | Goes on after the loop | Nothing | |
| `continue_loop` | Goes back to the loop's test | Each of that loop's invariants | `invariant_on_continuing` |
| `finish_run` | Ends successfully | Each goal | `goal_on_finishing` |
| `fail_run` | Ends unsuccessfully | Each of the task's `failure_goals` | `failure_goal` |

The claims after each turn and at the end then cover only the runs that pass the end of that body, or of the task. A statement that jumps cut off, such as one straight after a break, still gets its claims, which are true.

**If a task has no `failure_goals`, which is the default, nothing is checked at a fail.** It gets no claim and no warning, so a script that fails while it holds a lock can have every claim true.

This search breaks when it finds x:

```stet
(a, i, n, x) = (array("a"), integer("i"), integer("n"), integer("x"))
is_found = a.item(i).equal_to(x)
search = Task {
  body: [
    while_loop("line 1", i.less_than(n), [condition("line 2", i.at_most(n))], [
      branch("line 3", is_found, [break_loop("line 3")]),
      assign("line 4", i, i.plus(number(1))),
    ]),
  ],
  goals: [condition("end", any_of([i.equal_to(n), is_found]))],
}
```

Its last claim knows that the loop ended either by its test or at the break:

```text
end: the goal holds at the end
  given (i@2 <= n@0 and i@2 >= n@0) or (i@1 <= n@0 and i@1 < n@0 and a@0[i@1] == x@0 and i@2 == i@1)
  show i@2 == n@0 or a@0[i@2] == x@0
```

Where the path to a break is longer, the condition for getting partway gets a name, as in `given reached@3 == (reached@2 and x@1 != y@0 and x@2 == x@1 + 1)`. That's a boolean value like any other. If your task has a variable called `reached`, the name gets an underscore.

This script fails while it still holds a lock:

```stet
(lock, status) = (integer("lock"), integer("status"))
is_free = lock.equal_to(number(0))
script = Task {
  body: [
    assign("line 1", lock, number(1)),
    choose("line 2", status),
    branch("line 3", status.unequal_to(number(0)), [fail_run("line 3")]),
    assign("line 4", lock, number(0)),
  ],
  goals: [condition("done", is_free)],
  failure_goals: [condition("clean", is_free)],
}
```

The claim that's false says which way out is wrong. Its `source` is "clean", and its `jump` is "line 3".

```text
clean: the failure goal holds on failing at line 3
  given status@1 != 0
  show false
done: the goal holds at the end
  show true
```

## Which variables need an invariant
A loop *changes* a variable if it can assign or choose it and then come back to its test, by the end of its body or by a continue. At the start of a turn, and when the loop ends by its test, claims know only what the invariants and the test say about such a variable. So those are the variables that need an invariant.

Any other variable is known to still have its value from before the loop. That includes one that's only written on the way out, where every path from the write leaves the loop: by a break, a finish, a fail, or a continue of an outer loop. At the jump, and after a break, claims know its new value. So this search needn't say `not found`:

```stet
found = boolean("found")
flagged = Task {
  body: [
    assign("line 1", found, truth(false)),
    while_loop("line 2", i.less_than(n), [condition("line 2", truth(true))], [
      branch("line 3", is_found, [assign("line 4", found, truth(true)), break_loop("line 5")]),
      assign("line 6", i, i.plus(number(1))),
    ]),
  ],
  goals: [condition("end", found.implies(is_found))],
}
```

```text
end: the goal holds at the end
  given (found@3 == false and i@2 >= n@0) or (i@1 < n@0 and a@0[i@1] == x@0 and found@2 == true and found@3 == found@2 and i@2 == i@1)
  show found@3 implies a@0[i@2] == x@0
```

- One write that isn't on the way out is enough to make the variable count as changed.
- This goes by the statements alone, and any test may go either way. So setting `found` and then breaking under `if found` counts as a change, and a loop whose test is `true` counts as able to end by its test.
- A write that no path reaches, such as one straight after a break, isn't a change.
- Each loop is judged by itself. A write before a break of an inner loop still changes the variable for the outer one, unless every path from there leaves that too.

## What's in it
| Module | What it has |
|-|-|
| `backward` | `claims_for(task)`. A `Claim` has a `kind`, a `source`, `givens`, a `goal` and, if it's at a jump, that jump's source as `jump`. `is_settled()` says that simplifying already showed it. |
| `backward/program` | `Task`, `condition`, and the statements `assign`, `choose` (any value), `assume`, `assert`, `branch`, `while_loop` and the four jumps. A source is any text that you like. |
| `backward/logic` | Terms: integers of any size, booleans, arrays of integers, `for_all`, `exists`, `call` for a function that only your assumptions describe, and `x.at_start()`. Match on `term.shape` to translate one yourself. |
| `backward/smt` | `script(claims)` and `query(claim)`, in SMT-LIB 2. The answer `unsat` means that a claim is true. A script uses `push` and `pop`, so run the solver in its incremental mode. |

Building a term or a statement fails if its sorts don't fit. `claims_for` fails, and returns no claims, with one of these:

| Problem | When |
|-|-|
| `missing_invariants` | Some loops have no invariant. It lists them all. If you mean to say nothing about a loop, give it `truth(true)`. |
| `name_conflict` | One name is used with two sorts, or one function with two signatures. |
| `intermediate_value` | The task has a value such as `x@1`, taken from a claim. |
| `too_deep` | Statements or a term nest more than 5,000 deep. To change that, pass `max_nesting`, and on a small stack [you have to](#how-much-stack-it-needs). |
| `too_large` | The task's terms have more than 10 million parts in all, as `size()` counts them. To change that, pass `max_parts`. |
| `no_such_loop` | The `levels` of a break or a continue are below 1, or more than the loops around it. |

A part counts each time that it's used, so a term doubles if you build it from two uses of the last one, as `if_else(m.less_than(v), v, m)` does for a maximum. Assign each step to a variable instead, and the claims grow only by that step.

Check that these match the language that you translate from:
- Nothing is claimed about whether a loop ends.
- A jump runs nothing on its way out. Put whatever a `finally` or a `trap` would do before each jump.
- Integers don't overflow, and arrays have no bounds. Add an `assert` wherever your language would go wrong.
- Division is Euclidean, as in SMT-LIB, so -7 / 2 is -4 and a remainder is never negative. Dividing by zero gives an unknown number, but the same one each time for the same dividend.
- A `call` gives the same result for the same arguments, so `random() == random()` is settled as true. Use `choose` for input, a clock or anything else that can change.

## How much stack it needs
The package can't know your stack, so choose `max_nesting` to suit it. A task that's too deep for the stack aborts the call, where one that's past the limit is just refused.

| Stack | Enough for any task at this `max_nesting` |
|-|-|
| 1 MiB | 250 |
| 8 MiB | 5,000, the default |

That covers the claims, their text and their SMT-LIB. The deepest tasks were measured to need 100 KiB, and 1.5 KiB more for each level. So 250 leaves you about half of 1 MiB, but the default needs about 7.5 MiB, and leaves you little of 8.

A Stet program has 64 MiB. A library that wraps the package runs on its caller's stack, and its async calls get 1 MiB. These figures are for optimized native code on x86-64, and not for JavaScript or Wasm.

## What's proved
These are about all of `claims_for`, including its simplifying. *The textbook's rules* judge a task by replacing each loop with its invariants, and forgetting only the variables that the loop changes.
- **True claims guarantee the goal.** If every claim is true, then no run that starts under the assumptions breaks an assertion, each one that reaches the end or a finish meets the goals, and each one that reaches a fail meets the failure goals.
- **Claims ask no more than they should.** A claim is only false if the textbook's rules can break its condition, at the place that it names. If a task has no loops, that means that a real run goes wrong. If it has some, it may only mean that an invariant says too little.
- **A variable that a loop writes only on its way out needs no invariant.** By the textbook's rules, it has its value from before the loop at the start of each turn, and when the loop ends by its test. No claim is false for having forgotten that.
- **Simplifying never makes a false claim true, or a true one false.** That includes leaving out definitions, and naming the paths to breaks.
- **Each assertion and goal gets one claim, each invariant two, and each jump one for each condition that's due there,** with its kind and sources, in the order of the program. There are no others.
- **A loop without an invariant is never skipped.** The call fails, and a `missing_invariants` lists exactly those loops. If the task has another problem too, that's reported first.
- **A task is refused just when it has one of the six problems,** wherever that is in it. It really has the problem that's reported, a `name_conflict` gives a name that really conflicts, and a `no_such_loop` gives the source of such a jump.
- **Successive branches never cause exponential growth.** Without jumps, there are at most 2n claims, and each has at most 1 + 42n constants, names and operators. Here n counts those in the task, written out in full, and its statements. It counts a write once more for each branch that it's inside, so nested branches, such as a chain of else-ifs, can make a claim grow with the square of their number.
- **Nor do jumps, in a row or nested.** With j jumps, and b loops that have a break somewhere in them, there are at most (2 + j)n claims, and each has at most 1 + 7n(6 + j)(1 + 4b) parts. That rules out exponential growth, but real claims are far smaller. Speed says what they cost.
- **Substitution never captures a variable,** and neither it nor folding changes what a term means.

It's also proved that a claim is true if `is_settled()` says so, that a statement or a condition holds just what it was built from, and that `apply`, `all_of`, `any_of` and `call` keep their operands, and `call` the sort of its result.

### Where the proofs stop
- The guarantee needs every claim to be true, and each is judged by its own givens. A claim takes the invariants and the earlier assertions as given, so while one of those fails, a goal may be settled as true though real runs miss it.
- Nothing checks that any run meets your assumptions. If they contradict each other, every claim is true.
- In saying which claim is false, the proofs don't tell apart those that have the same kind and sources, so give each condition and each jump its own source.
- They end at the `Claim` values, so they don't cover the text or the SMT-LIB.
- They're about calls that return or fail, so they don't rule out a panic, and they say nothing about time or memory.
- They rest on definitions in src/, chiefly meaning.stet and arrays.stet for terms, runs.stet for runs, textbook.stet for the textbook's rules, paths.stet for what a loop changes, labels.stet for the claims that are due, problems.stet for refusals and sizes.stet for sizes.
- There, `for_all` and `exists` range over a finite set of values, and arrays and functions are finite tables with a default. The proofs hold for every such set and table, of any size. But a solver's quantifiers range over all the integers, and for those, neither the proofs nor the tests cover a task that has one.

## What's only tested
- That the text and the SMT-LIB mean what the claim does. The tests have a strict reader for each, which has to get the same claim back. They try every operator inside every other, long constants, hundreds of operands, odd names and sources, and the claims of random tasks. No solver was at hand to read the SMT-LIB.
- That a claim which was true when loops forgot all that they write is still true.
- That no source or name can add a line or a control character to a claim's text, a script or an error.
- That each condition that the textbook's rules can break makes its own claim false. The proofs only say that some claim is false if a real run goes wrong. On random tasks in a small world, a claim is false exactly when the textbook's rules say so.
- That a `name_conflict`, an `intermediate_value`, a `too_deep` or a `too_large` gives the right source, and that a `too_large` comes without reading the rest of the term.
- That the other functions that build terms, such as `plus` and `for_all`, build the right ones.
- That the stack is enough. test/stack.py calls a library from Python on a stack of each size above. For 1 MiB, it pairs each way to nest statements with each way to nest a term.
- That, in random tasks, a path through a loop is only traced if it leads to a claim.
- That the first two shapes in the table under Speed take at most 30 and 3 seconds, and the third at most three times as long as without its breaks. The figures there, and all those for memory, were measured by hand.
- How short the claims get, and that constants don't grow exponentially long.
- That each further jump adds only a fixed amount to a claim, in a row or nested, if the loops write the same few variables, and that jumps in a row don't make a claim's terms deeper.
- The wording of a label, and that `reached` is renamed if the task has it as a variable of any sort.

That a term's sorts fit is checked each time that one is built.

## Speed
In bench/main.stet, 100,000 branches in a row take about a second. Each claim stands alone and repeats what leads up to it, so the work grows with the task's length times its number of claims: 2,000 branches with an assertion after each took 3 to 16 seconds on a shared machine, and 400 MB.

The work for each claim also grows with the square of the nesting depth, and each else-if is one level deeper. If they all write the same variable, 5,000 levels take about 3 seconds. If each writes its own, memory grows with the square too: 1,000 levels take 170 MB, and 5,000 take 10 seconds and 4 GB. The two costs multiply, so 200 such else-ifs followed by an assertion about each variable take 800 MB, and 400 take over 6 GB. `max_parts` doesn't limit this. Where the tests exclude one another and no arm changes them, branches in a row are much cheaper than a chain.

Jumps in a row aren't nesting. A continue, a finish or a fail costs about what an assertion of its conditions would, so 1,000 finishes take 0.2 seconds. One loop with 100,000 breaks takes about 2 seconds and 500 MB, and 300 loops in a row with a break in each take 0.1 seconds.

These three shapes are in bench/shapes.stet, and test/costs.stet times them:

| Shape | Time | Memory | Growth |
|-|-|-|-|
| 500 nested loops, with 100 variables that are set on the way out of them all | 2 seconds | 90 MB | Memory grows with the loops times the variables, and time with the square of the loops times the variables |
| One loop that writes 8,000 variables, and then has 8,000 breaks | 0.1 seconds | 40 MB | Both grow as the claims do: 80,000 of each take a second and 400 MB |
| 1,000 nested loops that each have their own counter, and a break before the next loop | 5 to 8 seconds | 350 MB | The breaks add a square. Counting the counters' writes takes cubic time, so even without breaks these take 4 to 7 seconds |

Two costs of breaks grow with a square, and `max_parts` limits neither:
- **Each break restates the variables that its loop may write after it,** and those that the loop only writes on its way out. Those are restated once more for ending by its test. 1,000 breaks that each have their own counter take half a second and 300 MB, and 4,000 take 8 seconds and 5 GB. 1,000 that each set the same code take 5 milliseconds, but if each sets its own variable, they take 1 second and 600 MB, and 4,000 take 20 seconds and 9 GB.
- **A loop with a break is traced again for each loop around it,** if it's on the way to one of that loop's breaks, and a claim comes after that loop. Where each breaks after the next has ended, 30 loops take 2 milliseconds, 500 take a second and 400 MB, and 2,000 take 25 seconds and 6 GB.

Where both apply, they multiply, since the claims themselves are that large. With an assertion after each inner loop, the first shape above takes 5 seconds and 3 GB for 250 loops. With a second break after each inner loop, the third grows with a cube, and 250 loops take 3 seconds and 1.6 GB.
