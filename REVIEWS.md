# Reviews

## 2027-01-09, at ddde1b4
No bug found.

### What was tried
All of it went through a separate caller that added the package with `stet add`.
- 328,500 random tasks, with nested loops, all four jumps, quantifiers that hide variables, calls, division by zero, and names such as `reached`, `x@1` and the empty one. A separate reader decided each claim from its SMT-LIB, with integers from 0 to 2. All 3.48 million verdicts agreed with a separate model of the textbook's rules, and 243 more claims were too large to decide. Where every claim was true, no real run went wrong.
- By hand: arrays under quantifiers, constants around 2^63, a write before a continue of two levels, an empty task, and README.md's four examples, which print what it shows.
- Statements and five kinds of term nested about 5,000 deep, with and without a break, and also inside `tasks.map`. A term that's a million deep, and statements that are 300,000 deep, are refused with no panic.
- 24 shapes of large task, each at two or more sizes, up to 200,000 statements.

No solver was at hand, so none has read the SMT-LIB yet. The text for people was only read by eye.

### For the owner to decide
1. **A goal can be settled as true though every run misses it,** if another claim is false. Set `x` to 0, loop while `i < n` with the invariant `x == 1`, adding 1 to `i`, and give the goal `x == 5`. The invariant's claim on entry is `show false`, and the goal's is `show true`. The spec allows that, but a checker that ticks off each line by its own claim would mislead. Assumptions that no start meets, such as `x < x`, make every claim true, with no warning.
2. **NOTES.md promises too much for "a statement that no run reaches",** as README.md did. Set `i` to 0, and loop while `i < 0` with the invariant `true`, asserting `false` and adding 1 to `i`. No run reaches the assertion, but its claim is false: `given i@2 < 0`, `show false`. Rule 8 allows that, so the sentence seems to be at fault and not the program. It holds for a statement that jumps cut off.
3. **Nested loops with breaks take cubic time if each has its own counter,** where a square was agreed. Each loop runs while `v < n` with the invariant `v <= n`. It breaks if `v == x`, runs the next loop, and adds 1 to its `v`. 250 deep took 0.8 seconds, 500 took 5 and 1,000 took 39. Real scripts are far shallower, and 30 took 4 milliseconds.
4. **Each break costs memory for every variable that its loop writes,** even those written before it, though README.md only counts those written after. One loop adds 1 to each of 4,000 variables, and then has 4,000 branches that only break. That took 2.4 seconds and 1.8 GB, for 0.7 MB of SMT-LIB. With 10,000 of each, it took 19 seconds and 11 GB.
5. **A loop that only a jump can leave still counts as ending by its test.** Set `x` to 0. In a loop, if `p`, set `x` to 1 and run `while true { if q { break 2 } }`. Then assert `x == 0`. No run breaks that, but its claim is false until `x == 0` is an invariant. The ticket does say to go by the statements alone.

## 2027-01-09, at bdbde42
No bug found. This review looked where the one above didn't, and that one's five items still stand.

### What was tried
All of it went through separate callers that added the package with `stet add`.
- **The text for people.** Separate readers for the text and the SMT-LIB got the same claims back from 40,000 random tasks, which had 155,000 claims. The second reader also checked each symbol, declaration and sort.
- **Negative and long numbers.** 60,000 random goals, with constants of up to 192 bits, had the same value as printed as they had as written, at four starts each. A constant of 300,000 digits came back exactly.
- **Every Unicode character,** in a source and in each kind of name. Each name came back exactly, and no control character or mark of direction got through.
- **The package before the ticket, at 009d077.** 20,000 tasks without jumps got the same text and SMT-LIB, byte for byte, and the benchmark's were no slower. 20,000 that may have jumps got the same labels in the same order. One of their claims is no longer settled, though it's still true, which the ticket allows.
- **Both depth limits at once:** five kinds of term 5,000 deep, inside statements nearly as deep, with and without a break. None panicked or took over 7 seconds, even with `--dev`.
- **22 shapes of large task,** each at two sizes, such as dispatch chains, nested guards, an option parser and searches in a row. None took over 4 seconds to get its claims.
- **Other callers:** `stet release` of a program that imports the package, and a Python library that wraps it.

No solver has read the SMT-LIB yet. JavaScript and Wasm libraries that wrap the package build, but weren't run.

### For the owner to decide
1. **On a small stack, the default `max_nesting` doesn't stop an overflow.** Wrap the package in a Python library, and call it from a thread with 1 MiB of stack. A chain of 1,000 else-ifs that each set `x` aborts with `TooDeepStop`, where a caller would expect claims or a `too_deep`. So does a sum of 3,000 variables, in `smt.script`. 750 else-ifs work, as do 4,990 on an 8 MiB stack, and passing `max_nesting: 500` gives the refusal. `stet doc BIND.ends` says that a host's async calls get 1 MiB. README.md doesn't say that the default needs more.
2. **A fail is checked against nothing if `failure_goals` is left out,** and that's the default. Set `lock` to 1, fail if `p`, set `lock` to 0, and give the goal `lock == 0`. The only claim is `show true`, and nothing mentions the fail, which leaves the lock held. That follows README.md. But a loop without an invariant is refused, while this omission is silent.
