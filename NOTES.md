# Notes

## Open questions about the spec
- Should counting a loop's writes be made faster? For nested loops that each have their own counter it takes cubic time, with or without breaks. Adding 1 to each count in place, in `writes_of`, takes 1,000 such loops to 0.4 seconds without breaks and 1.5 with them. But that's over three times as long, and a task without jumps was to keep its speed, so it's left as it was.
- May nested loops that each have a counter, and a break both before and after the next loop, grow with a cube? Their claims do, as they did before, where a square was agreed. README.md gives the cost.

The owner has decided the earlier ones, which are listed under Other rules.

## Rules that must always hold
1. If every claim is true, then no run that starts under the assumptions breaks an assertion, each that reaches the end or a finish meets the goals, and each that reaches a fail meets the failure goals.
2. A loop without an invariant is reported, and never skipped.
3. Successive branches never make the claims grow exponentially, in size or in number. Nor do jumps, whether in a row or nested.
4. Substitution never captures a variable.
5. Simplifying never makes a false claim true, or a true one false.
6. Every goal, failure goal, assertion and invariant gets its claims, and each claim names its source. One at a jump names the jump's too.
7. What a person or a solver is shown means what the claim means.
8. A claim is only false if the condition that it names can be broken at the place that it names, once each loop is replaced by its invariants. That forgets only the variables that the loop changes.
9. A task is refused just when it has one of the problems that README.md lists.
10. A variable that a loop writes only on its way out needs no invariant to keep its value.
11. At the `max_nesting` that README.md gives for 1 MiB of stack, no task overflows that stack.

## Other rules
- Claims come in the order of the program. A loop's are its invariants on entry, its body's, and then its invariants after a turn. Those at a jump come at the jump's place, in the order of their conditions.
- The claims after a turn and at the end cover only the runs that pass the end of that body, or of the task. No invariant is claimed for a loop that a jump leaves.
- A statement that jumps cut off still gets its claims, which are true, and a loop there still needs an invariant. One that no run reaches for another reason, such as a loop's test that's never true, can get a false claim if the invariants don't rule it out.
- A loop changes a variable if some path from the start of a turn writes it, and then comes back to that loop's test. Any test may go either way on a path, even a constant one, and only a jump cuts a path short. Each loop is judged by itself, so a write may be on the way out of an inner loop and not the outer one, or the reverse.
- Failure goals are checked for problems like other conditions, even if nothing fails.
- Jumps one after another don't count as nesting.
- An assertion is a given in the claims that follow it. One goal isn't a given for the next, and nor is an invariant's check on entry, or any claim at a jump.
- At the start of a turn, and when a loop ends by its test, a claim still knows all that it did about the variables that the loop doesn't change. After a loop, it knows that the loop ended either by its test or at one of its breaks, with all that was known at that break.
- A value is written in place of its name if it has at most 7 parts, no quantifier and no constant of more than 128 bits.
- A claim leaves out the definitions that it doesn't need, but keeps other facts that seem unrelated, since they may show that no run gets there. How a loop with a break ended is one such fact, which keeps every definition on the way to its breaks.
- A settled claim is still listed, and still gets its answer from an SMT-LIB script.
- Versions count a variable's writes, so a claim may skip some, and two claims may use one such as `x@2` for different values. `x@0` is always the starting value.
- A bound variable counts toward `name_conflict`, but a function may share its name with a variable.
- In text, a name that isn't a plain word is a JSON string, with every control character escaped. In SMT-LIB, its other bytes are percent-encoded, a bound variable ends in `@bound`, and a function in `@fn`.
- A claim's label or a problem's text has a space for each control character in a source, even a jump's, which includes tabs, all line breaks and marks of direction. A claim or a problem itself keeps the source as it was given.

### Decided by the owner
- Terms have unbounded integers, booleans, arrays of integers, quantifiers and functions that the package knows nothing about.
- A task with a loop that has no invariant is refused, with every such loop named, and gets no claims.
- No claim is made for a division by zero. It gives an unknown number that depends only on the dividend.
- There are two limits, which a caller can change: `max_nesting` is 5,000 and `max_parts` is 10 million. The package can't know its caller's stack, so a caller with a small one passes a lower `max_nesting`.
- A term that reuses its parts counts as the tree that it stands for, and is refused if that's too large.
- A chain of else-ifs is nesting, and not successive branches.
- The conditions on the way to a break are named `reached@1`, `reached@2` and so on, with underscores added to `reached` until no variable of the task has that name. A claim may skip some numbers, and a short condition is written in place.
- Two costs of breaks may grow with a square, as README.md says: many breaks that each have their own variable, and loops with breaks inside one another.
- 500 nested loops that 100 variables are set on the way out of need at most 30 seconds and 2 GB. Writes that come before a loop's breaks cost about what their claims do. 1,000 nested loops that each have a counter and a break take at most three times as long as without the breaks.
- A write that no path reaches, such as one straight after a break, isn't a change.
- A task may have a fail and no failure goals. Nothing is then checked at the fail.
- In finding what a loop changes, a loop whose test is `true` still counts as able to end by its test.
- A claim is judged by its own givens, even if another claim is false or the assumptions contradict each other.
