# Notes

## Rules that must always hold
1. If every claim is true, then no run that starts under the assumptions violates an assertion, each that reaches the end or a finish meets the goals, and each that reaches a fail meets the failure goals.
2. A loop without an invariant is reported, and never skipped.
3. Successive branches never make the claims grow exponentially, in size or in number. Nor do jumps, whether in a row or nested.
4. Substitution never captures a variable.
5. Simplifying never makes a false claim true, or a true one false.
6. Every goal, failure goal, assertion and invariant gets its claims, and each claim names its source. One at a jump names the jump's too.
7. What a person or a solver is shown means what the claim means.
8. A claim is only false if the condition that it names can be violated at the place that it names, once each loop is replaced by its invariants. That forgets only the variables that the loop changes, as README.md defines them, so one that it writes only on its way out needs no invariant to keep its value.
9. A task is refused just when it has one of the problems that README.md lists.
10. At the `max_nesting` that README.md gives for 1 MiB of stack, no task overflows that stack.

## Other rules
- A loop's claims are its invariants on entry, its body's, and then its invariants after a turn. Those at a jump come at the jump's place, in the order of their conditions. No invariant is claimed for a loop that a jump leaves.
- A loop that jumps cut off still needs an invariant. A statement that no run reaches for another reason, such as a loop's test that's never true, can get a false claim if the invariants don't rule it out.
- Failure goals are checked for problems like other conditions, even if nothing fails.
- A bound variable counts toward `name_conflict`, but a function may share its name with a variable.
- No claim is made for a division by zero.
- One goal isn't a given for the next, and nor is an invariant's check on entry, or any claim at a jump.
- After a loop, a claim knows that the loop ended either by its test or at one of its breaks, with all that was known at that break.
- A value, or the condition for getting partway to a break, is written in place of its name if it has at most 7 parts, no quantifier and no constant of more than 128 bits.
- A claim leaves out the definitions that it doesn't need, but keeps other facts that seem unrelated, since they may show that no run gets there. How a loop with a break ended is one such fact, which keeps every definition on the way to its breaks.
- A settled claim is still listed, and still gets its answer from an SMT-LIB script.
- Versions count a variable's writes, so a claim may skip some, and two claims may use one such as `x@2` for different values. A claim may skip numbers of `reached` too.
- In text, a name that isn't a plain word is a JSON string, with every control character escaped. In SMT-LIB, its other bytes are percent-encoded, a bound variable ends in `@bound`, and a function in `@fn`.
- A claim's label or a problem's text has a space for each control character in a source, even a jump's, which includes tabs, all line breaks and marks of direction. A claim or a problem itself keeps the source as it was given.
- 500 nested loops that 100 variables are set on the way out of need at most 2 GB. Writes that come before a loop's breaks cost about what their claims do.
