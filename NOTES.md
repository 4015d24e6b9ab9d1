# Notes

## Open questions about the spec
- **What can a condition say?** The spec doesn't give a logic. Terms have unbounded integers, booleans, arrays of integers, quantifiers and functions that the package knows nothing about, since every common solver takes those.
- **What does it mean to report a loop that has no invariant?** Here the call fails, names every such loop and returns no claims, so a caller can't overlook the report and trust the rest.
- **Does "any finishing run" excuse a division by zero?** Here no claim is made for one. It gives an unknown number that depends only on the dividend, and the caller can add an assertion.
- **Should a term that reuses its parts be as cheap as statements are?** Here it's treated as the tree that it stands for, and a task of more than 10 million parts is refused unless the caller raises the limit. The alternative is to name the shared parts in the claims, which needs a new form of term.
- **Is a chain of else-ifs "successive branches"?** Here it's nested ones. It never grows exponentially, but each arm restates every variable that the arms below it write, so a few hundred cases that write different variables can need gigabytes (README.md, Speed). The alternative is a statement with many arms, or a name for each path's condition, and either changes the proof of `pull_back`.

## Rules that must always hold
1. If every claim is true, any finishing run that starts under the assumptions meets the goal.
2. A loop without an invariant is reported, and never skipped.
3. Successive branches never make the claims grow exponentially, in size or in number.
4. Substitution never captures a variable.
5. Simplifying never makes a false claim true, or a true one false.
6. Every goal, assertion and invariant gets its claims, and each claim names its source.
7. What a person or a solver is shown means what the claim means.
8. A claim is only false if the condition that it names can be broken, once each loop is replaced by its invariants.
9. A task is refused just when it has one of the problems that README.md lists.

## Other rules
- Claims come in the order of the program. A loop's are its invariants on entry, its body's, and then its invariants after a turn.
- An assertion is a given in the claims that follow it. One goal isn't a given for the next, and nor is an invariant's check on entry.
- After a loop, a claim still knows all that it did about the variables that the body doesn't write.
- A value is written in place of its name if it has at most 7 parts, no quantifier and no constant of more than 128 bits.
- A claim leaves out the definitions that it doesn't need, but keeps other facts that seem unrelated, since they may show that no run gets there.
- A settled claim is still listed, and still gets its answer from an SMT-LIB script.
- Versions count a variable's writes, so a claim may skip some, and two claims may use one such as `x@2` for different values. `x@0` is always the starting value.
- A bound variable counts toward `name_conflict`, but a function may share its name with a variable.
- In text, a name that isn't a plain word is a JSON string, with every control character escaped. In SMT-LIB, its other bytes are percent-encoded, a bound variable ends in `@bound`, and a function in `@fn`.
- A claim's label or a problem's text has a space for each control character in a source, which includes tabs, all line breaks and marks of direction. A claim or a problem itself keeps the source as it was given.
