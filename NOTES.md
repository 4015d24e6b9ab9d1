# Notes

## Open questions about the spec
- **What can a condition say?** The spec doesn't give a logic. Terms have unbounded integers, booleans, arrays of integers, quantifiers and functions that the package knows nothing about, since every common solver takes those.
- **What does it mean to report a loop that has no invariant?** Here the call fails, names every such loop and returns no claims, so a caller can't overlook the report and trust the rest.

## Rules that must always hold
1. If every claim is true, any finishing run that starts under the assumptions meets the goal.
2. A loop without an invariant is reported, and never skipped.
3. Successive branches never make the claims grow exponentially.
4. Substitution never captures a variable.
5. Simplifying never makes a false claim true, or a true one false.
6. Every goal, assertion and invariant gets its claims, and each claim names its source.
7. What a person or a solver is shown means what the claim means.
