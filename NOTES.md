# Notes

## Open questions
- **Is a name that appears twice in a decision one condition?** Here it is, so `a && b || !a && c` has three. Some standards count each appearance. To get that, give each appearance its own name.
- **Can an expression have constants?** Here it can't. `1` is refused, and `true` and `false` are names like any other, so in `a && true` there's a second condition that no rig can cover. The alternative is to read them as constants, which would change the meaning of any saved decision that uses them.
- **Does a rejected report spoil its run?** Here it doesn't. The run's other reports count if its test passes, and reviewers see how many were rejected.
- **Does a test that fails once and passes later count?** Here the verdict belongs to the run, and is final. The run that passed counts, and the one that failed doesn't.
- **Should the cost of a query be limited?** Here it isn't, since any limit on a decision's evidence would break rule 5 or 6. If an expression repeats many names and skips them in unrelated ways, the search can still compare most pairs: one that was built for that took 6 s with 65,000 evaluations, and 80 s with 260,000. A query also runs to its end after its client has left. Rigs are served meanwhile. The alternative is a time limit, which would leave such a build without an answer.

## Rules that must always hold
1. The pair that I'm shown for a condition differs in that condition and in the outcome, and agrees on every other condition that both evaluated.
2. A condition is called uncovered only if the build's evidence has no such pair.
3. Nothing from another build, or from a test that failed or never finished, is ever used as evidence.
4. A report is accepted only if its expression could have produced it, and one that it could have produced is never called a contradiction.
5. If I run the combinations that are suggested for a condition, it becomes covered.
6. A decision or a run that the server has confirmed is never lost or changed.

## Other rules
- A build's decision can't be changed. Uploading it again is fine if only spaces differ, or parentheses that don't change the grouping: `a && b && c` is `(a && b) && c`, and not `a && (b && c)`. To correct one, upload under a new build name.
- An expression is saved and shown as it was first sent, and an error's column counts from its first character.
- A build exists from its first decision, and can be given more at any time. Its total counts only the decisions that have been uploaded.
- A skipped condition has no value, so a pair has to have its chosen condition true in one evaluation and false in the other.
- A report contradicts its expression if it evaluates a condition that would have been skipped, or the reverse, even when its outcome is right.
- The two halves of a pair may come from one run or from two. Each cites the first passing run that reported it, and once a condition is covered, later runs don't change its pair.
- A suggestion reuses an evaluation from the evidence, or from an earlier condition's suggestion, if one can be half of its pair. That search stops after 10,000 steps, so with a lot of evidence it may ask for two new evaluations where one would do.
- A run that never ended isn't listed.
- A role belongs to a name, and so to each of that name's tokens. The server doesn't start unless each name has exactly one of the roles 1, 2 and 3.
