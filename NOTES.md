# Notes

## Rules that must always hold
1. A condition is called covered exactly when its build's evidence has a supporting pair, as SPEC.md defines one, and the pair that's shown is such a pair.
2. A build's evidence is just what its own standing runs reported. A run that failed, never finished or was withdrawn adds nothing, and withdrawing one loses nothing that a standing run reported.
3. A report is accepted only if its expression could have produced it, and one that it could have produced is never called a contradiction.
4. Running the combinations that are suggested for a condition covers it, unless its build is signed first.
5. A decision, a run or a log entry that the server has confirmed is never lost or changed, and affects only its own build.
6. No build is signed with a gap, or with rejected reports in standing runs that its signer didn't accept, whatever arrives at the same moment.
7. No listing about a signed build ever changes, whatever arrives along with the signature or after it.
8. A recall withdraws each of its rig's standing runs from `since` on, or counts it in a signed build's line, and withdraws no other run. It's saved whole or not at all, even if the server is killed.
9. A retracted justification never counts again.
10. No control code that a client sends is ever sent back, to it or to anyone else.

## Other rules
### Decisions
- A name that appears twice in a decision is one condition, so `a && b || !a && c` has three.
- An expression has no constants. `1` is refused, and `true` and `false` are names like any other.
- A build's decision can't be changed. Uploading it again is fine if only spaces differ, or parentheses that don't change the grouping: `a && b && c` is `(a && b) && c`, and not `a && (b && c)`. To correct one, upload under a new build name.
- An expression is saved and shown as it was first sent, and an error's column counts from its first character.
- A build exists from its first decision, and can be given more until it's signed.

### Runs
- A report contradicts its expression if it evaluates a condition that would have been skipped, or the reverse, even when its outcome is right.
- A rejected report doesn't spoil its run. The run's other reports count if its test passes.
- A run's `rejected=` counts every report that got an error, even a repeat or one that was over the quota.
- A verdict belongs to its run. If a test fails once and passes later, the run that passed counts, and the one that failed doesn't.
- A run that never ended isn't listed. Nor is one whose build was signed while it was open: its reports are answered as usual, and its END gets `signed`, whatever the verdict.

### Pairs and suggestions
- A skipped condition has no value, so a pair has to have its chosen condition true in one evaluation and false in the other.
- The two halves of a pair may come from one run or from two.
- A suggestion reuses an evaluation from the evidence, or from an earlier condition's suggestion, if one can be half of its pair. A justified condition has no suggestion to build on. That search stops after 10,000 steps, so with a lot of evidence it may ask for two new evaluations where one would do.

### Reviewing
- SIGN's `conflict` means that it found no gaps, but its build gained a decision, a run or a log entry while it was looking. That comes ahead of `rejected`, since the change may have made a gap.
- A plain SIGN is the same as one with `rejected=0`. K may have leading zeros and any number of digits.
- A reason isn't normalized, so an `å` that's sent as `a` and a combining ring counts as two. A no-break space is a character like any other, and isn't trimmed.
- RECALL goes by each run's saved `ended=` time, even if the clock has been set back and a later run has an earlier time.
- RECALL takes any rig's name that the tokens file allows, even one that's over 128 bytes, and it has to match byte for byte. Any saved run makes that name known, even one that failed, was withdrawn or is in a signed build.
- `since` has a capital `T` and `Z`, and either no fraction or three digits of one. An offset, even `+00:00`, or a leap second is `syntax`.

### Clients
- A request that's wrong in itself gets `syntax`, `denied`, `order` or `expression`, even on a signed build. `signed` comes ahead of `missing` and `conflict`.
- A query has no time limit, and runs to its end after its client has left.
- A role belongs to a name, and so to each of that name's tokens. The server doesn't start unless each name has exactly one of the roles 1, 2 and 3.
- Whoever runs the server chooses the names in the tokens file. AUTH, RUNS, SHOW and LOG show them as they are, even one that holds a control code such as U+009B.
