# Notes

## Open questions
- **Should a name in the tokens file be allowed to hold a control code, such as U+009B?** Today it can, and AUTH, RUNS, SHOW and LOG show it as it is. That's left alone, since only whoever runs the server chooses those names, and saved listings mustn't change.

## Rules that must always hold
1. The pair that I'm shown for a condition differs in that condition and in the outcome, and agrees on every other condition that both evaluated.
2. A condition is called uncovered only if the build's evidence has no such pair.
3. Nothing from another build, or from a test that failed or never finished, is ever used as evidence.
4. A report is accepted only if its expression could have produced it, and one that it could have produced is never called a contradiction.
5. If I run the combinations that are suggested for a condition, it becomes covered, unless its build is signed first.
6. A decision or a run that the server has confirmed is never lost or changed.
7. A withdrawn run is never evidence, and withdrawing it loses nothing that a standing run reported.
8. A signed build has no gaps, and no listing about it ever changes, whatever arrives at the same moment.
9. A confirmed log entry is never lost or changed, and affects only its own build.
10. A recall never withdraws another rig's run, or one that ended before `since`.
11. A recall is saved whole or not at all, even if the server is killed.
12. No control code that a client sends is ever sent back, to it or to anyone else.
13. A retracted justification never counts again.
14. No build is signed with rejected reports in standing runs that its signer didn't accept, whatever arrives at the same moment. Builds that were signed before this rule stay signed.
15. A recall that's accepted either withdraws each of that rig's standing runs from `since` on, or counts it in a signed build's line.

## Other rules
- A name that appears twice in a decision is one condition, so `a && b || !a && c` has three.
- An expression has no constants. `1` is refused, and `true` and `false` are names like any other.
- A build's decision can't be changed. Uploading it again is fine if only spaces differ, or parentheses that don't change the grouping: `a && b && c` is `(a && b) && c`, and not `a && (b && c)`. To correct one, upload under a new build name.
- An expression is saved and shown as it was first sent, and an error's column counts from its first character.
- A build exists from its first decision, and can be given more until it's signed. Its total counts only the decisions that have been uploaded.
- A skipped condition has no value, so a pair has to have its chosen condition true in one evaluation and false in the other.
- A report contradicts its expression if it evaluates a condition that would have been skipped, or the reverse, even when its outcome is right.
- A rejected report doesn't spoil its run. The run's other reports count if its test passes.
- A verdict belongs to its run. If a test fails once and passes later, the run that passed counts, and the one that failed doesn't.
- A run stands if it passed and hasn't been withdrawn. Pairs, suggestions and counts are as if each withdrawn run had failed.
- Among runs that were saved before WITHDRAW existed, only an evaluation's first passed reporter counts as having reported it.
- The two halves of a pair may come from one run or from two. Each cites the earliest standing run that reported it. Once a condition is covered, its pair changes only when a run that it cites is withdrawn.
- A gap is a condition that's neither covered nor justified. A justification counts only while its condition is uncovered. Any reviewer can replace or retract it, and retracting doesn't bring back one that it replaced.
- A justified condition gets no suggestion, so the other conditions' suggestions don't build on one for it.
- A suggestion reuses an evaluation from the evidence, or from an earlier condition's suggestion, if one can be half of its pair. That search stops after 10,000 steps, so with a lot of evidence it may ask for two new evaluations where one would do.
- A run that never ended isn't listed. Nor is one whose build was signed while it was open: its reports are answered as usual, and its END gets `signed`, whatever the verdict.
- SIGN answers `conflict` if it found no gaps, but its build gained a decision, a run or a log entry while it was looking. That comes ahead of `rejected`, since the change may have made a gap. Send it again.
- A plain SIGN is the same as one with `rejected=0`. K may have leading zeros and any number of digits. The sum counts every report that got an error, even a repeat or one that was over the quota.
- A request that's wrong in itself gets `syntax`, `denied`, `order` or `expression`, even on a signed build. `signed` comes ahead of `missing` and `conflict`.
- A reason isn't normalized, so an `å` that's sent as `a` and a combining ring counts as two. A no-break space is a character like any other, and isn't trimmed.
- RECALL's limit of 10,000 counts only the runs that it would withdraw. Any saved run makes its rig's name known, even one that failed, was withdrawn or is in a signed build.
- RECALL goes by each run's saved `ended=` time, even if the clock has been set back and a later run has an earlier time.
- RECALL takes any rig's name that the tokens file allows, even one that's over 128 bytes or isn't ASCII, such as `bänk-7`. It has to match byte for byte.
- `since` has a capital `T` and `Z`, and either no fraction or three digits of one. An offset, even `+00:00`, or a leap second is `syntax`.
- A query has no time limit, and runs to its end after its client has left. Rigs are served meanwhile.
- A role belongs to a name, and so to each of that name's tokens. The server doesn't start unless each name has exactly one of the roles 1, 2 and 3.
