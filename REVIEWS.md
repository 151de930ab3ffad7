# Reviews

## 2027-01-08, of bb0671f
**No bug found.**

### What I tried
All of this was on the built server, over real sockets.
- 6,000 random runs, reports, withdrawals, recalls, justifications and signings, with 60 kills between them. Every answer agreed with a separate brute-force model.
- SIGN raced 500 times against WITHDRAW, RECALL, END and DECISION. No signed build had a gap, and no run was withdrawn twice.
- A recall of 10,000 runs, killed at 30 different moments. It was always saved whole or not at all.
- Strangers, wrong roles, cut-off lines, CR LF, odd names, numbers and dates, unusual rig names in the tokens file, and the limits on lines and nesting.
- A build of 100,000 decisions of about 7 KB each, and runs of 100,000 reports with the longest names. END, COVERAGE and SIGN each took about 5 s at most.
- A second server on the same folder, and a folder that was linked, replaced while in use, damaged or cut short.

I couldn't set this machine's clock back, so for that I only ran the project's own test.

### For the owner to decide
These are documented, or are how the server library works, but each could hurt a user. The worst is first.

1. **A recall says nothing about a signed build that rests on the rig.** Rig `r1` sends the only run of `shipped`, which is then signed. `RECALL r1 1970-01-01T00:00:00Z failed calibration` gets `OK 0`, just as if the rig had affected nothing. COVERAGE still says `shipped 1/1 signed`, and the log has no trace of the recall. Should the reply name such runs? This is the open question in NOTES.md.
2. **A run that's open during a recall counts in full,** even its reports from before the recall. A rig sent `BEGIN`, `EVAL d T T` and `EVAL d F F`, was recalled, and sent `END passed`. SIGN then accepted the build on that run alone. The ticket asks for this. Should a reviewer be told that the rig has a run open?
3. **A build can be signed although a rig contradicted its expression.** For `a && b`, a run sent the three reports that cover it, and also `TF T`, which was rejected. The run passed, GAPS was empty and SIGN was accepted. Such a report may mean that the firmware differs from what was uploaded, and a reviewer's only hint is `rejected=1` in RUNS. Should SIGN or COVERAGE point it out?
4. **A reason can't be written in Swedish.** `WITHDRAW u 1 lös kontakt` gets `ERR syntax a request is printable ASCII`, and the connection is closed. Should reasons take å, ä and ö, as a rig's name does?
5. **One slow search can hold up the rigs.** I used 42 terms joined by `|`, each an `&&` of 6 of 64 names, with random inputs. COVERAGE took 0.9 s with 100,000 reports, and 14 s with 700,000.
   - If a rig saves a report for that decision during a JUSTIFY, every END waits, in any build. That took 17 s, and 52 s with 1.5 million reports.
   - A query goes on after its client has left. After 50 abandoned COVERAGEs, a new rig waited 39 s to sign in. Rigs that were already connected were served at once.
6. **After a kill, a data file that's cut short is accepted.** With half of `state.1` gone, the server started with 1 of 20 runs. That run was no longer withdrawn, and its build was no longer signed. The only warning was a log line about 98 incomplete bytes. After a clean stop, the same cut is refused. The server also knows of no backup, and README.md doesn't say how to make one.
7. **`uncovered unsolved` can hide an easy pair.** Let X be `r0 ^ … ^ r12`. In `(g || !g && (X) && !(X)) && z`, `z` gets no suggestion, even once one half of its pair is evidence. It's still counted as a gap, and is covered when both halves are reported.

In data saved before WITHDRAW existed, withdrawing an evaluation's first reporter still loses it, though another standing run reported it. I saw that too, but the owner has already chosen it.
