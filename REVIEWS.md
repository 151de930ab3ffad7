# Reviews

## 2027-01-08, of bb0671f
**No bug found.**

### What I tried
All of this was on the built server, over real sockets.
- 6,000 random runs, reports, withdrawals, recalls, justifications and signings, with 60 kills between them. Every answer agreed with a separate brute-force model.
- SIGN raced 500 times against WITHDRAW, RECALL, END and DECISION. No signed build had a gap, and no run was withdrawn twice.
- A recall of 10,000 runs, killed at 30 different moments. It was always saved whole or not at all.
- Strangers, wrong roles, cut-off lines, CR LF, odd names, numbers and dates, unusual rig names in the tokens file, and the limits on lines and nesting.
- A build of 100,000 decisions of about 7 KB each, and runs of 100,000 reports with the longest names. END, COVERAGE and SIGN each took about 5 s at most.
- A second server on the same folder, and a folder that was linked, replaced while in use, damaged or cut short.

I couldn't set this machine's clock back, so for that I only ran the project's own test.

### For the owner to decide
These are documented, or are how the server library works, but each could hurt a user. The worst is first.

1. **A recall says nothing about a signed build that rests on the rig.** Rig `r1` sends the only run of `shipped`, which is then signed. `RECALL r1 1970-01-01T00:00:00Z failed calibration` gets `OK 0`, just as if the rig had affected nothing. COVERAGE still says `shipped 1/1 signed`, and the log has no trace of the recall. Should the reply name such runs? This is the open question in NOTES.md.
2. **A run that's open during a recall counts in full,** even its reports from before the recall. A rig sent `BEGIN`, `EVAL d T T` and `EVAL d F F`, was recalled, and sent `END passed`. SIGN then accepted the build on that run alone. The ticket asks for this. Should a reviewer be told that the rig has a run open?
3. **A build can be signed although a rig contradicted its expression.** For `a && b`, a run sent the three reports that cover it, and also `TF T`, which was rejected. The run passed, GAPS was empty and SIGN was accepted. Such a report may mean that the firmware differs from what was uploaded, and a reviewer's only hint is `rejected=1` in RUNS. Should SIGN or COVERAGE point it out?
4. **A reason can't be written in Swedish.** `WITHDRAW u 1 lös kontakt` gets `ERR syntax a request is printable ASCII`, and the connection is closed. Should reasons take å, ä and ö, as a rig's name does?
5. **One slow search can hold up the rigs.** I used 42 terms joined by `|`, each an `&&` of 6 of 64 names, with random inputs. COVERAGE took 0.9 s with 100,000 reports, and 14 s with 700,000.
   - If a rig saves a report for that decision during a JUSTIFY, every END waits, in any build. That took 17 s, and 52 s with 1.5 million reports.
   - A query goes on after its client has left. After 50 abandoned COVERAGEs, a new rig waited 39 s to sign in. Rigs that were already connected were served at once.
6. **After a kill, a data file that's cut short is accepted.** With half of `state.1` gone, the server started with 1 of 20 runs. That run was no longer withdrawn, and its build was no longer signed. The only warning was a log line about 98 incomplete bytes. After a clean stop, the same cut is refused. The server also knows of no backup, and README.md doesn't say how to make one.
7. **`uncovered unsolved` can hide an easy pair.** Let X be `r0 ^ … ^ r12`. In `(g || !g && (X) && !(X)) && z`, `z` gets no suggestion, even once one half of its pair is evidence. It's still counted as a gap, and is covered when both halves are reported.

In data saved before WITHDRAW existed, withdrawing an evaluation's first reporter still loses it, though another standing run reported it. I saw that too, but the owner has already chosen it.

## 2027-01-08, of 0b84b95
**No bug found.** The code is the same as in the review above, so I looked where that one didn't, and its seven points still stand.

### What I tried
All of this was on the built server, over real sockets. I didn't try a changed clock either.
- 1,200 random expressions of up to 64 conditions, with gcc running each as C. Every report from gcc was accepted, `covered` agreed with a brute-force search, and running the suggestions covered every condition that wasn't `impossible`. Up to 8 conditions, I checked `impossible` and the reuse of evidence against all inputs.
- C that isn't allowed, such as comments, `!=`, `->` and `?:`. Each was refused, and none was read as something else.
- Paging through BUILDS and GAPS with 3,600 names that are punctuation or prefixes of each other, and recalling runs in all of those builds.
- Five rigs and a reviewer at work through 15 SIGTERMs, 15 kills and 15 spells of failing disk writes. Nothing confirmed was lost, and no run that got `nothing was saved` appeared.
- Filling the server's memory, at limits of 64 and 256 MB, and restarting it full.
- Data from the first version (007d8ff), which gave the same answers. That version then refused to start on reviewed data.
- Half-closed connections, a bad line with 2 million more behind it, 700 silent strangers at a server with 256 descriptors, and 20 clients that never read their replies.
- Speed: SHOW took 0.3 s at most on 70 random expressions with up to 40,000 evaluations. With 100,000 decisions that each fill a line with 256 operands and 6,656 `!`, END took 11 s, and a page of GAPS 2 minutes. No firmware has such decisions, so I don't count that as a bug.

### For the owner to decide
These are documented, or are how the server library works, but each could hurt a user. The worst is first.

1. **A build can be signed as fully covered with a decision missing.** `DECISION h d1 a` was accepted, and `DECISION h d2 rate > limit` got `ERR expression`. A rig covered `d1`, got `ERR missing` for its report of `d2`, and passed. SIGN was accepted, COVERAGE says `h 1/1 signed`, and `d2` can never be added. An upload that's cut off would do the same. A reviewer's only hint here is `rejected=1` in RUNS. Should an uploader have to say that a build is complete?
2. **A build can be signed on a test whose latest run failed.** Test `brady` passed with full coverage, and then ran again and failed. GAPS was empty, and SIGN was accepted. If the failing run is still open at SIGN, its `END failed` gets `ERR signed`, and RUNS has no trace of it. Should SIGN point out such failures?
3. **A mistaken justification can't be taken back.** Sending `JUSTIFY j d a sorry, wrong decision` only replaces the reason. The condition stays out of GAPS, and another reviewer then signed the build, which had no runs at all. Should there be a way to make it a gap again?
4. **Started without its data folder, the server serves an empty store,** with only a warning in its log. README.md's `--data data` is relative, so starting from another folder is enough. BUILDS was then empty, so a signed build's name is free again. The log says that `DATA_THERE=1` prevents this, but README.md doesn't mention it.
5. **Once memory is full, a faulty rig may not be recallable.** At 256 MB, RECALL, JUSTIFY and SIGN got `ERR down nothing was saved`, and COVERAGE of the large build reset the connection. A restart let the small writes through, but not that query. Evidence is never removed, so the only lasting cure is more memory. Should withdrawals and recalls get the store's reserve?
6. **Withdrawing a run that was sent twice leaves its twin as evidence.** README.md tells a rig to send a run again if END isn't answered. With two such copies, I withdrew one, and the build was still covered and could be signed. Should README.md tell reviewers to look for the other copy?
7. **A rig that keeps ending runs can hold off SIGN, even if they all fail.** On a build with 65,536 evaluations and no gaps, a failed run every 20 ms made ten SIGNs in a row get `conflict`. It was accepted once the rig stopped. A slower search would need fewer runs.
