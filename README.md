# Decision Coverage Collector
A TCP server that collects condition outcomes from firmware test benches. For each condition of each decision, it shows a pair of evaluations in which changing that condition changed the outcome (MC/DC), or suggests the combinations that would make such a pair. Reviewers can then withdraw faulty runs, recall a rig's runs, justify the conditions that need no pair, retract a mistaken justification, and sign the build.

## Running it
Build it with `stet build`. Give each client a name, a role and a random token, and start it:

    for client in "astrid 1" "bench-1 2" "ci 3"; do
      echo "$client $(od -An -N16 -tx1 /dev/urandom | tr -d ' ')"
    done > tokens
    tmp/main --listen 127.0.0.1:7400 --tokens tokens --data data

Role 1 is a reviewer, 2 is a rig and 3 is an uploader. The file is read at startup. Traffic isn't encrypted, so keep it on a trusted network or in a tunnel. Evidence is saved in the data folder and held in memory, and is never removed.

## An example
Each client has its own connection, as from `nc 127.0.0.1 7400`. Its lines are marked `>` here.

    > AUTH <ci's token>
    OK ci
    > DECISION fw-2.4.1 pace due && !sensed
    OK due sensed

    > AUTH <bench-1's token>
    OK bench-1
    > BEGIN fw-2.4.1 bradycardia
    OK
    > EVAL pace TF T
    OK
    > EVAL pace F- F
    OK
    > EVAL pace TT T
    ERR contradiction due && !sensed can't give TT T
    > END passed
    OK 1

    > AUTH <astrid's token>
    OK astrid
    > COVERAGE fw-2.4.1
    OK 2
    fw-2.4.1 1/2
    pace 1/2
    > SHOW fw-2.4.1 pace
    OK 3
    due && !sensed
    due covered F- F run=1 test=bradycardia / TF T run=1 test=bradycardia
    sensed uncovered TF T run=1 test=bradycardia / TT F needed
    > SIGN fw-2.4.1
    ERR gaps 1
    > JUSTIFY fw-2.4.1 pace sensed no sensing in this mode
    OK 1
    > SIGN fw-2.4.1
    ERR rejected 1
    > SIGN fw-2.4.1 rejected=1
    OK 2

## The protocol
A request is one line of printable ASCII words, apart from a reason and a rig's name in RECALL, and the reply is `OK …` or `ERR reason detail`. A listing is `OK n` and then n lines. A client may send requests ahead, as long as it keeps reading the replies.

| Request | Who | Reply |
|-|-|-|
| `AUTH token` | everyone, as the first line and within a minute | `OK name` |
| `DECISION build decision expression` | an uploader | `OK` and the conditions, in the order that reports give them |
| `BEGIN build test` | a rig | `OK` |
| `EVAL decision values outcome` | a rig, in a run | `OK` |
| `END passed` or `END failed` | a rig, in a run | `OK` and the run's number, once it's on disk |
| `WITHDRAW build run reason` | a reviewer | `OK` and the number of its entry in the build's log, once it's on disk |
| `JUSTIFY build decision condition reason` | a reviewer | the same |
| `RETRACT build decision condition reason` | a reviewer | the same |
| `SIGN build [rejected=K]` | a reviewer | the same, or `ERR gaps` or `ERR rejected` and how many the build has |
| `RECALL rig since reason` | a reviewer | a listing of the runs that it withdrew, once it's on disk: `BUILD RUN entry=N`, in BUILDS's order and then by run number. Then `BUILD signed runs=K` for each signed build that rests on the rig |
| `COVERAGE build` | anyone | a listing of covered/all conditions, for the build and then for each decision. A line has `justified=K` if K isn't 0, and a signed build's ends with `signed` |
| `SHOW build decision` | anyone | a listing of the expression, and then each condition |
| `GAPS build [after]` | anyone | a listing of all the gaps of the first 1,000 decisions after that name that have any: the decision's name, and the condition's line from SHOW |
| `RUNS build [after]` | anyone | a listing of up to 1,000 runs after that number: verdict or `withdrawn`, test, rig, reports accepted and rejected, and time |
| `LOG build [after]` | anyone | a listing of up to 1,000 log entries after that number |
| `BUILDS [after]` | anyone | a listing of up to 1,000 builds after that name |
| `PING` | anyone | `OK`. A connection is closed after an hour of silence |

**An expression** has names such as `rv.sensed`, parentheses, and C's operators with C's precedence. `&&` and `||` skip their right side when the left decides. `&`, `|` and `^` evaluate both, and `!` negates.

**A report** has `T`, `F` or `-` (skipped) for each condition, and then `T` or `F` for the outcome.

**A run** is saved only at its END. If the connection drops first, or END isn't answered with `OK`, send the whole run again. If it had been saved after all, it's listed twice, and coverage is the same.

**A condition** is `covered` by the pair that's shown, or `uncovered` with a suggested pair, whose missing evaluations are marked `needed`. It's `uncovered impossible` if it can never change the decision, and `uncovered unsolved` if the search gave up, which takes over 12 repeated names. Suggestions take different names to be independent, so the firmware may not be able to reach one.

**Withdrawing** a passed run takes it out of the evidence for good, as if it had failed. An evaluation stays if a *standing* run, one that passed and isn't withdrawn, reported it too, and it then cites the earliest of those. A failed or already withdrawn run is a `conflict`.

**Among runs that were saved before this server had WITHDRAW, only an evaluation's first passed reporter counts as having reported it.** If you withdraw that run, the evaluation is gone until a newer run reports it.

**Recalling** withdraws a rig's standing runs that ended at or after `since`, in every unsigned build. Each gets its own `withdrew` entry, all with the same time, and the recall is saved whole or not at all.
- `rig` is a name as RUNS gives it, even one that isn't ASCII, and needn't still be in the tokens file. It's `missing` if no saved run has that name.
- `since` is a UTC time such as `2027-01-07T08:00:00Z` or `2027-01-07T08:00:00.250Z`. One that's copied from a run's `ended=` includes that run.
- Failed and already withdrawn runs are passed over, so the reply may be `OK 0`. More than 10,000 to withdraw is `quota`, and nothing is saved, so work back from a later time.
- **A signed build never changes, so its runs are counted and not withdrawn.** It gets the line `BUILD signed runs=K` if K of its standing runs are that rig's, from `since` on. These lines come last, in BUILDS's order, and count in `OK n` but not toward the 10,000.
- **A recall doesn't bar the rig.** A run that ends afterwards counts as usual, even if it was already open.

**Justifying** a condition records why it needs no pair, and is a `conflict` if it has one. While it has none, SHOW gives `justified by=NAME REASON` from its latest justification, and no suggestion. It never counts as covered. A *gap* is a condition that's neither covered nor justified.

**Retracting** a condition's justification leaves it as if it had never been justified, until it's justified again. That works while it's covered too, so that a later withdrawal doesn't bring the justification back. It's a `conflict` if there's none to retract.

**Signing** closes a build that has no gaps, for good. DECISION, BEGIN, END, WITHDRAW, JUSTIFY, RETRACT and SIGN then get `signed`, and an END's run is discarded. SIGN may get `conflict` if the build changes while it's being checked, so send it again.
- A rejected report may mean that the firmware doesn't match what was uploaded. So SIGN gets `ERR rejected K` if K, the sum of `rejected=` over the build's standing runs, isn't 0. That comes after `signed`, `missing` and `gaps`.
- Withdraw those runs, or accept their rejected reports with `SIGN build rejected=K`. That signs only if K is the sum at that moment, and otherwise gets the same error with the true sum, even 0.
- **A decision that was neither uploaded nor reported can't be noticed,** so check that COVERAGE lists all of the firmware's decisions.

**A log** is numbered from 1 in each build. A reason is the rest of its request's line, without the spaces and tabs at its ends. It's 1 to 500 code points of UTF-8, and is shown byte for byte. It can't hold a *control code*: U+0000 to U+001F apart from tab, U+007F to U+009F, U+2028 to U+202E, or U+2066 to U+2069.

    N withdrew RUN by=NAME at=TIME REASON
    N justified DECISION CONDITION by=NAME at=TIME REASON
    N retracted DECISION CONDITION by=NAME at=TIME REASON
    N signed by=NAME at=TIME

**An error** of `syntax`, `denied`, `order` or `down` closes the connection. The others are `expression`, `conflict`, `missing`, `values`, `contradiction`, `quota`, `gaps`, `rejected` and `signed`. If an error quotes a control code, it shows U+FFFD in its place.

**Limits.** A line has 8,192 bytes, and the name of a build, a decision or a test 128. An expression has 64 conditions, which appear 256 times in all, each inside at most 1,024 `(` and `!` together. A build has 100,000 decisions. A run has 100,000 different reports, and any number of repeats.

A decision can have any number of evaluations. SHOW, COVERAGE, GAPS, JUSTIFY and SIGN search them each time, which takes about 0.1 s for 65,000 different ones, and 2 to 7 s for a million. If an expression repeats many names and skips them in unrelated ways, the search can still compare most pairs: one that was built for that took 6 s with 65,000 evaluations, and 80 s with 260,000. Rigs are served meanwhile. But if a run that reports JUSTIFY's decision is saved during its search, it searches again, and other saves wait for that.

Reruns don't slow a query, unless they're withdrawn. After 500 runs of the same 2,000 reports COVERAGE takes 1 ms, or 0.12 s if the first 499 are withdrawn.

RECALL reads every saved run, and other saves wait for it. Among a million runs, it takes 0.03 s to find none, under 0.2 s to withdraw 10,000, and 0.5 s if all of them are the rig's, in 100,000 signed builds. Other saves also wait while SIGN adds up its build's rejected reports, which takes about 0.2 s for a million runs.

**Memory.** Every passed run's reports are kept, so those 500 runs take about 20 MB, and 50 MB of disk. A query needs up to 200 bytes for each evaluation of its largest decision, and room for its reply, which for GAPS can be over 30 MB. An open run needs up to 20 MB. If the server hasn't that much to spare, it resets that connection.

## What's proved
**Reports**
- A report's letters are read as they were sent, and its run keeps it only if some inputs make its own build's expression evaluate just those conditions, with those values and that outcome.
- Such a report is never called a contradiction. It's kept if it has a letter for each condition and the run has room.
- Each report that's refused adds one to its run's `rejected=`, and END saves that count.

**Saving**
- An upload is accepted only if its build then has that expression, with the same conditions. That a good one is accepted is only tested.
- No quota or earlier run makes END refuse a run of an unsigned build. But END checks each new piece of evidence against its expression again, and saves nothing if one doesn't fit. That good reports pass this check, and that the largest run can be saved, are only tested. A full or failed disk, or a lack of memory, can also stop it.
- A failed run adds no evidence. A passed run counts for each of its own reports, in its own build, and for nothing else.
- No command changes or removes a decision, a run, a report or a log entry, or undoes a withdrawal or a signature. Each report is saved along with a passing run of its own build.
- A decision's evidence is just what that build's standing runs reported, oldest first. Runs that were saved before WITHDRAW existed have the limit that's given above.

**Reviewing**
- SHOW has a line for each condition, and says `covered` exactly when two evaluations in the evidence differ in that condition and the outcome, and agree on every other condition that both evaluated. The pair that it picks is such a pair.
- SHOW says `justified` exactly when a condition has a justification and no pair. Whose reason it shows is only tested.
- A pair of accepted reports that covers a condition shows a real effect: with all the other conditions held fixed, that condition alone changes the decision.
- SHOW writes both halves of a pair, and cites each that's evidence by the earliest standing run that reported it, and that run's test.
- Once a condition is covered, SHOW picks the same pair for it, whatever commands come later, until a run that it cites is withdrawn.
- SHOW says `uncovered impossible` only of a condition that can never change the decision. That the search doesn't give up too soon is only tested.
- The expression can produce a suggested pair, and once both halves are evidence, its condition is covered. An evaluation is marked `needed` exactly when it isn't evidence. That a suggestion reuses evidence or an earlier suggestion when it can is only tested.
- A decision's covered and justified conditions are counted by the same rules as SHOW's. That COVERAGE prints those counts unchanged, and adds them up right, is only tested.

**Signing off**
- WITHDRAW is accepted exactly for a standing run of an unsigned build. That run then counts for nothing, and every other run's reports count as before.
- SIGN's check passes an unsigned build exactly when it has no gaps. A build has none when it's signed, whatever was saved during the check. The number in `ERR gaps`, and that SIGN gets `conflict` only if its own build changed, are only tested.
- SIGN signs only if the sum of `rejected=` over the build's standing runs is, at that moment, the number that the signer gave. If it is, and the build hasn't changed since its check, it's signed. Reading that number, and the one in `ERR rejected`, are only tested.
- No command changes anything that's saved about a signed build. That its listings depend on nothing else is only tested.
- GAPS finds at least one line for a decision exactly when it has a gap. That each gap gets a line, what the lines say, and the pages are only tested.
- An accepted WITHDRAW, JUSTIFY, RETRACT or SIGN adds one entry to the end of its build's log, which says what was done, and changes no other build.
- JUSTIFY refuses a condition that was covered when it began to check. That it accepts an uncovered one, and notices a pair that's saved during the check, is only tested.
- RETRACT is accepted exactly for a condition of an unsigned build that has a justification, and removes just that one. Whatever commands come later, the condition only gets another from a newer JUSTIFY.

**Recalling**
- A recall never withdraws another rig's run, or one that ended before `since`.
- It withdraws all of that rig's standing runs from `since` on in unsigned builds, and no others, and lists each once, by build and then by run number.
- Each gets a new `withdrew` entry in its own build's log, with the same reason, reviewer and time, and nothing else changes. The order of the entries' numbers, and the reply's text, are only tested.
- Each of the rig's standing runs from `since` on that isn't withdrawn is counted once, under its own signed build, and no other run is counted. The order of those builds, and the text of their lines, are only tested.
- It's `missing` exactly when no saved run has that rig's name. Otherwise it's refused exactly when there are over 10,000 runs to withdraw. A refused recall changes nothing.
- These rules go by the rig's name and the time that were saved with each run. That END saves the right name and time is only tested.
- Reading `since`, and that a recall is saved whole or not at all when the server is killed, are only tested too.

**Errors**
- The reply to a refused request has no control code, whatever it quotes. That those are just the codes that are listed above, that the rest of the reply is kept, and that a reason with one is refused, are only tested.

**Where the proofs stop.** They take an expression to be whatever the parser makes of the saved text, and assume that the store's tables work as documented, and hold only what this server's commands saved. They say nothing of a request that crashes partway (a panic). They don't follow a run from one request to the next, which is why END checks its evidence again.

The rest is only tested: reading expressions and requests, that each command hands the right values to the proved code, the letters that an evaluation is written with, the other replies, sign-in and roles, the limits and timeouts, that the search for pairs ends and is quick, that older data opens, and that what was confirmed survives a crash or a power failure. One test sends generated runs and reviews to the whole server, and compares what reviewers see with a plain model.
