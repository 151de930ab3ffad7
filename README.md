# Decision Coverage Collector
This TCP server gives a firmware team evidence that its bench tests exercise every part of each logical decision. The team uploads a build's decisions as Boolean expressions, and its test rigs report which conditions were true, false or skipped. For each condition, the server shows a pair of evaluations in which changing that condition changed the outcome (MC/DC), or suggests the combinations that would make such a pair.

Reviewers can withdraw a faulty run, recall a faulty rig's runs, and justify a condition that needs no pair. Once every condition is covered or justified, they sign the build, which closes it for good.

## Getting started
Run these commands in bash, from the top of the project. They build the server, give each client a name, a role and a random token, and start it. Role 1 is a reviewer, 2 is a rig and 3 is an uploader.

```bash
stet build
for client in "astrid 1" "bench-1 2" "ci 3"; do
  echo "$client $(od -An -N16 -tx1 /dev/urandom | tr -d ' ')"
done > tokens
tmp/main --listen 127.0.0.1:7400 --tokens tokens --data data
```

Any program that sends lines over TCP can be a client. In a second terminal, in the same folder, define one that signs in under a name, sends each request and prints the replies. Then upload a decision, send a test's run, and look at what it covered.

```bash
ask() {
  exec 3<>/dev/tcp/127.0.0.1/7400
  printf '%s\n' "AUTH $(awk -v name="$1" '$1 == name { print $3 }' tokens)" "${@:2}" >&3
  while read -r -t 1 reply <&3; do echo "$reply"; done
}

ask ci 'DECISION fw-2.4.1 pace due && !sensed'
ask bench-1 'BEGIN fw-2.4.1 bradycardia' 'EVAL pace TF T' 'EVAL pace F- F' 'EVAL pace TT T' 'END passed'
ask astrid 'COVERAGE fw-2.4.1' 'SHOW fw-2.4.1 pace'
```
```text
OK ci
OK due sensed
OK bench-1
OK
OK
OK
ERR contradiction due && !sensed can't give TT T
OK 1
OK astrid
OK 2
fw-2.4.1 1/2
pace 1/2
OK 3
due && !sensed
due covered F- F run=1 test=bradycardia / TF T run=1 test=bradycardia
sensed uncovered TF T run=1 test=bradycardia / TT F needed
```

The run covered `due`, and a test that reported `TT F` would cover `sensed`. Here the reviewer justifies that condition instead. To sign, she also has to accept the one report that was rejected.

```bash
ask astrid 'SIGN fw-2.4.1' 'JUSTIFY fw-2.4.1 pace sensed no sensing in this mode' \
  'SIGN fw-2.4.1' 'SIGN fw-2.4.1 rejected=1'
```
```text
OK astrid
ERR gaps 1
OK 1
ERR rejected 1
OK 2
```

## Looking after the server
The tokens file is read at startup. Traffic isn't encrypted, so run the server on a trusted network or behind a tunnel.

**Set `DATA_THERE=1` after the first start.** Without it, a wrong data folder gives an empty store. With it, the server exits with an error instead.

**To make a backup,** stop the server with Ctrl-C or SIGTERM, and wait for it to exit. Copy the whole data folder to a new name, and start the server again. Keep the copy on another machine, along with the tokens file. The server can't see such a copy, so its log still warns that it knows of no backup.

```bash
cp -a data ../collector-backup
DATA_THERE=1 tmp/main --listen 127.0.0.1:7400 --tokens tokens --data data
```

**To restore a backup,** stop the server, move its data folder aside if it still has one, and put the copy in its place. Whatever was saved after the backup is lost.

```bash
mv data ../collector-replaced
cp -a ../collector-backup data
DATA_THERE=1 tmp/main --listen 127.0.0.1:7400 --tokens tokens --data data
```

**After a kill, a data file that's cut short can open with only a line in the server's log,** which says that some bytes "weren't complete lines". Everything after the cut is then gone, including withdrawals and signatures. If you see that line, check that the latest runs and log entries are there, and restore a backup if they aren't.

**Once memory is full, even a withdrawal or a recall can get `down`.** All of the evidence is held in memory as well as on disk, and is never removed, so the only lasting cure is more memory.

## Before you sign a build
- **SIGN doesn't look at a test's later failures.** A run that passed still counts after the same test has failed, so look for failed runs in RUNS.
- **A run that was saved twice has a twin, which has to be withdrawn too.** That happens when a rig sends a run again because it got no answer to its END. If you withdraw just one, the other keeps their reports in the evidence.
- **A decision that was neither uploaded nor reported can't be noticed,** so check that COVERAGE lists all of the firmware's decisions.

## The protocol
A request is one line of printable ASCII words, apart from a reason and a rig's name in RECALL, and the reply is `OK …` or `ERR kind detail`. A listing is `OK n` and then n lines. A client may send requests ahead, as long as it keeps reading the replies.

| Request | Who | Reply |
|-|-|-|
| `AUTH token` | everyone, as the first line and within a minute | `OK name` |
| `DECISION build decision expression` | an uploader | `OK` and the conditions, in the order that reports give them |
| `BEGIN build test` | a rig | `OK` |
| `EVAL decision values outcome` | a rig, in a run | `OK` |
| `END passed` or `END failed` | a rig, in a run | `OK` and the run's number, once it's on disk |
| `WITHDRAW build run reason` | a reviewer | `OK` and the number of its entry in the build's log, once it's on disk |
| `JUSTIFY build decision condition reason` | a reviewer | the same |
| `RETRACT build decision condition reason` | a reviewer | the same |
| `SIGN build [rejected=K]` | a reviewer | the same, or `ERR gaps` or `ERR rejected` and how many the build has |
| `RECALL rig since reason` | a reviewer | a listing of the runs that it withdrew, once it's on disk: `BUILD RUN entry=N`, in BUILDS's order and then by run number. Then `BUILD signed runs=K` for each signed build that rests on the rig |
| `COVERAGE build` | anyone | a listing of covered/all conditions, for the build and then for each decision. A line has `justified=K` if K isn't 0, and a signed build's ends with `signed` |
| `SHOW build decision` | anyone | a listing of the expression, and then each condition |
| `GAPS build [after]` | anyone | a listing of all the gaps of the first 1,000 decisions after that name that have any: the decision's name, and the condition's line from SHOW |
| `RUNS build [after]` | anyone | a listing of up to 1,000 runs after that number: verdict or `withdrawn`, test, rig, reports accepted and rejected, and time |
| `LOG build [after]` | anyone | a listing of up to 1,000 log entries after that number |
| `BUILDS [after]` | anyone | a listing of up to 1,000 builds after that name |
| `PING` | anyone | `OK`. A connection is closed after an hour of silence |

### Decisions, runs and coverage
**An expression** has names such as `rv.sensed`, parentheses, and C's operators with C's precedence. `&&` and `||` skip their right side when the left decides. `&`, `|` and `^` evaluate both, and `!` negates.

**A report** has `T`, `F` or `-` (skipped) for each condition, and then `T` or `F` for the outcome.

**A run** is saved only at its END. If the connection drops first, or END isn't answered with `OK`, send the whole run again. If it had been saved after all, it's listed twice, and coverage is the same.

**A condition** is `covered` by the pair that's shown, or `uncovered` with a suggested pair, whose missing evaluations are marked `needed`. It's `uncovered impossible` if it can never change the decision, and `uncovered unsolved` if the search gave up, which takes over 12 repeated names. Suggestions take different names to be independent, so the firmware may not be able to reach one.

### What reviewers do
**Withdrawing** a passed run takes it out of the evidence for good, as if it had failed. An evaluation stays if a *standing* run, one that passed and isn't withdrawn, reported it too, and it then cites the earliest of those. A failed or already withdrawn run is a `conflict`.

**Among runs that were saved before this server had WITHDRAW, only an evaluation's first passed reporter counts as having reported it.** If you withdraw that run, the evaluation is gone until a newer run reports it.

**Recalling** withdraws a rig's standing runs that ended at or after `since`, in every unsigned build. Each gets its own `withdrew` entry, all with the same time, and the recall is saved whole or not at all.
- `rig` is a name as RUNS gives it, even one that isn't ASCII, and needn't still be in the tokens file. It's `missing` if no saved run has that name.
- `since` is a UTC time such as `2027-01-07T08:00:00Z` or `2027-01-07T08:00:00.250Z`. One that's copied from a run's `ended=` includes that run.
- Failed and already withdrawn runs are passed over, so the reply may be `OK 0`. More than 10,000 to withdraw is `quota`, and nothing is saved, so work back from a later time.
- **A signed build never changes, so its runs are counted and not withdrawn.** It gets the line `BUILD signed runs=K` if K of its standing runs are that rig's, from `since` on. These lines come last, in BUILDS's order, and count in `OK n` but not toward the 10,000.
- **A recall doesn't bar the rig.** A run that ends afterwards counts as usual, even if it was already open.

**Justifying** a condition records why it needs no pair, and is a `conflict` if it has one. While it has none, SHOW gives `justified by=NAME REASON` from its latest justification, and no suggestion. It never counts as covered. A *gap* is a condition that's neither covered nor justified.

**Retracting** a condition's justification leaves it as if it had never been justified, until it's justified again. That works while it's covered too, so that a later withdrawal doesn't bring the justification back. It's a `conflict` if there's none to retract.

**Signing** closes a build that has no gaps, for good. DECISION, BEGIN, END, WITHDRAW, JUSTIFY, RETRACT and SIGN then get `signed`, and an END's run is discarded. SIGN may get `conflict` if the build changes while it's being checked, so send it again.
- A rejected report may mean that the firmware doesn't match what was uploaded. So SIGN gets `ERR rejected K` if K, the sum of `rejected=` over the build's standing runs, isn't 0. That comes after `signed`, `missing` and `gaps`.
- Withdraw those runs, or accept their rejected reports with `SIGN build rejected=K`. That signs only if K is the sum at that moment, and otherwise gets the same error with the true sum, even 0.

**A log** is numbered from 1 in each build. A reason is the rest of its request's line, without the spaces and tabs at its ends. It's 1 to 500 code points of UTF-8, and is shown byte for byte. It can't hold a *control code*: U+0000 to U+001F apart from tab, U+007F to U+009F, U+2028 to U+202E, or U+2066 to U+2069.

    N withdrew RUN by=NAME at=TIME REASON
    N justified DECISION CONDITION by=NAME at=TIME REASON
    N retracted DECISION CONDITION by=NAME at=TIME REASON
    N signed by=NAME at=TIME

### Errors
An error of `syntax`, `denied`, `order` or `down` closes the connection. The others are `expression`, `conflict`, `missing`, `values`, `contradiction`, `quota`, `gaps`, `rejected` and `signed`. If an error quotes a control code, it shows U+FFFD in its place.

## Limits
- A line has at most 8,192 bytes, and the name of a build, a decision or a test has at most 128.
- An expression has at most 64 conditions, which appear at most 256 times in all. Each can be inside up to 1,024 `(` and `!` together.
- A build has at most 100,000 decisions, and a decision can have any number of evaluations.
- A run has at most 100,000 different reports, and any number of repeats.

## Speed and memory
SHOW, COVERAGE, GAPS, JUSTIFY and SIGN search a decision's evaluations each time, and rigs are served meanwhile. Reruns don't slow that search unless they're withdrawn. It's slowest for an expression that repeats many names and skips them in unrelated ways, since it may then compare most pairs.

Other saves wait while RECALL reads every saved run, and while SIGN adds up its build's rejected reports. They also wait if JUSTIFY has to search again, because a run that reports its decision was saved during the first search.

| Job | Size | About how long |
|-|-|-|
| Searching a decision | 65,000 different evaluations | 0.1 s |
| | a million | 2 to 7 s |
| Searching one that was built to be slow | 65,000 different evaluations | 6 s |
| | 260,000 | 80 s |
| COVERAGE after reruns | 500 runs of the same 2,000 reports | 1 ms |
| | the same, with the first 499 withdrawn | 0.12 s |
| RECALL among a million runs | none found | 0.03 s |
| | 10,000 withdrawn | 0.2 s |
| | all counted, in 100,000 signed builds | 0.5 s |
| SIGN's sum of rejected reports | a million runs | 0.2 s |

Every passed run's reports are kept, so those 500 runs take about 20 MB of memory, and 50 MB of disk. A query needs up to 200 bytes for each evaluation of its largest decision, and room for its reply, which for GAPS can be over 30 MB. An open run needs up to 20 MB. If the server hasn't that much to spare, it resets that connection.

## What's proved
`stet prove` proves the rules below for every input.

**Reports.** A report's letters are read as they were sent, and its run keeps it only if some inputs make its own build's expression evaluate just those conditions, with those values and that outcome. Such a report is never called a contradiction, and is kept if it has a letter for each condition and the run has room. Each report that's refused adds one to its run's `rejected=`, and END saves that count.

**Saving.** An upload is accepted only if its build then has that expression, with the same conditions. No quota or earlier run makes END refuse a run of an unsigned build. No command changes or removes a decision, a run, a report or a log entry, or undoes a withdrawal or a signature.

**Evidence.** A failed run adds no evidence, and a passed run counts for just its own reports, in its own build. Each report is saved along with that run. A decision's evidence is just what its build's standing runs reported, oldest first, with the limit that's given above for runs that were saved before WITHDRAW existed.

**Pairs.** SHOW has a line for each condition. It says `covered` exactly when two evaluations in the evidence differ in that condition and the outcome, and agree on every other condition that both evaluated. It writes both halves of such a pair, and cites each by the earliest standing run that reported it, and that run's test. It goes on picking the same pair until a run that it cites is withdrawn. Such a pair of accepted reports shows a real effect: with all the other conditions held fixed, that condition alone changes the decision.

**Conditions without a pair.** SHOW says `justified` exactly when a condition has a justification and no pair, and `uncovered impossible` only if it can never change the decision. The expression can produce a suggested pair, and once both halves are evidence, its condition is covered. A half is marked `needed` exactly when it isn't evidence, and is otherwise cited as above. A decision's covered and justified conditions are counted by the same rules as SHOW's.

**Reviews.** An accepted WITHDRAW, JUSTIFY, RETRACT or SIGN adds one entry to the end of its build's log, which says what was done, and changes no other build. WITHDRAW is accepted exactly for a standing run of an unsigned build. That run then counts for nothing, and every other run counts as before. JUSTIFY refuses a condition that was covered when it began to check. RETRACT is accepted exactly for a condition of an unsigned build that has a justification, and removes just that one. The condition then only gets another from a newer JUSTIFY.

**Signing.** SIGN's check passes an unsigned build exactly when it has no gaps, and GAPS finds at least one line for a decision exactly when it has one. A build has no gaps when it's signed, whatever was saved during the check. SIGN signs only if the sum of `rejected=` over the build's standing runs is, at that moment, the number that the signer gave. If it is, and the build hasn't changed since it passed its check, it's signed. No command changes anything that's saved about a signed build.

**Recalls.** An accepted recall withdraws all of its rig's standing runs from `since` on in unsigned builds, and no other run, and lists each once, by build and then by run number. Each gets a new `withdrew` entry in its own build's log, with the same reason, reviewer and time, and nothing else changes. Each such run in a signed build is counted once, under that build, and no other run is counted. A recall is `missing` exactly when no saved run has that rig's name, and is otherwise refused exactly when there are over 10,000 runs to withdraw. A refused recall changes nothing.

**Errors.** The reply to a refused request has no control code, whatever it quotes.

The proofs take an expression to be whatever the parser makes of the saved text, and assume that the store's tables work as documented, and hold only what this server's commands saved. They say nothing of a request that crashes partway (a panic), or that's stopped by a full or failed disk or a lack of memory. They don't follow a run from one request to the next, so every END checks each new piece of evidence against its expression again, and saves nothing if one doesn't fit.

## What's only tested
`stet test --scripts` runs the tests. One of them sends generated runs and reviews to the whole server, and compares what reviewers see with a plain model. Whatever the section above doesn't give is only tested, including the following.

**Requests.** Expressions and requests are read correctly, including SIGN's number and RECALL's `since`, and each command hands the right values to the proved code. Sign-in, roles, limits and timeouts work as described. The control codes are just those that are listed above, a reason with one is refused, and an error keeps the rest of what it quotes.

**Saving.** A good upload is accepted, good reports pass END's second check, and the largest run can be saved. END saves the right rig's name and time, which a recall goes by. What was confirmed survives a crash or a power failure, and a recall is saved whole or not at all. Older data opens, and so does a backup.

**Searching.** The search for pairs ends and is quick. The search for a suggestion doesn't give up too soon, and reuses evidence or an earlier suggestion when it can. JUSTIFY accepts an uncovered condition, and notices a pair that's saved during its check. SIGN gets `conflict` only if its own build changed.

**Replies.** An evaluation is written with the right letters, and SHOW gives the right reviewer's reason. COVERAGE prints each decision's counts unchanged, and adds them up correctly. GAPS has the right line for each gap, and listings are cut into the right pages. `ERR gaps` and `ERR rejected` give the right numbers. RECALL's lines have the right text, and its entries' numbers and signed builds are in order. A signed build's listings depend on nothing but what's saved about it.
