# Decision Coverage Collector
A TCP server that collects condition outcomes from firmware test benches. For each condition of each decision, it shows a pair of evaluations in which changing that condition changed the outcome (MC/DC), or suggests the combinations that would make such a pair.

## Running it
Build it with `stet build`. Give each client a name, a role and a random token, and start it:

    for client in "astrid 1" "bench-1 2" "ci 3"; do
      echo "$client $(od -An -N16 -tx1 /dev/urandom | tr -d ' ')"
    done > tokens
    tmp/main --listen 127.0.0.1:7400 --tokens tokens --data data

Role 1 is a reviewer, 2 is a rig and 3 is an uploader. The file is read at startup. Traffic isn't encrypted, so keep it on a trusted network or in a tunnel. Evidence is saved in the data folder and held in memory, and is never removed.

## An example
Each client has its own connection, as from `nc 127.0.0.1 7400`. Its lines are marked `>` here.

    > AUTH <ci's token>
    OK ci
    > DECISION fw-2.4.1 pace due && !sensed
    OK due sensed

    > AUTH <bench-1's token>
    OK bench-1
    > BEGIN fw-2.4.1 bradycardia
    OK
    > EVAL pace TF T
    OK
    > EVAL pace F- F
    OK
    > EVAL pace TT T
    ERR contradiction due && !sensed can't give TT T
    > END passed
    OK 1

    > AUTH <astrid's token>
    OK astrid
    > COVERAGE fw-2.4.1
    OK 2
    fw-2.4.1 1/2
    pace 1/2
    > SHOW fw-2.4.1 pace
    OK 3
    due && !sensed
    due covered F- F run=1 test=bradycardia / TF T run=1 test=bradycardia
    sensed uncovered TF T run=1 test=bradycardia / TT F needed

## The protocol
A request is one line of printable ASCII words, and the reply is `OK …` or `ERR reason detail`. A listing is `OK n` and then n lines. A client may send requests ahead, as long as it keeps reading the replies.

| Request | Who | Reply |
|-|-|-|
| `AUTH token` | everyone, as the first line and within a minute | `OK name` |
| `DECISION build decision expression` | an uploader | `OK` and the conditions, in the order that reports give them |
| `BEGIN build test` | a rig | `OK` |
| `EVAL decision values outcome` | a rig, in a run | `OK` |
| `END passed` or `END failed` | a rig, in a run | `OK` and the run's number, once it's on disk |
| `COVERAGE build` | anyone | a listing of covered/all conditions, for the build and then for each decision |
| `SHOW build decision` | anyone | a listing of the expression, and then each condition |
| `RUNS build [after]` | anyone | a listing of up to 1,000 runs after that number: verdict, test, rig, reports accepted and rejected, and time |
| `BUILDS [after]` | anyone | a listing of up to 1,000 builds after that name |
| `PING` | anyone | `OK`. A connection is closed after an hour of silence |

**An expression** has names such as `rv.sensed`, parentheses, and C's operators with C's precedence. `&&` and `||` skip their right side when the left decides. `&`, `|` and `^` evaluate both, and `!` negates.

**A report** has `T`, `F` or `-` (skipped) for each condition, and then `T` or `F` for the outcome.

**A run** is saved only at its END. If the connection drops first, or END isn't answered with `OK`, send the whole run again. If it had been saved after all, it's listed twice, and coverage is the same.

**A condition** is `covered` by the pair that's shown, or `uncovered` with a suggested pair, whose missing evaluations are marked `needed`. It's `uncovered impossible` if it can never change the decision, and `uncovered unsolved` if the search gave up, which takes over 12 repeated names. Suggestions take different names to be independent, so the firmware may not be able to reach one.

**An error** of `syntax`, `denied`, `order` or `down` closes the connection. The others are `expression`, `conflict`, `missing`, `values`, `contradiction` and `quota`.

**Limits.** A line has 8,192 bytes, and the name of a build, a decision or a test 128. An expression has 64 conditions, which appear 256 times in all, each inside at most 1,024 `(` and `!` together. A build has 100,000 decisions. A run has 100,000 different reports, and any number of repeats.

A decision can have any number of evaluations. SHOW and COVERAGE search them each time, which takes about 0.1 s for 65,000 different ones, and 2 to 7 s for a million. If an expression repeats many names and skips them in unrelated ways, the search can still compare most pairs: one that was built for that took 6 s with 65,000 evaluations, and 80 s with 260,000.

**Memory.** A query needs 100 to 200 bytes for each evaluation of its largest decision, and an open run up to 20 MB. If the server hasn't that much to spare, it resets that connection.

## What's proved
**Reports**
- A report's letters are read as they were sent, and its run keeps it only if some inputs make its own build's expression evaluate just those conditions, with those values and that outcome.
- Such a report is never called a contradiction. It's kept if it has a letter for each condition and the run has room.

**Saving**
- An upload is accepted only if its build then has that expression, with the same conditions. That a good one is accepted is only tested.
- A run is never refused for what it holds or what's already saved, though a full or failed disk, or a lack of memory, can stop it. That the store has room in one change for the largest run is only tested.
- Saving a failed run leaves the evidence as it was. Saving a passed run adds its reports to its own build, and nothing else.
- No command changes or removes anything that's saved, and each piece of evidence is saved along with a passing run of its own build.
- Looking up a decision's evidence gives all of that build's, oldest first, and no other's.

**Reviewing**
- SHOW has a line for each condition, and says `covered` exactly when two evaluations in the evidence differ in that condition and the outcome, and agree on every other condition that both evaluated. The pair that it picks is such a pair. The count of a decision's covered conditions follows the same rule.
- Such a pair of checked reports shows a real effect: with all the other conditions held fixed, that condition alone changes the decision.
- SHOW writes both halves of a pair, and cites each that's evidence by the run that it was saved with, and that run's test.
- Once a condition is covered, SHOW picks the same pair for it, whatever commands come later.
- SHOW says `uncovered impossible` only of a condition that can never change the decision. That the search doesn't give up too soon is only tested.
- The expression can produce a suggested pair, and once both halves are evidence, its condition is covered. An evaluation is marked `needed` exactly when it isn't evidence.
- The search for each suggestion is given the evidence and all the earlier suggestions. That it reuses one of them when it can is only tested.

**Where the proofs stop.** They take an expression to be whatever the parser makes of the saved text, and assume that the store's tables work as documented. They say nothing of a call that panics. They don't follow a run from one request to the next, so each new piece of evidence is checked against its expression again at run time, and a run that fails that check isn't saved.

The rest is only tested: reading expressions and requests, that each command calls the functions above with the right values, the letters that an evaluation is written with, COVERAGE's lines and totals, the other replies, sign-in and roles, the limits and timeouts, that the search for pairs ends and is quick, and that what was confirmed survives a crash or a power failure. One test sends generated runs to the whole server, and compares what reviewers see with a plain model.
