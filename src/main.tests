// These tests run the real main on a simulated network, disk and clock.
import tasks
import server/scenarios { write_bytes }
import ./scenes/helpers/builds {
  drifted_runs, justify_firmware, long_ago, run_pace, upload_pace, with_drifting_rig, with_firmware,
}
import ./scenes/helpers/listings {
  listings_of, log_without_times, runs_without_times, times_in, totals_of, verdicts_of,
}
import ./scenes/helpers/server {
  arguments, cut_power_and_restart, send, send_part, send_to_slow_disk, sign_in, with_server,
}

with scenarios

// ## Races and failures

test "rigs that end at once each get their own number, and their own verdict" {
  with_server(() => {
    upload_pace("v1")
    runs = [("a", "TF T", "passed"), ("b", "F- F", "failed"), ("c", "TT F", "passed")]
    for (name, _, _) in runs { sign_in("rig-{name}") }
    replies = simulate(
      only: [],
      () => tasks.map(
        runs,
        ((name, report, verdict)) => run_pace("rig-{name}", "v1", name, [report], verdict),
      ),
    )
    expect replies.sorted() == ["OK 1", "OK 2", "OK 3"]
    expect send("reviewer", "COVERAGE v1") == "OK 2\nv1 1/2\npace 1/2"
  })
}

test "whatever fails, a run is saved whole or not at all, and a confirmed one is kept" {
  with_server(() => {
    upload_pace("v1")
    reply = simulate(() => run_pace("rig", "v1", "all", ["TF T", "TT F", "F- F"], "passed"))
    cut_power_and_restart()

    saved = (runs_without_times("RUNS v1")[0], send("reviewer", "COVERAGE v1"))
    was_saved = saved == ("OK 1", "OK 2\nv1 2/2\npace 2/2")
    was_dropped = saved == ("OK 0", "OK 2\nv1 0/2\npace 0/2")
    expect was_saved or (was_dropped and reply != "OK 1")
  })
}

test "whatever fails, a confirmed decision is kept" {
  with_server(() => {
    reply = simulate(() => send("ci", "DECISION v1 d a && b"))
    cut_power_and_restart()

    second = send("ci", "DECISION v1 d c")
    expect second == "ERR conflict d is already a && b" or (second == "OK c" and reply != "OK a b")
  })
}

test "whatever arrives with SIGN, a signed build has no gaps, and its log ends there" {
  with_firmware(() => {
    justify_firmware()
    sign_in("reviewer-2")
    expect send("rig", "BEGIN fw late\nEVAL pace F- F") == "OK\nOK"
    requests = [
      ("reviewer", "SIGN fw"),
      ("reviewer-2", "JUSTIFY fw safe b again"),
      ("bo", "WITHDRAW fw 4 why"),
      ("ci", "DECISION fw extra x"),
      ("rig", "END passed"),
    ]
    replies = simulate(only: [], () => tasks.map(requests, ((who, request)) => send(who, request)))

    is_signed = replies[0].starts_with("OK")
    log = log_without_times("LOG fw")
    expect (send("ci", "GAPS fw") == "OK 0") == is_signed
    expect (log.last() == "{log.size - 1} signed by=astrid at=TIME") == is_signed

    // Each confirmed entry has its own number, and nothing that was refused is saved.
    confirmed = replies[..3].filter(reply => reply.starts_with("OK")).sorted()
    expect confirmed == List.filled_by(log.size - 5, i => "OK {5 + i}")
    expect runs_without_times("RUNS fw")[0] == if replies[4] == "OK 5" { "OK 5" } else { "OK 4" }
  })
}

test "whatever arrives with SIGN, a signed build has just the rejected reports that were accepted" {
  with_firmware(() => {
    justify_firmware()
    expect run_pace("rig", "fw", "t", ["TT T"], "passed") == "OK 5"
    _ = send("rig", "BEGIN fw late\nEVAL pace TT T\nEVAL pace TT T")
    (sign, accepted) = each(("SIGN fw", 0), ("SIGN fw rejected=1", 1), ("SIGN fw rejected=3", 3))
    requests = [("reviewer", sign), ("bo", "WITHDRAW fw 5 why"), ("rig", "END passed")]
    replies = simulate(only: [], () => tasks.map(requests, ((who, request)) => send(who, request)))

    is_signed = replies[0].starts_with("OK")
    expect send("ci", "COVERAGE fw").contains(" signed") == is_signed
    standing = runs_without_times("RUNS fw").filter(line => line.contains(" passed "))
    rejected = standing.sum(line => line.cut_last('=').1?.to_int() else panic("RUNS gave no count"))
    if is_signed { expect rejected == accepted }
  })
}

test "of a signature and two retractions that arrive at once, just one is accepted" {
  with_firmware(() => {
    justify_firmware()
    sign_in("bo-2")
    retract = "RETRACT fw safe b why"
    requests = [("reviewer", "SIGN fw"), ("bo", retract), ("bo-2", retract)]
    replies = simulate(only: [], () => tasks.map(requests, ((who, request)) => send(who, request)))

    expect replies.filter(reply => reply.starts_with("OK")) == ["OK 5"]
    expect (send("ci", "GAPS fw") == "OK 0") == (replies[0] == "OK 5")
  })
}

test "whatever fails, an entry is saved with its effect or not at all, and a confirmed one is kept" {
  with_firmware(() => {
    justify_firmware()
    (request, entry, effect) = each(
      ("WITHDRAW fw 4 why", "5 withdrew 4 by=bo at=TIME why", "4 withdrawn"),
      ("JUSTIFY fw safe b why", "5 justified safe b by=bo at=TIME why", "b justified by=bo why"),
      ("RETRACT fw safe b why", "5 retracted safe b by=bo at=TIME why", "b uncovered impossible"),
      ("SIGN fw", "5 signed by=bo at=TIME", "justified=2 signed"),
    )
    earlier = send("ci", "LOG fw").lines().map(line => copy line)
    reply = simulate(() => send("bo", request))
    cut_power_and_restart()

    was_saved = listings_of(["fw"]).any(listing => listing.contains(effect))
    expect was_saved or reply != "OK 5"
    expect log_without_times("LOG fw 4").join("\n")
      == if was_saved { "OK 1\n{entry}" } else { "OK 0" }
    expect send("ci", "LOG fw").contains(earlier[1..].join("\n"))
  })
}

test "a recall sees a change that's still being saved" {
  with_firmware(() => {
    justify_firmware()
    expect send("rig", "BEGIN fw2 late") == "OK"
    recall = "RECALL bench {long_ago} drift"
    (who, request, reply) = each(
      ("rig", "END passed", "OK 3\nfw 3 entry=5\nfw 4 entry=6\nfw2 1 entry=1"),
      ("bo", "WITHDRAW fw 3 why", "OK 1\nfw 4 entry=6"),
      ("bo", "SIGN fw", "OK 1\nfw signed runs=2"),
      ("bo", recall[..], "OK 0"),
    )
    send_to_slow_disk(who, request)
    expect send("reviewer", recall) == reply
  })
}

test "whatever arrives with a recall, each run is withdrawn once, and never from a signed build" {
  with_firmware(() => {
    justify_firmware()
    for reviewer in ["reviewer-2", "bo-2"] { sign_in(reviewer) }
    expect send("rig", "BEGIN fw2 t\nEND passed\nBEGIN fw2 late") == "OK\nOK 1\nOK"
    recall = "RECALL bench {long_ago} drift"
    requests = [
      ("reviewer", "SIGN fw"),
      ("bo", recall[..]),
      ("bo-2", recall[..]),
      ("reviewer-2", "WITHDRAW fw2 1 why"),
      ("rig", "END passed"),
    ]
    replies = simulate(only: [], () => tasks.map(requests, ((who, request)) => send(who, request)))

    is_signed = replies[0] == "OK 5"
    expect (send("ci", "GAPS fw") == "OK 0") == is_signed
    expect replies[1..3].all(reply => reply.starts_with("OK "))
    listed = replies[1] + replies[2]
    for run in [3, 4] {
      expect listed.count("\nfw {run} ") == if is_signed { 0 } else { 1 }
    }

    for reply in replies[1..3] { expect reply.ends_with("\nfw signed runs=2") == is_signed }
    expect listed.count("\nfw2 1 ") == if replies[3] == "OK 1" { 0 } else { 1 }

    late = listed.count("\nfw2 2 ")
    expect verdicts_of("fw2") == ["withdrawn passed", "withdrawn withdrawn"][late]
    expect log_without_times("LOG fw2")[0] == "OK {1 + late}"
  })
}

test "whatever fails, a recall is saved whole or not at all, and a confirmed one is kept" {
  with_drifting_rig(since => {
    listings = listings_of(["fw2", "fw3"])
    reply = simulate(() => send("bo", "RECALL bench-7 {since} drift"))
    cut_power_and_restart()

    was_saved = totals_of(["fw2", "fw3"]) == "fw2 1/4, fw3 0/2"
      and verdicts_of("fw2") == "passed withdrawn passed failed withdrawn withdrawn"
      and times_in("LOG fw2 1\nLOG fw3", "at=").size == 3
    expect was_saved or (listings_of(["fw2", "fw3"]) == listings and not reply.starts_with("OK"))
  })
}

test "when the disk fails, a rig is told whether its run may have been saved, and is cut off" {
  with_server(() => {
    upload_pace("v1")
    is_full = each(true, false)
    scenarios.set_disk_fault(if is_full { :full } else { :error })
    reply = write_bytes("rig", "BEGIN v1 t\nEND passed\nPING\n", 10s)
    effect = if is_full { "nothing was saved" } else { "it may have been saved" }
    expect reply.bytes().utf8_lossy() == "OK\nERR down {effect}\n"
    expect reply.is_closed()
  })
}

test "a repeated upload isn't confirmed before the first is on disk" {
  with_server(() => {
    sign_in("ci-2")
    scenarios.set_disk_fault(:slow(2s))
    expect write_bytes("ci", "DECISION v1 d a\n", 200ms).bytes().is_empty()
    expect send("ci-2", "DECISION v1 d a") == "OK a"
    scenarios.set_disk_fault(:ok)
    cut_power_and_restart()
    expect send("ci", "DECISION v1 d b") == "ERR conflict d is already a"
  })
}

test "each kind of write is confirmed without waiting for the next one" {
  with_drifting_rig(since => {
    justify_firmware()
    upload_pace("v1")
    scenarios.set_disk_fault(:slow(2s))
    (who, lines, first_replies) = each(
      ("ci", "DECISION v1 d a\nDECISION v1 e b", "OK a"),
      ("rig", "BEGIN v1 a\nEND passed\nBEGIN v1 b\nEND passed", "OK\nOK 1"),
      ("reviewer", "JUSTIFY v1 pace due why\nJUSTIFY v1 pace sensed why", "OK 1"),
      ("bo", "RETRACT fw safe b why\nRETRACT fw pace due why", "OK 5"),
      ("bo", "WITHDRAW fw 3 why\nWITHDRAW fw2 1 why", "OK 5"),
      ("bo", "RECALL bench-7 SINCE drift\nWITHDRAW fw2 1 why", drifted_runs),
      ("bo", "SIGN fw\nWITHDRAW fw2 1 why", "OK 5"),
    )
    expect send(who, lines.replace("SINCE", since)) == first_replies
  })
}

// ## Connections

test "a line that isn't a request closes the connection, and the lines after it aren't run" {
  with_server(() => {
    line = each(
      "HELLO",
      "",
      "DECISION v1 d",
      "DECISION v\u{1b} d a",
      "DECISION {"v".repeat(129)} d a",
      "x".repeat(9000),
    )
    sign_in("ci-2")
    reply = write_bytes("ci-2", "{line}\nDECISION v1 d a\n", 1s)
    expect reply.bytes().starts_with("ERR syntax ")
    expect reply.is_closed()
    expect send("ci", "DECISION v1 d b") == "OK b"
  })
}

test "nothing is served before a good token" {
  with_server(() => {
    expect send("stranger", "BUILDS\nBUILDS") == "ERR denied begin with AUTH and a token"
    expect send("guesser", "AUTH astrid\nBUILDS") == "ERR denied wrong token"
  })
}

test "only an uploader adds decisions, and only a rig adds runs" {
  with_server(() => {
    upload_pace("v1")
    (who, lines) = each(
      ("reviewer", "DECISION v1 d a"),
      ("rig", "DECISION v1 d a"),
      ("reviewer", "BEGIN v1 t\nEND passed"),
      ("ci", "BEGIN v1 t\nEND passed"),
    )
    expect send(who, lines).starts_with("ERR denied")

    sign_in("reviewer-2")
    expect send("reviewer-2", "RUNS v1\nCOVERAGE v1") == "OK 0\nOK 2\nv1 0/2\npace 0/2"
  })
}

test "only a reviewer adds to a log" {
  with_firmware(() => {
    request = each("WITHDRAW fw 1 why", "JUSTIFY fw safe b why", "RETRACT fw safe b why", "SIGN fw")
    expect send(each("rig", "ci"), request).starts_with("ERR denied")
    expect send("reviewer", "LOG fw") == "OK 0"
  })
}

test "a rig can be quiet for most of an hour in the middle of a run" {
  with_server(() => {
    upload_pace("v1")
    expect send("rig", "BEGIN v1 soak") == "OK"
    scenarios.wait(55m)
    expect send("rig", "END passed") == "OK 1"
  })
}

test "a rig whose output is buffered can pause in the middle of a line" {
  with_server(() => {
    upload_pace("v1")
    expect send_part("rig", "BEGIN v1 soak\nEVAL pace T") == "OK\n"
    scenarios.wait(1m)
    expect send("rig", "F T\nEND passed") == "OK\nOK 1"
  })
}

test "wherever a rig pauses, its run is kept for an hour and then dropped" {
  with_server(() => {
    upload_pace("v1")
    rest = "EVAL pace TF T\r\nEND passed\r\n"
    cut = each(0, 1, 14, 15, 16, 20, 27)
    (pause, is_kept) = each((59m, true), (61m, false))
    _ = send_part("rig", "BEGIN v1 soak\n{rest[..cut]}")
    scenarios.wait(pause, jumps: 10)
    expect send_part("rig", rest[cut..]).ends_with("OK 1\n") == is_kept
  })
}

test "a stranger can't hold a connection by sending its first line slowly" {
  with_server(() => {
    // A write after the close opens a new connection, so this stops at the first close.
    expect List.filled(7, "A").any(byte => write_bytes("stranger", byte, 10s).is_closed())
  })
}

test "the server doesn't start unless each name has one known role" {
  listed = each("ann 4 0123456789abcdef\n", "ann 1 0123456789abcdef\nann 2 fedcba9876543210\n")
  scenarios.run(main, autostart: false, files: [("tokens", listed)], () => {
    ended = scenarios.run_command(arguments.join(" "))
    expect ended.exit_code == 2
    expect ended.stderr.contains("role")
  })
}
