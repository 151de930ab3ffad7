// Requests that arrive at the same moment.
import tasks
import server/scenarios
import ./helpers/builds { justify_firmware, long_ago, run_pace, upload_pace, with_firmware }
import ./helpers/listings { log_without_times, runs_without_times, verdicts_of }
import ./helpers/server { send, send_to_slow_disk, sign_in, with_server }

with scenarios

test "rigs that end at once each get their own number, and their own verdict" {
  with_server(() => {
    upload_pace("v1")
    runs = [("a", "TF T", "passed"), ("b", "F- F", "failed"), ("c", "TT F", "passed")]
    for (name, _, _) in runs { sign_in("rig-{name}") }
    replies = simulate(
      only: [],
      () => tasks.map(
        runs,
        ((name, report, verdict)) => run_pace("rig-{name}", "v1", name, [report], verdict),
      ),
    )
    expect replies.sorted() == ["OK 1", "OK 2", "OK 3"]
    expect send("reviewer", "COVERAGE v1") == "OK 2\nv1 1/2\npace 1/2"
  })
}

test "whatever arrives with SIGN, a signed build has no gaps, and its log ends there" {
  with_firmware(() => {
    justify_firmware()
    sign_in("reviewer-2")
    expect send("rig", "BEGIN fw late\nEVAL pace F- F") == "OK\nOK"
    requests = [
      ("reviewer", "SIGN fw"),
      ("reviewer-2", "JUSTIFY fw safe b again"),
      ("bo", "WITHDRAW fw 4 why"),
      ("ci", "DECISION fw extra x"),
      ("rig", "END passed"),
    ]
    replies = simulate(only: [], () => tasks.map(requests, ((who, request)) => send(who, request)))

    is_signed = replies[0].starts_with("OK")
    log = log_without_times("LOG fw")
    expect (send("ci", "GAPS fw") == "OK 0") == is_signed
    expect (log.last() == "{log.size - 1} signed by=astrid at=TIME") == is_signed

    // Each confirmed entry has its own number, and nothing that was refused is saved.
    confirmed = replies[..3].filter(reply => reply.starts_with("OK")).sorted()
    expect confirmed == List.filled_by(log.size - 5, i => "OK {5 + i}")
    expect runs_without_times("RUNS fw")[0] == if replies[4] == "OK 5" { "OK 5" } else { "OK 4" }
  })
}

test "whatever arrives with SIGN, a signed build has just the rejected reports that were accepted" {
  with_firmware(() => {
    justify_firmware()
    expect run_pace("rig", "fw", "t", ["TT T"], "passed") == "OK 5"
    _ = send("rig", "BEGIN fw late\nEVAL pace TT T\nEVAL pace TT T")
    (sign, known) = each(("SIGN fw", 0), ("SIGN fw rejected=1", 1), ("SIGN fw rejected=3", 3))
    requests = [("reviewer", sign), ("bo", "WITHDRAW fw 5 why"), ("rig", "END passed")]
    replies = simulate(only: [], () => tasks.map(requests, ((who, request)) => send(who, request)))

    is_signed = replies[0].starts_with("OK")
    expect send("ci", "COVERAGE fw").contains(" signed") == is_signed
    standing = runs_without_times("RUNS fw").filter(line => line.contains(" passed "))
    rejected = standing.sum(line => line.cut_last('=').1?.to_int() else panic("RUNS gave no count"))
    if is_signed { expect rejected == known }
  })
}

test "of a signature and two retractions that arrive at once, just one is accepted" {
  with_firmware(() => {
    justify_firmware()
    sign_in("bo-2")
    retract = "RETRACT fw safe b why"
    requests = [("reviewer", "SIGN fw"), ("bo", retract), ("bo-2", retract)]
    replies = simulate(only: [], () => tasks.map(requests, ((who, request)) => send(who, request)))

    expect replies.filter(reply => reply.starts_with("OK")) == ["OK 5"]
    expect (send("ci", "GAPS fw") == "OK 0") == (replies[0] == "OK 5")
  })
}

test "a recall sees a change that's still being saved" {
  with_firmware(() => {
    justify_firmware()
    expect send("rig", "BEGIN fw2 late") == "OK"
    recall = "RECALL bench {long_ago} drift"
    (who, request, reply) = each(
      ("rig", "END passed", "OK 3\nfw 3 entry=5\nfw 4 entry=6\nfw2 1 entry=1"),
      ("bo", "WITHDRAW fw 3 why", "OK 1\nfw 4 entry=6"),
      ("bo", "SIGN fw", "OK 1\nfw signed runs=2"),
      ("bo", recall[..], "OK 0"),
    )
    send_to_slow_disk(who, request)
    expect send("reviewer", recall) == reply
  })
}

test "whatever arrives with a recall, each run is withdrawn once, and never from a signed build" {
  with_firmware(() => {
    justify_firmware()
    for reviewer in ["reviewer-2", "bo-2"] { sign_in(reviewer) }
    expect send("rig", "BEGIN fw2 t\nEND passed\nBEGIN fw2 late") == "OK\nOK 1\nOK"
    recall = "RECALL bench {long_ago} drift"
    requests = [
      ("reviewer", "SIGN fw"),
      ("bo", recall[..]),
      ("bo-2", recall[..]),
      ("reviewer-2", "WITHDRAW fw2 1 why"),
      ("rig", "END passed"),
    ]
    replies = simulate(only: [], () => tasks.map(requests, ((who, request)) => send(who, request)))

    is_signed = replies[0] == "OK 5"
    expect (send("ci", "GAPS fw") == "OK 0") == is_signed
    expect replies[1..3].all(reply => reply.starts_with("OK "))
    listed = replies[1] + replies[2]
    for run in [3, 4] {
      expect listed.count("\nfw {run} ") == if is_signed { 0 } else { 1 }
    }

    for reply in replies[1..3] { expect reply.ends_with("\nfw signed runs=2") == is_signed }
    expect listed.count("\nfw2 1 ") == if replies[3] == "OK 1" { 0 } else { 1 }

    late = listed.count("\nfw2 2 ")
    expect verdicts_of("fw2") == ["withdrawn passed", "withdrawn withdrawn"][late]
    expect log_without_times("LOG fw2")[0] == "OK {1 + late}"
  })
}
