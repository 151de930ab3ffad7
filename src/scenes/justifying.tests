// JUSTIFY and RETRACT.
import server/scenarios
import ./helpers/builds { justified_coverage, justify_firmware, run_pace, with_firmware }
import ./helpers/listings { listings_without_log, log_without_times, status_of }
import ./helpers/server { send, send_to_slow_disk, with_server }

with scenarios

// ## Justifying

test "a justified condition shows its latest reason, and is counted apart, in its own build" {
  with_firmware(() => {
    justify_firmware()
    expect send("reviewer", "SHOW fw safe").ends_with("\nb justified by=bo defensive, see CR-17")
    expect send("reviewer", "COVERAGE fw") == justified_coverage
    expect send("reviewer", "COVERAGE fw2") == "OK 3\nfw2 0/4\npace 0/2\nsafe 0/2"
  })
}

test "only an uncovered condition can be justified" {
  with_firmware(() => {
    expect send("reviewer", "JUSTIFY fw pace sensed no need") == "ERR conflict sensed is covered"
    expect send("reviewer", "JUSTIFY fw pace b typo") == "ERR missing pace has no condition b"
    expect send("reviewer", "JUSTIFY fw d b typo") == "ERR missing fw has no decision d"
    expect send("reviewer", "JUSTIFY nope safe b typo") == "ERR missing nope has no decision safe"
    expect send("bo", "JUSTIFY fw safe b {each("", "x".repeat(501))}").starts_with("ERR syntax")
    expect send("reviewer", "LOG fw") == "OK 0"
  })
}

test "a condition can be justified however long its name is" {
  with_server(() => {
    long = "c".repeat(8000)
    _ = send("ci", "DECISION v1 pace {long}")
    expect send("reviewer", "JUSTIFY v1 pace {long} why") == "OK 1"
    expect status_of("v1", long) == "justified by=astrid why"
  })
}

test "a pair wins over a justification, until a withdrawal uncovers the condition" {
  with_firmware(() => {
    justify_firmware()
    expect run_pace("rig", "fw", "idle", ["F- F"], "passed") == "OK 5"
    expect status_of("fw", "due") == "covered TF T run=3 test=rest / F- F run=5 test=idle"
    expect send("reviewer", "COVERAGE fw")
      == "OK 3\nfw 3/4 justified=1\npace 2/2\nsafe 1/2 justified=1"

    expect send("bo", "WITHDRAW fw 5 wrong image") == "OK 5"
    expect status_of("fw", "due") == "justified by=astrid timer always due"
    expect send("reviewer", "COVERAGE fw") == justified_coverage
  })
}

test "a justification is refused if a run that's still being saved covers its condition" {
  with_firmware(() => {
    // The run's reports are repeats in `fw`, and new in `fw2`.
    build = each("fw", "fw2")
    expect send("reviewer", "WITHDRAW fw 1 loose probe") == "OK 1"
    _ = send("rig", "BEGIN {build} idle\nEVAL pace F- F\nEVAL pace TF T")
    send_to_slow_disk("rig", "END passed")
    expect send("reviewer", "JUSTIFY {build} pace due why") == "ERR conflict due is covered"
  })
}

// ## Retracting

test "a retracted justification leaves a gap again, until the condition is justified anew" {
  with_firmware(() => {
    unjustified = listings_without_log("fw")
    expect send("reviewer", "JUSTIFY fw safe b dead code\nJUSTIFY fw safe b sorry") == "OK 1\nOK 2"
    expect send("bo", "RETRACT fw safe b fel beslut") == "OK 3"
    expect listings_without_log("fw") == unjustified
    expect send("reviewer", "SIGN fw") == "ERR gaps 1"
    expect log_without_times("LOG fw") == [
      "OK 3",
      "1 justified safe b by=astrid at=TIME dead code",
      "2 justified safe b by=astrid at=TIME sorry",
      "3 retracted safe b by=bo at=TIME fel beslut",
    ]

    expect send("bo", "JUSTIFY fw safe b defensive") == "OK 4"
    expect send("reviewer", "SHOW fw safe").ends_with("\nb justified by=bo defensive")
  })
}

test "a justification that's retracted while it's covered doesn't come back with a withdrawal" {
  with_firmware(() => {
    justify_firmware()
    expect run_pace("rig", "fw", "idle", ["F- F"], "passed") == "OK 5"
    expect send("reviewer", "RETRACT fw pace due now tested") == "OK 5"
    expect status_of("fw", "due").starts_with("covered ")
    expect send("reviewer", "WITHDRAW fw 5 wrong image") == "OK 6"
    expect status_of("fw", "due") == "uncovered F- F needed / TF T run=3 test=rest"
    expect send("ci", "COVERAGE fw") == "OK 3\nfw 2/4 justified=1\npace 1/2\nsafe 1/2 justified=1"
  })
}

test "only a justification can be retracted, and only once" {
  with_firmware(() => {
    justify_firmware()
    expect send("reviewer", "RETRACT fw pace due why") == "OK 5"
    for (request, reply) in [
      ("RETRACT fw pace due again", "ERR conflict due has no justification"),
      ("RETRACT fw pace sensed never", "ERR conflict sensed has no justification"),
      ("RETRACT fw2 safe b elsewhere", "ERR conflict b has no justification"),
      ("RETRACT fw pace b typo", "ERR missing pace has no condition b"),
      ("RETRACT fw d b typo", "ERR missing fw has no decision d"),
      ("RETRACT nope safe b typo", "ERR missing nope has no decision safe"),
      ("RETRACT fw safe b", "ERR syntax a reason has 1 to 500 characters"),
    ] {
      expect send("bo", request) == reply
    }

    expect send("reviewer", "LOG fw 5\nLOG fw2") == "OK 0\nOK 0"
  })
}
