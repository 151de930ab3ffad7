// SIGN, and what a signed build refuses.
import server/scenarios
import ./helpers/builds {
  justified_coverage, justify_firmware, run_pace, upload_pace, with_firmware,
}
import ./helpers/listings { listings_of, log_without_times, status_of }
import ./helpers/server { restart, send, send_to_slow_disk, sign_in, with_server }

with scenarios

test "a build with gaps isn't signed" {
  with_firmware(() => {
    expect send("reviewer", "WITHDRAW fw 1 loose probe") == "OK 1"
    expect send("reviewer", "SIGN fw\nSIGN fw2") == "ERR gaps 2\nERR gaps 4"
    expect send("reviewer", "SIGN nope") == "ERR missing there's no build nope"

    // A condition that's both justified and covered doesn't make up for another.
    expect send("reviewer", "JUSTIFY fw pace due why") == "OK 2"
    expect run_pace("rig", "fw", "idle", ["F- F"], "passed") == "OK 5"
    expect send("reviewer", "SIGN fw\nSIGN fw2") == "ERR gaps 1\nERR gaps 4"
  })
}

test "a build isn't signed while a standing run has rejected reports" {
  with_server(() => {
    _ = send("ci", "DECISION v1 pace a && b")
    expect send("ci", "DECISION v1 rate rate > limit").starts_with("ERR expression")
    covering = "BEGIN v1 t\nEVAL pace TT T\nEVAL pace TF F\nEVAL pace F- F"
    rejected = each("pace TF T", "rate T T", "pace T T")
    _ = send("rig", "{covering}\nEVAL {rejected}\nEND passed")
    expect send("reviewer", "SIGN v1\nLOG v1") == "ERR rejected 1\nOK 0"

    // Those of a failed run, a withdrawn run or another build don't count.
    upload_pace("v10")
    expect run_pace("rig", "v10", "t", ["TT T"], "passed") == "OK 1"
    expect run_pace("rig", "v1", "t", ["TF T"], "failed") == "OK 2"
    _ = send("rig", "{covering}\nEND passed")
    expect send("reviewer", "WITHDRAW v1 1 wrong image\nSIGN v1") == "OK 1\nOK 2"
  })
}

test "a signer accepts rejected reports by giving their exact sum, once there are no gaps" {
  with_server(() => {
    upload_pace("v1")
    expect run_pace("rig", "v1", "t", ["TF T", "F- F", "TT T", "TT T"], "passed") == "OK 1"
    expect send("reviewer", "SIGN v1\nSIGN v1 rejected=2") == "ERR gaps 1\nERR gaps 1"
    expect send("reviewer", "SIGN v9 rejected=2") == "ERR missing there's no build v9"

    expect run_pace("rig", "v1", "t", ["TT F", "F- T"], "passed") == "OK 2"
    for wrong in ["0", "2", "4", "18446744073709551619"] {
      expect send("reviewer", "SIGN v1 rejected={wrong}") == "ERR rejected 3"
    }

    expect send("reviewer", "SIGN v1 rejected={each("3", "003")}") == "OK 1"
    expect log_without_times("LOG v1") == ["OK 1", "1 signed by=astrid at=TIME"]
    expect send("reviewer", "SIGN v1 rejected=4") == "ERR signed v1 has been signed"
  })
}

test "a signed build refuses every change, even the END of a run that was open" {
  with_firmware(() => {
    justify_firmware()
    expect send("rig", "BEGIN fw late\nEVAL pace F- F") == "OK\nOK"
    expect send("reviewer", "SIGN fw") == "OK 5"
    listings = listings_of(["fw"])
    expect listings[0] == justified_coverage.replace("justified=2", "justified=2 signed")

    for (who, request) in [
      ("rig", each("END passed", "END failed")),
      ("rig", "BEGIN fw late"),
      ("ci", "DECISION fw extra x"),
      ("ci", "DECISION fw pace due && !sensed"),
      ("ci", "DECISION fw pace other"),
      ("reviewer", "WITHDRAW fw 3 late"),
      ("reviewer", "WITHDRAW fw 9 late"),
      ("reviewer", "WITHDRAW fw 2 late"),
      ("reviewer", "JUSTIFY fw safe b late"),
      ("reviewer", "JUSTIFY fw safe a late"),
      ("reviewer", "JUSTIFY fw typo b late"),
      ("reviewer", "RETRACT fw safe b late"),
      ("reviewer", "RETRACT fw safe a late"),
      ("reviewer", "RETRACT fw typo b late"),
      ("reviewer", "SIGN fw"),
    ] {
      expect send(who, request) == "ERR signed fw has been signed"
    }

    expect run_pace("rig", "fw2", "late", [], "passed") == "OK 1"
    expect status_of("fw2", "due") == "uncovered F- F needed / TF T needed"
    expect listings_of(["fw"]) == listings
  })
}

test "a whole review survives a kill" {
  with_firmware(() => {
    justify_firmware()
    expect run_pace("rig", "fw", "idle", ["F- F"], "passed") == "OK 5"
    expect send("bo", "WITHDRAW fw 5 wrong image") == "OK 5"
    expect send("reviewer", "SIGN fw") == "OK 6"
    listings = listings_of(["fw"])

    scenarios.kill()
    restart()
    expect listings_of(["fw"]) == listings
    sign_in("rig-2")
    expect send("rig-2", "BEGIN fw late\nLOG fw2") == "ERR signed fw has been signed\nOK 0"
    entries: List<Text> = [
      "1 withdrew 1 by=astrid at=TIME loose probe",
      "2 justified safe b by=astrid at=TIME dead code",
      "3 justified pace due by=astrid at=TIME timer always due",
      "4 justified safe b by=bo at=TIME defensive, see CR-17",
      "5 withdrew 5 by=bo at=TIME wrong image",
      "6 signed by=astrid at=TIME",
    ]
    expect log_without_times("LOG fw") == ["OK 6"] + entries
    expect log_without_times("LOG fw 4") == ["OK 2"] + entries[4..]
  })
}

test "a build isn't signed over a change that's still being saved, unless it's to another build" {
  with_firmware(() => {
    justify_firmware()
    conflict = "ERR conflict fw changed while it was being checked"
    (who, request, reply) = each(
      ("bo", "WITHDRAW fw 3 why", conflict),
      ("bo", "RETRACT fw safe b why", conflict),
      ("bo", "RECALL bench 1970-01-01T00:00:00Z why", conflict),
      ("ci", "DECISION fw extra x", conflict),
      ("bo", "SIGN fw", "ERR signed fw has been signed"),
      ("ci", "DECISION fw2 extra x", "OK 5"),
      ("bo", "JUSTIFY fw2 safe b why", "OK 5"),
    )
    send_to_slow_disk(who, request)
    expect send("reviewer", "SIGN fw") == reply
  })
}

test "a signature that's still being saved already refuses changes" {
  with_firmware(() => {
    justify_firmware()
    expect send("rig", "BEGIN fw late") == "OK"
    (who, request) = each(
      ("bo", "WITHDRAW fw 3 why"),
      ("bo", "JUSTIFY fw safe b why"),
      ("bo", "RETRACT fw safe b why"),
      ("ci", "DECISION fw extra x"),
      ("rig", "END passed"),
    )
    send_to_slow_disk("reviewer", "SIGN fw")
    expect send(who, request) == "ERR signed fw has been signed"
  })
}
