// What is saved and confirmed when the disk, the network or the power fails.
import server/scenarios { write_bytes }
import ./helpers/builds {
  drifted_runs, justify_firmware, run_pace, upload_pace, with_drifting_rig, with_firmware,
}
import ./helpers/listings {
  listings_of, log_without_times, runs_without_times, times_in, totals_of, verdicts_of,
}
import ./helpers/server { cut_power_and_restart, send, sign_in, with_server }

with scenarios

test "whatever fails, a run is saved whole or not at all, and a confirmed one is kept" {
  with_server(() => {
    upload_pace("v1")
    reply = simulate(() => run_pace("rig", "v1", "all", ["TF T", "TT F", "F- F"], "passed"))
    cut_power_and_restart()

    saved = (runs_without_times("RUNS v1")[0], send("reviewer", "COVERAGE v1"))
    was_saved = saved == ("OK 1", "OK 2\nv1 2/2\npace 2/2")
    was_dropped = saved == ("OK 0", "OK 2\nv1 0/2\npace 0/2")
    expect was_saved or (was_dropped and reply != "OK 1")
  })
}

test "whatever fails, a confirmed decision is kept" {
  with_server(() => {
    reply = simulate(() => send("ci", "DECISION v1 d a && b"))
    cut_power_and_restart()

    second = send("ci", "DECISION v1 d c")
    expect second == "ERR conflict d is already a && b" or (second == "OK c" and reply != "OK a b")
  })
}

test "whatever fails, an entry is saved with its effect or not at all, and a confirmed one is kept" {
  with_firmware(() => {
    justify_firmware()
    (request, entry, effect) = each(
      ("WITHDRAW fw 4 why", "5 withdrew 4 by=bo at=TIME why", "4 withdrawn"),
      ("JUSTIFY fw safe b why", "5 justified safe b by=bo at=TIME why", "b justified by=bo why"),
      ("RETRACT fw safe b why", "5 retracted safe b by=bo at=TIME why", "b uncovered impossible"),
      ("SIGN fw", "5 signed by=bo at=TIME", "justified=2 signed"),
    )
    earlier = send("ci", "LOG fw").lines().map(line => copy line)
    reply = simulate(() => send("bo", request))
    cut_power_and_restart()

    was_saved = listings_of(["fw"]).any(listing => listing.contains(effect))
    expect was_saved or reply != "OK 5"
    expect log_without_times("LOG fw 4").join("\n")
      == if was_saved { "OK 1\n{entry}" } else { "OK 0" }
    expect send("ci", "LOG fw").contains(earlier[1..].join("\n"))
  })
}

test "whatever fails, a recall is saved whole or not at all, and a confirmed one is kept" {
  with_drifting_rig(since => {
    listings = listings_of(["fw2", "fw3"])
    reply = simulate(() => send("bo", "RECALL bench-7 {since} drift"))
    cut_power_and_restart()

    was_saved = totals_of(["fw2", "fw3"]) == "fw2 1/4, fw3 0/2"
      and verdicts_of("fw2") == "passed withdrawn passed failed withdrawn withdrawn"
      and times_in("LOG fw2 1\nLOG fw3", "at=").size == 3
    expect was_saved or (listings_of(["fw2", "fw3"]) == listings and not reply.starts_with("OK"))
  })
}

test "when the disk fails, a rig is told whether its run may have been saved, and is cut off" {
  with_server(() => {
    upload_pace("v1")
    is_full = each(true, false)
    scenarios.set_disk_fault(if is_full { :full } else { :error })
    reply = write_bytes("rig", "BEGIN v1 t\nEND passed\nPING\n", 10s)
    effect = if is_full { "nothing was saved" } else { "it may have been saved" }
    expect reply.bytes().utf8_lossy() == "OK\nERR down {effect}\n"
    expect reply.is_closed()
  })
}

test "a repeated upload isn't confirmed before the first is on disk" {
  with_server(() => {
    sign_in("ci-2")
    scenarios.set_disk_fault(:slow(2s))
    expect write_bytes("ci", "DECISION v1 d a\n", 200ms).bytes().is_empty()
    expect send("ci-2", "DECISION v1 d a") == "OK a"
    scenarios.set_disk_fault(:ok)
    cut_power_and_restart()
    expect send("ci", "DECISION v1 d b") == "ERR conflict d is already a"
  })
}

test "each kind of write is confirmed without waiting for the next one" {
  with_drifting_rig(since => {
    justify_firmware()
    upload_pace("v1")
    scenarios.set_disk_fault(:slow(2s))
    (who, lines, first_replies) = each(
      ("ci", "DECISION v1 d a\nDECISION v1 e b", "OK a"),
      ("rig", "BEGIN v1 a\nEND passed\nBEGIN v1 b\nEND passed", "OK\nOK 1"),
      ("reviewer", "JUSTIFY v1 pace due why\nJUSTIFY v1 pace sensed why", "OK 1"),
      ("bo", "RETRACT fw safe b why\nRETRACT fw pace due why", "OK 5"),
      ("bo", "WITHDRAW fw 3 why\nWITHDRAW fw2 1 why", "OK 5"),
      ("bo", "RECALL bench-7 SINCE drift\nWITHDRAW fw2 1 why", drifted_runs),
      ("bo", "SIGN fw\nWITHDRAW fw2 1 why", "OK 5"),
    )
    expect send(who, lines.replace("SINCE", since)) == first_replies
  })
}
