// WITHDRAW, and the reasons and entries that go in a build's log.
import time
import server/scenarios
import ./helpers/builds { long_ago, run_pace, with_firmware }
import ./helpers/listings { log_without_times, status_of }
import ./helpers/server { cut_power_and_restart, send }

with scenarios

test "a withdrawn run's evaluations stay only if a standing run reported them" {
  with_firmware(() => {
    expect send("reviewer", "COVERAGE fw") == "OK 3\nfw 3/4\npace 2/2\nsafe 1/2"
    runs = send("reviewer", "RUNS fw")
    expect send("reviewer", "WITHDRAW fw 1 loose probe") == "OK 1"
    expect send("reviewer", "RUNS fw") == runs.replace("1 passed", "1 withdrawn")
    expect send("reviewer", "COVERAGE fw") == "OK 3\nfw 2/4\npace 1/2\nsafe 1/2"
    expect send("reviewer", "SHOW fw pace") == """
      OK 3
      due && !sensed
      due uncovered F- F needed / TF T run=3 test=rest
      sensed covered TF T run=3 test=rest / TT F run=4 test=sense
      """
  })
}

test "an evaluation that's reported again after a withdrawal is as old as its new run" {
  with_firmware(() => {
    expect send("reviewer", "WITHDRAW fw 3 loose probe\nWITHDRAW fw 1 loose probe") == "OK 1\nOK 2"
    expect status_of("fw", "sensed") == "uncovered TF T needed / TT F run=4 test=sense"
    expect run_pace("rig", "fw", "again", ["TF T"], "passed") == "OK 5"
    expect status_of("fw", "sensed") == "covered TT F run=4 test=sense / TF T run=5 test=again"
  })
}

test "only a standing run can be withdrawn" {
  with_firmware(() => {
    expect send("reviewer", "WITHDRAW fw 1 loose probe") == "OK 1"
    expect send("reviewer", "WITHDRAW fw 1 again") == "ERR conflict run 1 is already withdrawn"
    expect send("reviewer", "WITHDRAW fw 2 noisy") == "ERR conflict run 2 failed"
    expect send("reviewer", "WITHDRAW fw 9 typo") == "ERR missing fw has no run 9"
    expect send("reviewer", "WITHDRAW fw2 1 typo") == "ERR missing fw2 has no run 1"
    expect send("reviewer", "WITHDRAW nope 1 typo") == "ERR missing nope has no run 1"
    expect log_without_times("LOG fw") == ["OK 1", "1 withdrew 1 by=astrid at=TIME loose probe"]
  })
}

test "a reason is trimmed, and has 1 to 500 characters" {
  with_firmware(() => {
    longest = "a  \t" + "b".repeat(496)
    expect send("bo", "WITHDRAW fw 3{each("", "  ", " {longest}c")}\nPING")
      == "ERR syntax a reason has 1 to 500 characters"
    expect send("reviewer", "WITHDRAW fw 3 \t {longest}  ") == "OK 1"
    expect log_without_times("LOG fw") == ["OK 1", "1 withdrew 3 by=astrid at=TIME {longest}"]
  })
}

test "a reason can be written in Swedish" {
  with_firmware(() => {
    longest = "å".repeat(500)
    expect send("reviewer", "WITHDRAW fw 1 lös kontakt") == "OK 1"
    expect send("reviewer", "JUSTIFY fw pace due {longest}") == "OK 2"
    expect send("reviewer", "RECALL bench {long_ago} felkalibrerad bänk").starts_with("OK 2\n")
    cut_power_and_restart()

    expect status_of("fw", "due") == "justified by=astrid {longest}"
    expect log_without_times("LOG fw") == [
      "OK 4",
      "1 withdrew 1 by=astrid at=TIME lös kontakt",
      "2 justified pace due by=astrid at=TIME {longest}",
      "3 withdrew 3 by=astrid at=TIME felkalibrerad bänk",
      "4 withdrew 4 by=astrid at=TIME felkalibrerad bänk",
    ]
  })
}

test "each build has its own log, which anyone can read from where the last page ended" {
  with_firmware(() => {
    expect run_pace("rig", "fw2", "t", ["TF T", "TT F"], "passed") == "OK 1"
    expect send("reviewer", "WITHDRAW fw 1 loose probe") == "OK 1"
    expect send("bo", "WITHDRAW fw 4 wrong image") == "OK 2"
    expect send("rig", "LOG fw2") == "OK 0"
    expect status_of("fw2", "sensed").starts_with("covered ")

    expect send("bo", "WITHDRAW fw2 1 too") == "OK 1"
    expect log_without_times("LOG fw 1") == ["OK 1", "2 withdrew 4 by=bo at=TIME wrong image"]
    expect send("ci", "LOG fw 2\nLOG nope") == "OK 0\nERR missing there's no build nope"
  })
}

test "an entry is listed with the time that it was made" {
  with_firmware(() => {
    scenarios.wait(1m)
    sent = Clock.now()
    expect send("reviewer", "WITHDRAW fw 1 why") == "OK 1"
    confirmed = Clock.now()
    listed = send("reviewer", "LOG fw").cut_text(" at=").1 else panic("LOG gave no time")
    expect time.parse(listed.trim_suffix(" why")) is some(at)
      and sent.ms() <= at.ms() <= confirmed.ms()
  })
}
