// What COVERAGE, SHOW, GAPS, BUILDS and RUNS list.
import time
import server/scenarios { close }
import ./helpers/builds { run_pace, upload_pace, with_firmware }
import ./helpers/listings { runs_without_times, status_of }
import ./helpers/server { cut_power_and_restart, send, sign_in, with_server }

with scenarios

// ## Pairs and suggestions

test "two passing tests of one build make a pair, which later runs don't change" {
  with_server(() => {
    upload_pace("v1")
    _ = send("ci", "DECISION v1 alarm low")
    expect run_pace("rig", "v1", "brady", ["TF T"], "passed") == "OK 1"
    expect run_pace("rig", "v1", "sinus", ["TT F"], "passed") == "OK 2"
    expect run_pace("rig", "v1", "again", ["TT F", "TF T"], "passed") == "OK 3"
    expect send("reviewer", "COVERAGE v1") == "OK 3\nv1 1/3\nalarm 0/1\npace 1/2"
    expect send("reviewer", "SHOW v1 pace") == """
      OK 3
      due && !sensed
      due uncovered F- F needed / TF T run=1 test=brady
      sensed covered TF T run=1 test=brady / TT F run=2 test=sinus
      """
  })
}

test "a build's total adds up all of its decisions" {
  with_server(() => {
    _ = send("ci", "DECISION v1 d a\nDECISION v1 e a || b\nDECISION v1 f a & b & c")
    reports = ["d T T", "d F F", "e T- T", "e FT T", "e FF F", "f TTT T"]
    _ = send("rig", "BEGIN v1 t\nEVAL {reports.join("\nEVAL ")}\nEND passed")
    expect send("reviewer", "COVERAGE v1") == "OK 4\nv1 3/6\nd 1/1\ne 2/2\nf 0/3"
  })
}

test "a pair stays the same when a later run, or a restart, offers another" {
  with_server(() => {
    _ = send("ci", "DECISION v1 pace a && (b || c)")
    (first, second) = each(("TT- T", "TFT T"), ("TFT T", "TT- T"))
    for _ in 0..3 { _ = run_pace("rig", "v1", "idle", [], "passed") }
    for report in [first, "F-- F"] { _ = run_pace("rig", "v1", "t", [report], "passed") }
    pair = "covered {first} run=4 test=t / F-- F run=5 test=t"
    expect status_of("v1", "a") == pair

    expect run_pace("rig", "v1", "later", [second, "F-- F", first], "passed") == "OK 6"
    expect status_of("v1", "a") == pair
    cut_power_and_restart()
    expect status_of("v1", "a") == pair
  })
}

test "a pair isn't completed by another build, a failed or unfinished test, or a rejected report" {
  with_server(() => {
    for build in ["v1", "v10"] { upload_pace(build) }
    expect run_pace("rig", "v1", "brady", ["TF T"], "passed") == "OK 1"
    expect run_pace("rig", "v10", "other", ["TT F"], "passed") == "OK 1"
    expect run_pace("rig", "v1", "flaky", ["TT F", "TF T"], "failed") == "OK 2"
    expect run_pace("rig", "v1", "flaky", [], "passed") == "OK 3"
    expect run_pace("rig", "v1", "wrong", ["FF F"], "passed") == "OK 4"
    for rig in ["rig-slow", "rig-lost"] {
      sign_in(rig)
      expect send(rig, "BEGIN v1 t\nEVAL pace TT F") == "OK\nOK"
    }

    close("rig-lost")
    expect send("reviewer", "COVERAGE v1") == "OK 2\nv1 0/2\npace 0/2"
    expect send("reviewer", "COVERAGE v10") == "OK 2\nv10 0/2\npace 0/2"

    expect send("rig-slow", "END passed") == "OK 5"
    expect send("reviewer", "COVERAGE v1") == "OK 2\nv1 1/2\npace 1/2"
  })
}

test "suggestions share their combinations, and running them covers the decision" {
  with_server(() => {
    _ = send("ci", "DECISION v1 pace a && (b || c) || a && b && dead")
    expect run_pace("rig", "v1", "broken", ["TT-- T"], "failed") == "OK 1"
    expect send("reviewer", "SHOW v1 pace") == """
      OK 5
      a && (b || c) || a && b && dead
      a uncovered F--- F needed / TFT- T needed
      b uncovered TFF- F needed / TT-- T needed
      c uncovered TFF- F needed / TFT- T needed
      dead uncovered impossible
      """
    expect run_pace("rig", "v1", "new", ["F--- F", "TFT- T", "TFF- F", "TT-- T"], "passed")
      == "OK 2"
    expect send("reviewer", "COVERAGE v1") == "OK 2\nv1 3/4\npace 3/4"
  })
}

test "a condition whose search gave up isn't called impossible" {
  with_server(() => {
    // `a` matters only if `key` is true, and the search tries every other case before that one.
    parity = List.filled_by(13, i => "c{i}").join("^")
    _ = send("ci", "DECISION v1 pace a && (key && key || ({parity}) && !({parity}))")
    expect status_of("v1", "a") == "uncovered unsolved"
    expect send("reviewer", "GAPS v1").lines()[1] == "pace a uncovered unsolved"

    skipped = "-".repeat(13)
    expect run_pace("rig", "v1", "t", ["F-{skipped} F", "TT{skipped} T"], "passed") == "OK 1"
    expect status_of("v1", "a").starts_with("covered ")
  })
}

// ## Builds and runs

test "builds and runs are listed in order, from where the last page ended" {
  with_server(() => {
    expect send("reviewer", "BUILDS") == "OK 0"
    for build in ["v2", "v1", "v10"] { upload_pace(build) }
    _ = send("ci", "DECISION v1 alarm low")
    expect send("reviewer", "BUILDS") == "OK 3\nv1\nv10\nv2"
    expect send("reviewer", "BUILDS v1") == "OK 2\nv10\nv2"

    _ = run_pace("rig", "v1", "brady", ["TF T", "TF T", "TF F"], "passed")
    _ = run_pace("rig", "v1", "noise", [], "failed")
    _ = run_pace("rig", "v2", "other", [], "passed")
    expect runs_without_times("RUNS v1") == [
      "OK 2",
      "1 passed test=brady rig=bench accepted=2 rejected=1",
      "2 failed test=noise rig=bench accepted=0 rejected=0",
    ]
    expect runs_without_times("RUNS v1 1")
      == ["OK 1", "2 failed test=noise rig=bench accepted=0 rejected=0"]
    expect send("reviewer", each("RUNS v3", "COVERAGE v3", "SHOW v1 d")).starts_with("ERR missing")
  })
}

test "a run is listed with the time of its END" {
  with_server(() => {
    upload_pace("v1")
    expect send("rig", "BEGIN v1 t") == "OK"
    scenarios.wait(1m)
    sent = Clock.now()
    expect send("rig", "END passed") == "OK 1"
    confirmed = Clock.now()
    listed = send("reviewer", "RUNS v1").cut_text(" ended=").1 else panic("RUNS gave no time")
    expect time.parse(listed) is some(ended) and sent.ms() <= ended.ms() <= confirmed.ms()
  })
}

// ## Gaps

test "gaps are the conditions that are neither covered nor justified" {
  with_firmware(() => {
    expect send("reviewer", "WITHDRAW fw 1 loose probe") == "OK 1"
    expect send("rig", each("GAPS fw", "GAPS fw pac")) == """
      OK 2
      pace due uncovered F- F needed / TF T run=3 test=rest
      safe b uncovered impossible
      """
    expect send("ci", "GAPS fw pace") == "OK 1\nsafe b uncovered impossible"
    expect send("ci", "GAPS fw safe\nGAPS nope") == "OK 0\nERR missing there's no build nope"

    _ = send("reviewer", "JUSTIFY fw safe b dead code\nJUSTIFY fw pace due timer always due")
    expect send("reviewer", "GAPS fw") == "OK 0"
  })
}
