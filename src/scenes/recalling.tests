// RECALL, across signed and unsigned builds.
import time
import server/scenarios
import ./helpers/builds {
  drifted_runs, justify_firmware, long_ago, run_pace, upload_pace, with_drifting_rig, with_firmware,
}
import ./helpers/listings {
  listings_of, log_without_times, status_of, times_in, totals_of, verdicts_of,
}
import ./helpers/server { restart, send, sign_in, tokens, with_server }

with scenarios

test "a recall withdraws a rig's standing runs from a time on, in each build" {
  with_drifting_rig(since => {
    sent = Clock.now()
    expect send("bo", "RECALL bench-7 {since} failed calibration") == drifted_runs
    confirmed = Clock.now()
    expect totals_of(["fw2", "fw3"]) == "fw2 1/4, fw3 0/2"
    expect verdicts_of("fw2") == "passed withdrawn passed failed withdrawn withdrawn"
    expect status_of("fw2", "due") == "covered F- F run=1 test=idle / TF T run=3 test=rest"
    expect log_without_times("LOG fw2 1") == [
      "OK 2",
      "2 withdrew 2 by=bo at=TIME failed calibration",
      "3 withdrew 5 by=bo at=TIME failed calibration",
    ]

    times = times_in("LOG fw2 1\nLOG fw3", "at=")
    expect times == List.filled(3, times[0])
    expect time.parse(times[0]) is some(at) and sent.ms() <= at.ms() <= confirmed.ms()
  })
}

test "a recall that's refused, or finds nothing, saves nothing" {
  with_drifting_rig(since => {
    listings = listings_of(["fw2", "fw3"])
    (who, request, reply) = each(
      ("bo", "RECALL bench-77 SINCE typo", "ERR missing"),
      ("bo", "RECALL bench- SINCE typo", "ERR missing"),
      ("bo", "RECALL bench-7 SINCE", "ERR syntax"),
      ("bo", "RECALL bench-7 yesterday drift", "ERR syntax"),
      ("bo", "RECALL bench-7 2027-01-07 drift", "ERR syntax"),
      ("bo", "RECALL bench-7 2027-02-30T08:00:00Z drift", "ERR syntax"),
      ("seven", "RECALL bench-7 SINCE drift", "ERR denied"),
      ("ci", "RECALL bench-7 SINCE drift", "ERR denied"),
      ("bo", "RECALL bench-7 2100-01-01T00:00:00Z drift", "OK 0"),
    )
    sign_in("{who}-2")
    expect send("{who}-2", request.replace("SINCE", since)).starts_with(reply)
    expect listings_of(["fw2", "fw3"]) == listings
  })
}

test "a recalled rig goes on, and can be recalled again after a restart without its token" {
  with_drifting_rig(since => {
    recall = "RECALL bench-7 {since} failed calibration"
    expect send("bo", recall) == drifted_runs
    expect send("seven", "BEGIN fw2 sense\nEVAL pace TT F") == "OK\nOK"
    expect send("bo", recall) == "OK 0"
    expect send("seven", "END passed") == "OK 7"
    expect totals_of(["fw2", "fw3"]) == "fw2 2/4, fw3 0/2"
    listings = listings_of(["fw2", "fw3"])

    scenarios.kill()
    scenarios.write_file("tokens", tokens.replace("bench-7 2 seven-0123456789abcdef\n", ""))
    restart()
    expect listings_of(["fw2", "fw3"]) == listings
    expect send("reviewer", "RECALL bench-7 {long_ago} scrapped")
      == "OK 2\nfw2 1 entry=4\nfw2 7 entry=5"
    expect totals_of(["fw2", "fw3"]) == "fw2 0/4, fw3 0/2"
  })
}

test "a recall goes by each run's own time, to the millisecond, even if the clock was set back" {
  with_server(() => {
    upload_pace("v1")
    for step in [0s, -10m, 20m] {
      scenarios.move_clock(step)
      _ = run_pace("rig", "v1", "t", [], "passed")
    }

    first = time.parse(times_in("RUNS v1", "ended=")[0]) else panic("RUNS gave no time")
    expect send("reviewer", "RECALL bench {first + 1ms} why") == "OK 1\nv1 3 entry=1"
    expect send("reviewer", "RECALL bench {first} why") == "OK 1\nv1 1 entry=2"
  })
}

test "a recall lists builds in BUILDS's order, and runs by their numbers" {
  with_server(() => {
    for (build, runs) in [("v2", 1), ("v10", 1), ("v1", 11)] {
      upload_pace(build)
      for _ in 0..runs { _ = run_pace("rig", build, "t", [], "passed") }
    }

    in_v1 = List.filled_by(11, i => "v1 {i + 1} entry={i + 1}").join("\n")
    expect send("reviewer", "RECALL bench {long_ago} why")
      == "OK 13\n{in_v1}\nv10 1 entry=1\nv2 1 entry=1"
  })
}

test "a rig is missing until it has a saved run, even a failed one" {
  with_server(() => {
    upload_pace("v1")
    expect send("rig", "BEGIN v1 t") == "OK"
    expect send("reviewer", "RECALL bench {long_ago} why") == "ERR missing no run came from bench"
    expect send("rig", "END failed") == "OK 1"
    expect send("reviewer", "RECALL bench {long_ago} why") == "OK 0"
  })
}

test "an unknown rig's name isn't sent back with a control code in it" {
  with_server(() => {
    expect send("reviewer", "RECALL x\u{9b}2J {long_ago} drift\nPING")
      == "ERR missing no run came from x\u{fffd}2J\nOK"
  })
}

test "a rig can be recalled by any name that the tokens file can give it" {
  name = each("bänk-7", "r".repeat(255))
  with_server(tokens_file: "{tokens}\n{name} 2 odd-0123456789abcdef", () => {
    sign_in("odd")
    upload_pace("v1")
    expect run_pace("odd", "v1", "t", [], "passed") == "OK 1"
    expect send("reviewer", "RUNS v1").contains(" rig={name} ")
    expect send("reviewer", "RECALL {name} {long_ago} why") == "OK 1\nv1 1 entry=1"
  })
}

test "a recall names a signed build but leaves it alone, and withdraws the rig's other runs" {
  with_firmware(() => {
    justify_firmware()
    expect send("reviewer", "SIGN fw") == "OK 5"
    listings = listings_of(["fw"])
    expect send("bo", "RECALL bench {long_ago} drift") == "OK 1\nfw signed runs=2"
    expect run_pace("rig", "fw2", "t", ["TF T"], "passed") == "OK 1"
    expect send("bo", "RECALL bench {long_ago} drift") == "OK 2\nfw2 1 entry=1\nfw signed runs=2"
    expect listings_of(["fw"]) == listings
  })
}

test "a recall counts just that rig's runs from that time on in each signed build, in BUILDS's order" {
  with_server(() => {
    sign_in("seven")
    for (build, rigs) in [
      ("v2", ["rig"]),
      ("v3", ["seven"]),
      ("v10", ["rig"]),
      ("v1", ["rig", "seven", "rig"]),
    ] {
      upload_pace(build)
      for rig in rigs {
        scenarios.wait(1s)
        _ = run_pace(rig, build, "t", ["TF T", "TT F", "F- F"], "passed")
      }

      expect send("reviewer", "SIGN {build}") == "OK 1"
    }

    expect send("reviewer", "RECALL bench {long_ago} why")
      == "OK 3\nv1 signed runs=2\nv10 signed runs=1\nv2 signed runs=1"
    last = time.parse(times_in("RUNS v1", "ended=")[2]) else panic("RUNS gave no time")
    expect send("reviewer", "RECALL bench {last} why") == "OK 1\nv1 signed runs=1"
    expect send("reviewer", "RECALL bench {last + 1ms} why") == "OK 0"
  })
}
