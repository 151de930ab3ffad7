// The builds, runs and reviews that scenes begin with.
import server/scenarios
import ./listings { times_in, totals_of }
import ./server { run_test, send, sign_in, with_server }

// ## One decision

pub fn upload_pace(build: Str) {
  expect send("ci", "DECISION {build} pace due && !sensed") == "OK due sensed"
}

// Runs a test that only reports the decision `pace`, so a report is written as in "TF T".
pub fn run_pace(rig: Str, build: Str, name: Str, reports: [Str], verdict: Str) -> Text {
  run_test(rig, build, name, reports.map(report => "pace {report}"), verdict)
}

// ## A build under review

// The builds `fw` and `fw2` have the same two decisions, and `fw` has four runs.
pub fn with_firmware(scenario: fn()) {
  with_server(() => {
    sign_in("bo")
    for build in ["fw", "fw2"] {
      upload_pace(build)
      expect send("ci", "DECISION {build} safe a || a && b") == "OK a b"
    }

    expect run_pace("rig", "fw", "brady", ["TF T", "F- F"], "passed") == "OK 1"
    expect run_pace("rig", "fw", "noise", ["TF T"], "failed") == "OK 2"
    expect run_pace("rig", "fw", "rest", ["TF T"], "passed") == "OK 3"
    _ = send("rig", "BEGIN fw sense\nEVAL pace TT F\nEVAL safe T- T\nEVAL safe F- F")
    expect send("rig", "END passed") == "OK 4"
    scenario()
  })
}

// Withdraws `fw`'s first run, and justifies the two conditions that are then uncovered.
pub fn justify_firmware() {
  expect send("reviewer", "WITHDRAW fw 1 loose probe") == "OK 1"
  expect send("reviewer", "JUSTIFY fw safe b dead code") == "OK 2"
  expect send("reviewer", "JUSTIFY fw pace due timer always due") == "OK 3"
  expect send("bo", "JUSTIFY fw safe b defensive, see CR-17") == "OK 4"
}

pub const justified_coverage =
  "OK 3\nfw 2/4 justified=2\npace 1/2 justified=1\nsafe 1/2 justified=1"

// ## A rig to recall

pub const long_ago = "1970-01-01T00:00:00Z"

// The rigs bench-7 and bench-8 have sent runs of `fw2` and `fw3`, and the last is withdrawn. The
// scenario is given the time of the second.
pub fn with_drifting_rig(scenario: fn(Str)) {
  with_firmware(() => {
    upload_pace("fw3")
    for rig in ["seven", "eight"] { sign_in(rig) }
    for (rig, run) in [
      ("seven", "BEGIN fw2 idle\nEVAL pace F- F\nEND passed"),
      ("seven", "BEGIN fw3 brady\nEVAL pace TF T\nEVAL pace F- F\nEND passed"),
      ("seven", "BEGIN fw2 brady\nEVAL pace TF T\nEVAL pace TT F\nEND passed"),
      ("eight", "BEGIN fw2 rest\nEVAL pace TF T\nEND passed"),
      ("seven", "BEGIN fw2 noise\nEVAL safe T- T\nEND failed"),
      ("seven", "BEGIN fw2 guard\nEVAL safe T- T\nEVAL safe F- F\nEND passed"),
      ("seven", "BEGIN fw2 sense\nEVAL pace TT F\nEND passed"),
    ] {
      scenarios.wait(1s)
      expect not send(rig, run).contains("ERR")
    }

    expect send("reviewer", "WITHDRAW fw2 6 wrong image") == "OK 1"
    expect totals_of(["fw2", "fw3"]) == "fw2 3/4, fw3 1/2"
    scenario(times_in("RUNS fw3", "ended=")[0])
  })
}

// The reply to a recall of bench-7 from that time.
pub const drifted_runs = "OK 3\nfw2 2 entry=2\nfw2 5 entry=3\nfw3 1 entry=1"
