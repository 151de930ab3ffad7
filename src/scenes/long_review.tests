// A review of several builds on one server, in which each step goes on from the last.
import server/scenarios { close, write_bytes }
import ./helpers/builds { drifted_runs, justify_firmware, long_ago, run_pace, with_drifting_rig }
import ./helpers/listings {
  listings_of, listings_without_log, log_without_times, runs_without_times, status_of, times_in,
  totals_of,
}
import ./helpers/server { arguments, restart, run_test, send, sign_in, tokens }

with scenarios

// `fw` is signed, and bench-7 has been recalled. That leaves `fw2` with five entries and bench-8's
// run 3, and `fw3` with one entry and no standing run.
fn with_recalled_rig(scenario: fn()) {
  with_drifting_rig(since => {
    justify_firmware()
    expect send("reviewer", "SIGN fw\nRECALL bench-7 {since} drift") == "OK 5\n{drifted_runs}"
    expect run_pace("seven", "fw2", "sense", ["TT F"], "passed") == "OK 7"
    expect send("reviewer", "RECALL bench-7 {long_ago} scrapped").ends_with("fw2 7 entry=5")
    scenario()
  })
}

// Sends each request on a new connection, which a refusal may close.
fn expect_refusals(who: Str, requests: [Str], kind: Str) {
  for request in requests {
    sign_in("{who}-once")
    expect send("{who}-once", request).starts_with("ERR {kind} ")
    close("{who}-once")
  }
}

test "a build is justified, retracted, signed over a rejected report and then recalled" {
  with_recalled_rig(() => review_fw3())
}

test "another build is then signed, restored from a backup and served under new tokens" {
  with_recalled_rig(() => {
    review_fw3()
    collect_fw4()
    sign_fw4()
    send_malformed_requests()
    back_up_and_restore()
    add_tokens()
  })
}

// ## The steps for `fw3`

fn review_fw3() {
  justify_and_retract_fw3()
  sign_fw3()
  recall_bench_8()
}

fn justify_and_retract_fw3() {
  unjustified = listings_without_log("fw3")
  justify = "JUSTIFY fw3 pace due"
  expect send("reviewer", "{justify} lös kontakt på bänk 7") == "OK 2"
  expect status_of("fw3", "due") == "justified by=astrid lös kontakt på bänk 7"
  expect send("reviewer", "{justify} {"å".repeat(500)}") == "OK 3"
  for reason in ["å".repeat(501), "a\u{9b}", "a\u{202e}"] {
    expect_refusals("reviewer", ["{justify} {reason}"], "syntax")
  }

  sign_in("reviewer-2")
  expect write_bytes("reviewer-2", concat([justify, " ", [0xe5], "\n"]), 1s).bytes()
    == "ERR syntax a reason is UTF-8\n".bytes
  expect_refusals("reviewer", ["COVERAGE bänk", "RETRACT fw3 pace due"], "syntax")

  retract = "RETRACT fw3 pace due fel beslut"
  expect send("bo", retract) == "OK 4"
  expect log_without_times("LOG fw3")
    is ["OK 4", _, _, _, "4 retracted pace due by=bo at=TIME fel beslut"]
  expect listings_without_log("fw3") == unjustified
  expect send("reviewer", "SIGN fw3") == "ERR gaps 2"
  expect_refusals("reviewer", [retract, "RETRACT fw3 pace sensed never justified"], "conflict")
  expect_refusals("reviewer", ["RETRACT fw3 pace x typo"], "missing")
  expect_refusals("reviewer", ["RETRACT fw safe b late"], "signed")
  for who in ["rig", "ci"] { expect_refusals(who, [retract], "denied") }
}

fn sign_fw3() {
  expect send("reviewer", "JUSTIFY fw3 pace sensed no sensing") == "OK 5"
  reports: List<Text> = ["pace TF T", "pace F- F", "pace TT F", "pace TT T", "rate T T"]
  expect run_test("eight", "fw3", "t", reports, "passed") == "OK 2"
  expect run_pace("eight", "fw3", "t", ["TT T"], "failed") == "OK 3"
  expect totals_of(["fw3"]) == "fw3 2/2"
  for request in ["SIGN fw3", "SIGN fw3 rejected=1", "SIGN fw3 rejected=3"] {
    expect send("reviewer", request) == "ERR rejected 2"
  }

  expect_refusals("reviewer", ["SIGN fw3 2", "SIGN fw3 rejected=-1"], "syntax")
  expect log_without_times("LOG fw3")[0] == "OK 5"

  expect send("reviewer", "RETRACT fw3 pace sensed now tested") == "OK 6"
  expect totals_of(["fw3"]) == "fw3 2/2"
  expect send("reviewer", "WITHDRAW fw3 2 fel avbild") == "OK 7"
  expect totals_of(["fw3"]) == "fw3 0/2"
  expect send("reviewer", "SIGN fw3\nSIGN fw3 rejected=2") == "ERR gaps 2\nERR gaps 2"

  expect run_pace("eight", "fw3", "t", ["TF T", "F- F", "TT F"], "passed") == "OK 4"
  expect send("reviewer", "SIGN fw3 rejected=2") == "ERR rejected 0"
  scenarios.wait(1s)  // so that a recall can begin between runs 4 and 5
  expect run_pace("eight", "fw3", "t", ["F- F", "F- T"], "passed") == "OK 5"
  expect send("reviewer", "SIGN fw3\nSIGN fw3 rejected=1") == "ERR rejected 1\nOK 8"
  expect totals_of(["fw3"]) == "fw3 2/2 signed"
  expect log_without_times("LOG fw3 7") == ["OK 1", "8 signed by=astrid at=TIME"]
}

fn recall_bench_8() {
  listings = listings_of(["fw3"])
  recall = "RECALL bench-8 {long_ago} felkalibrerad bänk"
  expect send("reviewer", recall) == "OK 2\nfw2 3 entry=6\nfw3 signed runs=2"
  expect send("reviewer", recall) == "OK 1\nfw3 signed runs=2"
  last = times_in("RUNS fw3", "ended=")[4]
  expect send("reviewer", "RECALL bench-8 {last} why") == "OK 1\nfw3 signed runs=1"
  expect send("reviewer", "RECALL bench-8 2100-01-01T00:00:00Z why") == "OK 0"
  expect send("reviewer", "RECALL bench-7 {long_ago} scrapped") == "OK 0"
  expect listings_of(["fw3"]) == listings

  everything = listings_of(["fw", "fw2", "fw3"])
  scenarios.kill()
  restart()
  expect listings_of(["fw", "fw2", "fw3"]) == everything
  expect log_without_times("LOG fw2 5")
    == ["OK 1", "6 withdrew 3 by=astrid at=TIME felkalibrerad bänk"]
}

// ## The steps for `fw4`

fn collect_fw4() {
  for source in ["a && b && c", "(a&&b)&&c"] {
    expect send("ci", "DECISION fw4 all {source}") == "OK a b c"
  }

  expect send("ci", "DECISION fw4 all a && (b && c)") == "ERR conflict all is already a && b && c"

  sign_in("eight-2")
  expect send("eight-2", "BEGIN fw4 flags") == "OK"
  expect send("eight-2", "EVAL lit TF T") == "ERR missing fw4 has no decision lit"
  expect send("ci", "DECISION fw4 lit true && !false") == "OK true false"
  reports: List<Text> = ["lit TF T", "lit F- F", "lit TT F"]
  for report in reports { expect send("eight-2", "EVAL {report}") == "OK" }
  expect send("eight-2", "END passed") == "OK 1"
  expect runs_without_times("RUNS fw4")
    == ["OK 1", "1 passed test=flags rig=bench-8 accepted=3 rejected=1"]
  coverage = "OK 3\nfw4 2/5\nall 0/3\nlit 2/2"
  expect send("reviewer", "COVERAGE fw4") == coverage

  expect run_test("eight-2", "fw4", "flags", reports, "passed") == "OK 2"
  expect send("reviewer", "WITHDRAW fw4 1 sent twice") == "OK 1"
  expect send("reviewer", "COVERAGE fw4") == coverage
  expect send("reviewer", "SHOW fw4 lit").lines()[2]
    == "true covered F- F run=2 test=flags / TF T run=2 test=flags"
}

// A test's later failure doesn't stop the signature.
fn sign_fw4() {
  reports: List<Text> = ["all F-- F", "all TF- F", "all TTF F", "all TTT T"]
  expect run_test("eight-2", "fw4", "chain", reports, "passed") == "OK 3"
  expect run_test("eight-2", "fw4", "chain", [], "failed") == "OK 4"
  expect send("reviewer", "SIGN fw4") == "OK 2"
  expect totals_of(["fw4"]) == "fw4 5/5 signed"
  expect send("ci", "DECISION fw4 extra x &&\nPING")
    == "ERR expression column 5: expected the name of a condition\nOK"
}

fn send_malformed_requests() {
  for (request, detail) in [
    ("WITHDRAW fw4 two late", "expected a run's number"),
    ("LOG fw4 last", "expected an entry's number"),
    ("RETRACT fw4 all a", "a reason has 1 to 500 characters"),
    ("JUSTIFY fw4 all", "unknown command, or the wrong arguments"),
    ("RECALL bänk-7", "unknown command, or the wrong arguments"),
    ("AUTH reviewer-0123456789abcdef", "unknown command, or the wrong arguments"),
    ("RECALL bänk-7 igår drift", "a request is printable ASCII"),
    ("withdraw fw4 2 lös", "a request is printable ASCII"),
  ] {
    sign_in("reviewer-once")
    reply = write_bytes("reviewer-once", "{request}\n", 1s)
    expect reply.bytes().utf8_lossy() == "ERR syntax {detail}\n"
    expect reply.is_closed()
  }
}

fn back_up_and_restore() {
  (builds, listings) = (send("ci", "BUILDS"), listings_of(["fw4"]))
  scenarios.send_sigterm()
  paths = scenarios.main_host().edit_disk(disk => disk.files.keys())
  var backup = Map<Text, List<u8>>()
  for path in paths.filter(each => each.starts_with("data/")) {
    backup[path] = scenarios.read_file_bytes(path) else panic("{path} was just listed")
    scenarios.remove_file(path)
  }

  ended = scenarios.run_command("DATA_THERE=1 {arguments.join(" ")}")
  expect ended.exit_code == 2 and ended.stderr.contains("DATA_THERE")
  expect not ended.stdout.contains("listening")

  for path, contents in backup { scenarios.write_file(path, contents) }
  restart(["DATA_THERE=1"])
  expect send("ci", "BUILDS") == builds
  expect listings_of(["fw4"]) == listings
}

fn add_tokens() {
  added = "astrid 1 second-0123456789abcdef\nx\u{9b}y 1 odd-0123456789abcdef"
  scenarios.write_file("tokens", "{tokens}\n{added}")
  restart()
  expect send("second", "AUTH second-0123456789abcdef\nSIGN fw4")
    == "OK astrid\nERR signed fw4 has been signed"
  expect send("odd", "AUTH odd-0123456789abcdef") == "OK x\u{9b}y"
}
