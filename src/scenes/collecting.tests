// Uploading decisions, and streaming runs.
import tasks
import server/scenarios
import ./helpers/server { cut_power_and_restart, send, sign_in, with_server }

with scenarios

// ## Decisions

test "a decision can be uploaded again, but can only differ in another build" {
  with_server(() => {
    expect send("ci", "DECISION v1 pace due && !sensed") == "OK due sensed"
    expect send("ci", "DECISION v1 pace (due&&!sensed)") == "OK due sensed"
    expect send("ci", "DECISION v1 pace {each("due || !sensed", "sensed && !due")}")
      == "ERR conflict pace is already due && !sensed"
    expect send("ci", "DECISION v2 pace due &&")
      == "ERR expression column 7: expected the name of a condition"
    expect send("ci", "DECISION v2 pace due") == "OK due"
  })
}

test "a mistake's column counts the expression as it was sent" {
  with_server(() => {
    expect send("ci", "DECISION v1 d due    &&    1")
      == "ERR expression column 14: expected the name of a condition"
  })
}

test "of two different decisions uploaded at once under one name, just one is accepted" {
  with_server(() => {
    for i in 0..2 { sign_in("ci-{i}") }
    replies =
      simulate(only: [], () => tasks.map_index(2, i => send("ci-{i}", "DECISION v1 d c{i}")))
    expect replies == ["OK c0", "ERR conflict d is already c0"]
      or replies == ["ERR conflict d is already c1", "OK c1"]
  })
}

test "the deepest expression survives a power failure" {
  with_server(() => {
    deepest = "!".repeat(1024) + "a" + "|a".repeat(255)
    expect send("ci", "DECISION v1 d {deepest}") == "OK a"
    cut_power_and_restart()
    expect send("ci", "DECISION v1 d a") == "ERR conflict d is already {deepest}"
  })
}

// ## Runs

test "a bad report is rejected, and the run goes on" {
  with_server(() => {
    _ = send("ci", "DECISION v1 pace due && !sensed\nDECISION v2 other x")
    expect send("rig", "BEGIN v9 brady") == "ERR missing there's no build v9"
    expect send("rig", "BEGIN v1 brady") == "OK"
    expect send("rig", "EVAL pace TT T") == "ERR contradiction due && !sensed can't give TT T"
    expect send("rig", "EVAL pace FT F") == "ERR contradiction due && !sensed can't give FT F"
    expect send("rig", "EVAL pace T- T") == "ERR contradiction due && !sensed can't give T- T"
    expect send("rig", "EVAL pace {each("F", "F--")} F") == "ERR values expected 2 values"
    expect send("rig", "EVAL pace 10 T")
      == "ERR values a value is T, F or -, and an outcome is T or F"
    expect send("rig", "EVAL other T T") == "ERR missing v1 has no decision other"
    expect send("rig", "EVAL pace TF T\nPING\nEND passed") == "OK\nOK\nOK 1"
  })
}

test "a report or a verdict outside a run closes the connection" {
  with_server(() => {
    _ = send("ci", "DECISION v1 d a")
    expect send("rig", "BEGIN v1 t\nEND failed") == "OK\nOK 1"
    expect send("rig", "{each("EVAL d T T", "END passed")}\nPING") == "ERR order no run has begun"
  })
}

test "a test whose END is lost or garbled doesn't get the next test's verdict" {
  with_server(() => {
    _ = send("ci", "DECISION v1 d a")
    _ = send("rig", "BEGIN v1 bad\nEVAL d T T\n{each("", "END fai\n")}BEGIN v1 good\nEND passed")
    sign_in("rig-2")
    expect send("rig-2", "BEGIN v1 t\nEND passed") == "OK\nOK 1"
  })
}
