// Signing in, roles, bad lines and timeouts.
import server/scenarios { write_bytes }
import ./helpers/builds { upload_pace, with_firmware }
import ./helpers/server { send, send_part, sign_in, with_server }

with scenarios

test "a line that isn't a request closes the connection, and the lines after it aren't run" {
  with_server(() => {
    line = each(
      "HELLO",
      "",
      "DECISION v1 d",
      "DECISION v\u{1b} d a",
      "DECISION {"v".repeat(129)} d a",
      "x".repeat(9000),
    )
    sign_in("ci-2")
    reply = write_bytes("ci-2", "{line}\nDECISION v1 d a\n", 1s)
    expect reply.bytes().starts_with("ERR syntax ")
    expect reply.is_closed()
    expect send("ci", "DECISION v1 d b") == "OK b"
  })
}

test "nothing is served before a good token" {
  with_server(() => {
    expect send("stranger", "BUILDS\nBUILDS") == "ERR denied begin with AUTH and a token"
    expect send("guesser", "AUTH astrid\nBUILDS") == "ERR denied wrong token"
  })
}

test "only an uploader adds decisions, and only a rig adds runs" {
  with_server(() => {
    upload_pace("v1")
    (who, lines) = each(
      ("reviewer", "DECISION v1 d a"),
      ("rig", "DECISION v1 d a"),
      ("reviewer", "BEGIN v1 t\nEND passed"),
      ("ci", "BEGIN v1 t\nEND passed"),
    )
    expect send(who, lines).starts_with("ERR denied")

    sign_in("reviewer-2")
    expect send("reviewer-2", "RUNS v1\nCOVERAGE v1") == "OK 0\nOK 2\nv1 0/2\npace 0/2"
  })
}

test "only a reviewer adds to a log" {
  with_firmware(() => {
    request = each("WITHDRAW fw 1 why", "JUSTIFY fw safe b why", "RETRACT fw safe b why", "SIGN fw")
    expect send(each("rig", "ci"), request).starts_with("ERR denied")
    expect send("reviewer", "LOG fw") == "OK 0"
  })
}

test "a rig can be quiet for most of an hour in the middle of a run" {
  with_server(() => {
    upload_pace("v1")
    expect send("rig", "BEGIN v1 soak") == "OK"
    scenarios.wait(55m)
    expect send("rig", "END passed") == "OK 1"
  })
}

test "a rig whose output is buffered can pause in the middle of a line" {
  with_server(() => {
    upload_pace("v1")
    expect send_part("rig", "BEGIN v1 soak\nEVAL pace T") == "OK\n"
    scenarios.wait(1m)
    expect send("rig", "F T\nEND passed") == "OK\nOK 1"
  })
}

test "wherever a rig pauses, its run is kept for an hour and then dropped" {
  with_server(() => {
    upload_pace("v1")
    rest = "EVAL pace TF T\r\nEND passed\r\n"
    cut = each(0, 1, 14, 15, 16, 20, 27)
    (pause, is_kept) = each((59m, true), (61m, false))
    _ = send_part("rig", "BEGIN v1 soak\n{rest[..cut]}")
    scenarios.wait(pause, jumps: 10)
    expect send_part("rig", rest[cut..]).ends_with("OK 1\n") == is_kept
  })
}

test "a stranger can't hold a connection by sending its first line slowly" {
  with_server(() => {
    // A write after the close opens a new connection, so this stops at the first close.
    expect List.filled(7, "A").any(byte => write_bytes("stranger", byte, 10s).is_closed())
  })
}
