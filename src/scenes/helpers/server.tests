// Runs the real main on a simulated network, disk and clock, and talks to it.
import server/scenarios { close, power_loss, start, write_bytes }
import /src/main

// ## Starting and stopping

pub const arguments = ["--listen", "127.0.0.1:8090", "--tokens", "tokens"]

pub const tokens = """
  astrid 1 reviewer-0123456789abcdef
  bo 1 bo-0123456789abcdef
  bench 2 rig-0123456789abcdef
  bench-7 2 seven-0123456789abcdef
  bench-8 2 eight-0123456789abcdef
  jenkins 3 ci-0123456789abcdef
  """

// Starts the server, and signs in the connections "reviewer", "rig" and "ci". `saved` has the files
// that are in its data folder beforehand.
pub fn with_server(tokens_file: Str = tokens, saved: [(Str, [u8])] = [], scenario: fn()) {
  paths = saved.map(((name, _)) => "data/{name}")
  var files: List<(Str, [u8])> = [("tokens", tokens_file)]
  for at, (_, contents) in saved { files.push((paths[at], contents)) }
  scenarios.run(main.main, settings: arguments, files: files, () => {
    for connection in ["reviewer", "rig", "ci"] { sign_in(connection) }
    scenario()
  })
}

pub fn cut_power_and_restart() {
  power_loss()
  restart()
}

// Starts the server again, with any new environment variables, and signs in "reviewer" and "ci".
pub fn restart(variables: [Text] = []) {
  start(variables)
  for connection in ["reviewer", "ci"] {
    close(connection)
    sign_in(connection)
  }
}

// ## Sending

// The start of the connection's name picks its token, so "rig-2" is a rig.
pub fn sign_in(connection: Str) {
  expect send(connection, "AUTH {connection.cut('-').0}-0123456789abcdef").starts_with("OK ")
}

// Sends lines on the named connection, which stays open, and returns the replies.
pub fn send(connection: Str, lines: Str) -> Text { send_part(connection, "{lines}\n").trim_end() }

pub fn send_part(connection: Str, text: Str) -> Text {
  write_bytes(connection, text, 10s).bytes().utf8_lossy()
}

// Returns while the request's change is on its way to the disk, so queries don't see it yet.
pub fn send_to_slow_disk(connection: Str, request: Str) {
  scenarios.set_disk_fault(:slow(2s))
  expect write_bytes(connection, "{request}\n", 200ms).bytes().is_empty()
}

// Streams a whole run, and returns the reply to its END. A report is written as in "pace TF T".
pub fn run_test(rig: Str, build: Str, name: Str, reports: [Text], verdict: Str) -> Text {
  lines = reports.map(report => "EVAL {report}\n").join("")
  send(rig, "BEGIN {build} {name}\n{lines}END {verdict}").lines().last() else ""
}
