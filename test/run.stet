// Runs the built server on real sockets, with many rigs and large inputs. Each check uploads its
// own builds, so none needs another to have run.
import exec
import io
import net
import settings
import tasks
import time
import server/listener { Connection }

const batch_size = 200  // lines that are sent before their replies are read

// An exhaustive test tries every combination of this many conditions, which is the most that one
// run has room for. It leaves the others false.
const exhausted = 16

// A soak test reports one decision in more ways than a run has room for, so it takes two runs.
const soak_size = 160_000

const tokens = """
  reviewer 1 reviewer-0123456789abcdef
  rig 2 rig-0123456789abcdef
  drifter 2 drifter-0123456789abcdef
  ci 3 ci-0123456789abcdef
  """

fn main() {
  program = Env.get("PROGRAM") else panic("PROGRAM isn't set")
  port = settings.port("PORT") else panic("PORT isn't set")
  io.save("tokens", tokens)
  command = exec.any_program(program, ["--listen", "127.0.0.1:{port}", "--tokens", "tokens"])
  :started(server) = exec.start(command, exec.Start { output: :pipe, error: :inherit })
    else panic("the server didn't start")
  if Exec.stream(server, :output)?.next() is none { panic("the server didn't listen") }

  many_rigs(port)
  deepest_decisions(port)
  busy_decision(port)
  suggestions_for_busy_decisions(port)
  suggestions_beside_other_evidence(port)
  largest_run(port)
  pages_of_gaps(port)
  nightly_reruns(port)
  signing_a_busy_build(port)
  signing_over_rejected_reports(port)
  largest_recall(port)

  if exec.stop(server, :term, 10s) is not :exited(0) { panic("the server didn't stop cleanly") }
}

// Each of 65 rigs reports one of the evaluations that a chain of 64 conditions needs, 16 times.
fn many_rigs(port: net.Port) {
  var ci = sign_in(port, "ci")
  check(edit ci, "DECISION many d {chain(64, "&&")}", "OK c0 c1")
  _ = tasks.map_index(65, trues => {
    report = if trues == 64 {
      "T".repeat(64) + " T"
    } else {
      ("T".repeat(trues) + "F").pad_end(64, '-') + " F"
    }

    var rig = sign_in(port, "rig")
    for _ in 0..16 {
      send_all(edit rig, ["BEGIN many t{trues}", "EVAL d {report}", "END passed"])
    }
  })

  check_listing(edit ci, "COVERAGE many", 2, "many 64/64")
  check_listing(edit ci, "RUNS many", 1000, "1 passed")
  check_listing(edit ci, "RUNS many 1000", 40, "1001 passed")
}

// Each command recurses on an expression, so these show that the real stacks are deep enough.
fn deepest_decisions(port: net.Port) {
  var ci = sign_in(port, "ci"), rig = sign_in(port, "rig")
  nested = List.filled_by(256, i => "c{i % 64}").join("&&(") + ")".repeat(255)
  bracketed = "(".repeat(769) + nested + ")".repeat(769)
  negated = "!".repeat(768) + "({nested})"
  for number, source in [bracketed, negated] {
    check(edit ci, "DECISION deep d{number} {source}", "OK c0 c1")
    check(edit ci, "DECISION deep d{number} {source}", "OK c0 c1")  // This compares the two trees.
    send_all(edit rig, ["BEGIN deep t", "EVAL d{number} {"T".repeat(64)} T", "END passed"])
    check_listing(edit ci, "SHOW deep d{number}", 65, source)
  }
}

fn busy_decision(port: net.Port) {
  var ci = sign_in(port, "ci"), rig = sign_in(port, "rig")
  add_busy_parity(edit ci, edit rig, "busy")
  check_listing(edit ci, "COVERAGE busy", 2, "busy 16/64")
  check_listing(edit ci, "SHOW busy d", 65, "c0^c1")
}

// Uploads the decision `d`, and sends three runs that cover just its exhausted conditions.
fn add_busy_parity(edit ci: Client, edit rig: Client, build: Str) {
  check(edit ci, "DECISION {build} d {chain(64, "^")}", "OK c0 c1")
  check(edit rig, "BEGIN {build} exhaustive", "OK")
  send_all(edit rig, List.filled_by(1 << exhausted, inputs => parity_report("d", inputs)))
  check(edit rig, "END passed", "OK 1")

  // This differs from all of those in two conditions, so it covers neither.
  send_all(edit rig, ["BEGIN {build} two-more", parity_report("d", 0b11 << exhausted)])
  check(edit rig, "END passed", "OK 2")
  send_all(edit rig, ["BEGIN {build} repeat", parity_report("d", 0)])
  check(edit rig, "END passed", "OK 3")
}

// The build has two busy decisions, and the runs that follow a suggestion report both.
fn suggestions_for_busy_decisions(port: net.Port) {
  var ci = sign_in(port, "ci"), rig = sign_in(port, "rig")
  add_busy_parity(edit ci, edit rig, "gated")
  check(edit ci, "DECISION gated e {gated(17)}", "OK c0 c1")
  check(edit rig, "BEGIN gated exhaustive", "OK")
  send_all(edit rig, reports_that_skip_gate("e", 17, 1 << exhausted))
  check(edit rig, "END passed", "OK 4")
  (shut, open) = check_gate_suggestion(edit ci, "SHOW gated e", 17)

  // Two rigs send the first half at once. It covers nothing by itself.
  _ = tasks.map_index(2, _ => {
    var other = sign_in(port, "rig")
    send_all(edit other, ["BEGIN gated half", "EVAL e {shut}", "END passed"])
  })

  unpaired = parity_report("d", 0b11_0000 << exhausted)
  send_all(edit rig, ["BEGIN gated mixed", "EVAL e {shut}", unpaired])
  check(edit rig, "END passed", "OK 7")

  // This pairs with a report of run 1 and with that of run 2, so it covers two more conditions.
  paired = parity_report("d", 0b01 << exhausted)
  send_all(edit rig, ["BEGIN gated both", "EVAL e {open}", paired])
  check(edit rig, "END passed", "OK 8")
  check_listing(edit ci, "COVERAGE gated", 3, "gated 20/82")  // That's 18 of d's, and 2 of e's.
}

// A test that's written for a suggestion also passes through the firmware's busiest decision.
fn suggestions_beside_other_evidence(port: net.Port) {
  var ci = sign_in(port, "ci"), rig = sign_in(port, "rig")
  send_all(edit ci, ["DECISION soak busy {gated(18)}", "DECISION soak alarm low"])
  (ordinary, half) = (reports_that_skip_gate("busy", 18, soak_size), soak_size / 2)
  send_all(edit rig, ["BEGIN soak first"] + ordinary[..half] + ["END passed"])

  for_low = ["BEGIN soak low", "EVAL alarm F F", "EVAL alarm T T", ordinary[half], "END passed"]
  send_all(edit rig, for_low)
  check_listing(edit ci, "COVERAGE soak", 3, "soak 1/20")

  (shut, open) = check_gate_suggestion(edit ci, "SHOW soak busy", 18)
  send_all(edit rig, ["BEGIN soak gate", "EVAL busy {shut}", "EVAL busy {open}"])
  send_all(edit rig, ordinary[half..] + ["END passed"])

  // `open` also pairs with FTT…T to cover c0.
  check_listing(edit ci, "COVERAGE soak", 3, "soak 3/20")
}

// The names are as long as they can be, since every row of evidence has two of them.
fn largest_run(port: net.Port) {
  var ci = sign_in(port, "ci"), rig = sign_in(port, "rig")
  build = "b".repeat(128)
  names = List.filled_by(100, i => i.zero_pad(128))
  send_all(edit ci, names.map(name => "DECISION {build} {name} {chain(64, "^")}"))
  check(edit rig, "BEGIN {build} soak", "OK")
  for name in names {
    send_all(edit rig, List.filled_by(1000, inputs => parity_report(name, inputs)))
  }

  check(edit rig, parity_report(names[0], 1000), "ERR quota")
  check(edit rig, parity_report(names[0], 999), "OK")
  check(edit rig, "END passed", "OK 1")
  check_listing(edit ci, "COVERAGE {build}", 101, "{build} 1000/6400")

  // A rerun is saved in rows of another kind, and takes over when the first run is withdrawn.
  check(edit rig, "BEGIN {build} again", "OK")
  for name in names {
    send_all(edit rig, List.filled_by(1000, inputs => parity_report(name, inputs)))
  }

  check(edit rig, "END passed", "OK 2")
  var reviewer = sign_in(port, "reviewer")
  for (run, covered) in [(1, 1000), (2, 0)] {
    check(edit reviewer, "WITHDRAW {build} {run} loose probe", "OK {run}")
    check_listing(edit ci, "COVERAGE {build}", 101, "{build} {covered}/6400")
  }
}

// Of 1,003 decisions, the first has no gaps and so takes no room on a page. The others have 64
// each, with names that nearly fill a line.
fn pages_of_gaps(port: net.Port) {
  var ci = sign_in(port, "ci"), rig = sign_in(port, "rig")
  names = List.filled_by(1003, i => i.zero_pad(128))
  widest = List.filled_by(64, i => "c{i.zero_pad(120)}").join("&")
  check(edit ci, "DECISION wide {names[0]} a", "OK a")
  for name in names[1..] { check(edit ci, "DECISION wide {name} {widest}", "OK c0") }
  send_all(edit rig, ["BEGIN wide t", "EVAL {names[0]} T T", "EVAL {names[0]} F F", "END passed"])

  check_listing(edit ci, "GAPS wide", 64_000, "{names[1]} c0")
  check_listing(edit ci, "GAPS wide {names[1000]}", 128, "{names[1001]} c0")
}

fn nightly_reruns(port: net.Port) {
  var ci = sign_in(port, "ci"), rig = sign_in(port, "rig"), reviewer = sign_in(port, "reviewer")
  send_all(edit ci, List.filled_by(1000, i => "DECISION nightly d{i} a"))
  reports = List.filled_by(2000, i => "EVAL d{i / 2} {if i % 2 == 0 { "T T" } else { "F F" }}")
  run = ["BEGIN nightly t"] + reports + ["END passed"]
  for _ in 0..500 { send_all(edit rig, run) }

  // Each takes a few milliseconds, and would take over 100 if it read every repeat.
  started = Clock.monotonic()
  for _ in 0..50 {
    check_listing(edit ci, "COVERAGE nightly", 1001, "nightly 1000/1000")
  }

  if Clock.monotonic() - started > 5s { panic("reruns have slowed COVERAGE") }

  send_all(edit reviewer, List.filled_by(499, i => "WITHDRAW nightly {i + 1} faulty rig"))
  check_listing(edit ci, "COVERAGE nightly", 1001, "nightly 1000/1000")
  check(edit reviewer, "WITHDRAW nightly 500 faulty rig", "OK 500")
  check(edit reviewer, "SIGN nightly", "ERR gaps 1000")

  send_all(edit reviewer, List.filled_by(1000, i => "JUSTIFY nightly d{i} a unreachable"))
  check(edit reviewer, "SIGN nightly", "OK 1501")
  check_listing(edit ci, "LOG nightly", 1000, "1 withdrew 1 ")
  check_listing(edit ci, "LOG nightly 1000", 501, "1001 justified d500 a ")
}

// SIGN has to search a soak test's evaluations, and a rig is answered many times meanwhile.
fn signing_a_busy_build(port: net.Port) {
  var ci = sign_in(port, "ci"), rig = sign_in(port, "rig"), reviewer = sign_in(port, "reviewer")
  send_all(edit ci, ["DECISION release busy {gated(18)}", "DECISION next d {chain(64, "&&")}"])
  for reports in reports_that_skip_gate("busy", 18, soak_size).chunks(soak_size / 2) {
    send_all(edit rig, ["BEGIN release soak"] + reports + ["END passed"])
  }

  // This covers `gate` and c0, and the other conditions are justified.
  (shut, open) = gate_pair(18)
  send_all(edit rig, ["BEGIN release gate", "EVAL busy {shut}", "EVAL busy {open}", "END passed"])
  send_all(edit reviewer, List.filled_by(17, i => "JUSTIFY release busy c{i + 1} unreachable"))
  check(edit rig, "BEGIN next t", "OK")

  reviewer.connection.send("SIGN release\n")
  for _ in 0..10 { check(edit rig, "EVAL d {"T".repeat(64)} T", "OK") }
  check(edit rig, "LOG release 17", "OK 0")
  check(edit rig, "END passed", "OK")
  expect_line(edit reviewer, "OK 18")
}

// The sum takes in more runs than a page of RUNS has. The names and reasons are the longest.
fn signing_over_rejected_reports(port: net.Port) {
  var ci = sign_in(port, "ci"), reviewer = sign_in(port, "reviewer")
  (build, name, reason) = ("m".repeat(128), "d".repeat(128), "🫀".repeat(500))
  check(edit ci, "DECISION {build} {name} a", "OK a")
  _ = tasks.map_index(50, _ => {
    var rig = sign_in(port, "rig")
    for _ in 0..30 {
      check(edit rig, "BEGIN {build} t", "OK")
      check(edit rig, "EVAL {name} T F", "ERR contradiction")
      check(edit rig, "END passed", "OK")
    }
  })

  justify = "JUSTIFY {build} {name} a {reason}"
  send_all(edit reviewer, [justify, "RETRACT {build} {name} a {reason}"])
  check(edit reviewer, "SIGN {build} rejected=1500", "ERR gaps 1")
  check(edit reviewer, justify, "OK 3")
  check(edit reviewer, "SIGN {build}", "ERR rejected 1500")
  check(edit reviewer, "SIGN {build} rejected=1500", "OK 4")
}

// The rig has one run too many, so the reviewer works back from a later time. Its failed, withdrawn
// and signed runs don't count toward the limit.
fn largest_recall(port: net.Port) {
  var ci = sign_in(port, "ci"), rig = sign_in(port, "drifter"), reviewer = sign_in(port, "reviewer")
  builds = List.filled_by(50, i => i.zero_pad(128))
  send_all(edit ci, (builds + ["early", "shipped"]).map(build => "DECISION {build} d a"))
  send_all(edit rig, covering_runs("early", 1))
  _ = tasks.sleep(10ms)
  since = time.format_ms(Clock.now())

  _ = tasks.map(builds, build => {
    var other = sign_in(port, "drifter")
    send_all(edit other, covering_runs(build, 200))
  })

  send_all(edit rig, covering_runs("early", 1) + covering_runs("shipped", 1))
  send_all(edit rig, ["BEGIN early t", "END failed"])
  send_all(edit reviewer, ["WITHDRAW early 2 loose probe", "SIGN shipped"])

  recall_all = "RECALL drifter 1970-01-01T00:00:00Z drift"
  check(edit reviewer, recall_all, "ERR quota")
  check(edit ci, "LOG {builds[0]}", "OK 0")
  check(edit reviewer, "RECALL drifter {since} {"🫀".repeat(500)}", "OK 10001")
  for build in builds {
    for run in 1..=200 { expect_line(edit reviewer, "{build} {run} entry={run}") }
    check_listing(edit ci, "COVERAGE {build}", 2, "{build} 0/1")
  }

  expect_line(edit reviewer, "shipped signed runs=1")
  check_listing(edit reviewer, recall_all, 2, "early 1 entry=2")
}

// ## Expressions and reports

fn covering_runs(build: Str, count: Size) -> List<Text> {
  run: List<Text> = ["BEGIN {build} t", "EVAL d T T", "EVAL d F F", "END passed"]
  List.filled(count, run).join([])
}

fn chain(count: Size, operator: Str) -> Text { List.filled_by(count, i => "c{i}").join(operator) }

fn parity_report(decision: Str, inputs: Size) -> Text {
  outcome = if inputs.count_ones() % 2 == 1 { "T" } else { "F" }
  "EVAL {decision} {letters(inputs, 64)} {outcome}"
}

fn letters(inputs: Size, count: u8) -> Text {
  inputs.to_radix(2, count).replace("0", "F").replace("1", "T")
}

// ## A gated decision

// `gate` is only evaluated when all of the `width` conditions before it are true.
fn gated(width: u8) -> Text { "{chain(width, "&")} && gate" }

fn reports_that_skip_gate(decision: Str, width: u8, count: Size) -> List<Text> {
  List.filled_by(count, inputs => "EVAL {decision} {letters(inputs, width)}- F")
}

// The only pair that covers `gate`.
fn gate_pair(width: u8) -> (Text, Text) { ("{"T".repeat(width)}F F", "{"T".repeat(width)}T T") }

// Checks that this SHOW ends by asking for both halves of that pair, and returns them.
fn check_gate_suggestion(edit client: Client, show: Str, width: u8) -> (Text, Text) {
  (shut, open) = gate_pair(width)
  check(edit client, show, "OK {width + 2}")
  for _ in 0..=width { client.connection.skip_line() }
  expect_line(edit client, "gate uncovered {shut} needed / {open} needed")
  (shut, open)
}

// ## A client

type Client { socket: net.Conn, connection: Connection }

fn sign_in(port: net.Port, name: Str) -> Client {
  socket = net.connect("127.0.0.1", port)
  connection = listener.wrap_outgoing(socket.id(), 2m)
  var client = Client { socket, connection }
  check(edit client, "AUTH {name}-0123456789abcdef", "OK {name}")
  client
}

fn check(edit client: Client, request: Str, reply_start: Str) {
  client.connection.send("{request}\n")
  expect_line(edit client, reply_start)
}

fn check_listing(edit client: Client, request: Str, lines: Size, first_line_start: Str) {
  check(edit client, request, "OK {lines}")
  expect_line(edit client, first_line_start)
  for _ in 1..lines { client.connection.skip_line() }
}

fn send_all(edit client: Client, requests: [Text]) {
  for batch in requests.chunks(batch_size) {
    client.connection.send("{batch.join("\n")}\n")
    for _ in batch { expect_line(edit client, "OK") }
  }
}

fn expect_line(edit client: Client, start: Str) {
  line = client.connection.read_line(16_384).utf8_lossy()
  if not line.starts_with(start) { panic("expected {start}, but got {line}") }
}
