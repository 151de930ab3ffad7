// The requests, and how each is written as a line.
import time
import ./control_codes { is_control_code }
import ./rejection { Rejection }
import ./state { EntryNumber, Name, Reason, RunNumber, Verdict }

const blanks = ascii_set(" \t")

pub type Request =
  | decision(build: Name, name: Name, source: Text)
  | begin(build: Name, test: Name)
  | report(decision: Name, values: Text, outcome: Text)
  | end(Verdict)
  | withdraw(build: Name, run: RunNumber, reason: Reason)
  | recall(rig: Text, since: Moment, reason: Reason)
  | justify(build: Name, decision: Name, condition: Text, reason: Reason)
  | retract(build: Name, decision: Name, condition: Text, reason: Reason)
  | sign(build: Name, rejected: Size)
  | query(Query)
  | ping

pub type Query =
  | builds(after: Name?)
  | runs(build: Name, after: RunNumber)
  | coverage(build: Name)
  | show(build: Name, decision: Name)
  | gaps(build: Name, after: Name?)
  | log(build: Name, after: EntryNumber)

// Returns the token from a connection's first line.
pub fn parse_auth(line: [u8]) -> Text fails Rejection {
  some(["AUTH", token]) = printable(line).map(text => text.words().list())
    else fail Rejection(:denied, "begin with AUTH and a token")
  token
}

pub fn parse(line: [u8]) -> Request fails Rejection {
  (head, reason) = cut_reason(line)
  text = printable(head)
    else printable_but_for_rig(head)
    else fail Rejection(:syntax, "a request is printable ASCII")
  words = text.words().list()
  match words {
    ["DECISION", build, name, _, ..] =>
      :decision(parse_name(build), parse_name(name), text_after(text, words[..3]))
    ["BEGIN", build, test] => :begin(parse_name(build), parse_name(test))
    ["EVAL", decision, values, outcome] => :report(parse_name(decision), values, outcome)
    ["END", "passed"] => :end(:passed)
    ["END", "failed"] => :end(:failed)
    ["WITHDRAW", build, run] =>
      :withdraw(parse_name(build), parse_run_number(run), parse_reason(reason))
    ["RECALL", rig, since] => :recall(rig, parse_time(since), parse_reason(reason))
    ["JUSTIFY", build, decision, condition] =>
      :justify(parse_name(build), parse_name(decision), condition, parse_reason(reason))
    ["RETRACT", build, decision, condition] =>
      :retract(parse_name(build), parse_name(decision), condition, parse_reason(reason))
    ["SIGN", build] => :sign(parse_name(build), 0)
    ["SIGN", build, rejected] => :sign(parse_name(build), parse_rejected(rejected))
    ["BUILDS"] => :query(:builds(none))
    ["BUILDS", after] => :query(:builds(parse_name(after)))
    ["RUNS", build] => :query(:runs(parse_name(build), 0))
    ["RUNS", build, after] => :query(:runs(parse_name(build), parse_run_number(after)))
    ["COVERAGE", build] => :query(:coverage(parse_name(build)))
    ["SHOW", build, decision] => :query(:show(parse_name(build), parse_name(decision)))
    ["GAPS", build] => :query(:gaps(parse_name(build), none))
    ["GAPS", build, after] => :query(:gaps(parse_name(build), parse_name(after)))
    ["LOG", build] => :query(:log(parse_name(build), 0))
    ["LOG", build, after] => :query(:log(parse_name(build), parse_entry_number(after)))
    ["PING"] => :ping
    else => fail Rejection(:syntax, "unknown command, or the wrong arguments")
  }
}

// A reason needn't be ASCII, so it's cut from its line before the rest is read. It's empty for a
// command that has none.
fn cut_reason(line: [u8]) -> ([u8], [u8]) {
  words_before = match line.words().first() {
    some("WITHDRAW" | "RECALL") => 3
    some("JUSTIFY" | "RETRACT") => 4
    else => return (line, [])
  }

  var end = 0
  for _ in 0..words_before {
    start = line.skip(end, blanks)
    end = start + (line[start..].find_in(blanks) else return (line, []))
  }

  (line[..end], line[end..].trim_chars(blanks))
}

// What one client sends is shown to others, so it mustn't hold a terminal's control codes.
fn printable(line: [u8]) -> Str? {
  if line.all(is_printable) { line.utf8() } else { none }
}

fn is_printable(byte: u8) -> Bool { byte is ' '..='~' | '\t' }

// A rig's name comes from the tokens file, so RECALL has to take one such as `bänk-7`.
fn printable_but_for_rig(line: [u8]) -> Str? {
  text = try line.utf8()
  ["RECALL", rig, ..] = text.words().list() else return none
  unprintable = line.count(byte => not is_printable(byte))
  if unprintable == rig.bytes.count(byte => byte >= 0x80) { text } else { none }
}

// Returns the rest of a line that begins with these words, keeping the spaces inside it.
fn text_after(line: Str, words: [Str]) -> Text {
  var rest = line.trim()
  for word in words { rest = rest.trim_prefix(word).trim_start() }
  rest
}

fn parse_name(word: Str) -> Name {
  Name.of(word) else fail Rejection(:syntax, "a name has at most {state.max_name_size} characters")
}

fn parse_run_number(word: Str) -> RunNumber {
  word.to_int() else fail Rejection(:syntax, "expected a run's number")
}

fn parse_entry_number(word: Str) -> EntryNumber {
  word.to_int() else fail Rejection(:syntax, "expected an entry's number")
}

// Any digits make a count. One that's too large to hold is just a wrong sum, like any other.
fn parse_rejected(word: Str) -> Size {
  word.strip_prefix("rejected=")?.bytes.parse_size_clamped()
    else fail Rejection(:syntax, "expected rejected= and a number")
}

// `time.parse` takes other forms too, such as offsets, so the word has to be what RUNS would write.
fn parse_time(word: Str) -> Moment {
  if time.parse(word) is some(parsed) {
    written = time.format_ms(parsed)
    if word == written or word == written.replace(".000Z", "Z") { return parsed }
  }

  fail Rejection(:syntax, "expected a UTC time such as 2027-01-07T08:00:00Z")
}

fn parse_reason(sent: [u8]) -> Reason {
  text = sent.utf8() else fail Rejection(:syntax, "a reason is UTF-8")
  if text.chars.any(is_control_code) { fail Rejection(:syntax, "a reason has no control codes") }
  Reason.of(text)
    else fail Rejection(:syntax, "a reason has 1 to {state.max_reason_chars} characters")
}
