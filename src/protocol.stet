// The requests, and how each is written as a line.
import time
import ./control_codes { is_control_code }
import ./rejection { Rejection }
import ./state { EntryNumber, Name, Reason, RunNumber, Verdict }

const blanks = ascii_set(" \t")

pub type Request =
  | decision(build: Name, name: Name, source: Text)
  | begin(build: Name, test: Name)
  | report(decision: Name, values: Text, outcome: Text)
  | end(Verdict)
  | withdraw(build: Name, run: RunNumber, reason: Reason)
  | recall(rig: Text, since: Moment, reason: Reason)
  | justify(build: Name, decision: Name, condition: Text, reason: Reason)
  | retract(build: Name, decision: Name, condition: Text, reason: Reason)
  | sign(build: Name, rejected: Size)
  | query(Query)
  | ping

pub type Query =
  | builds(after: Name?)
  | runs(build: Name, after: RunNumber)
  | coverage(build: Name)
  | show(build: Name, decision: Name)
  | gaps(build: Name, after: Name?)
  | log(build: Name, after: EntryNumber)

// Whether the request saves something when it's accepted.
pub fn Request.is_write(self) -> Bool {
  match self {
    :decision(..) | :end(_) => true
    :withdraw(..) | :recall(..) | :justify(..) | :retract(..) | :sign(..) => true
    :begin(..) | :report(..) | :query(_) | :ping => false
  }
}

// Returns the token from a connection's first line.
pub fn parse_auth(line: [u8]) -> Text fails Rejection {
  if line.all(is_printable) and ascii(line).words().list() is ["AUTH", token] { return token }
  fail Rejection(:denied, "begin with AUTH and a token")
}

// A request is printable ASCII, apart from a reason and RECALL's rig. A line with several mistakes
// gets the error for its characters, or else for its number of words, or else for its first bad
// value. So each arm takes all of its words before it parses any.
pub fn parse(line: [u8]) -> Request fails Rejection {
  var input = Input { unread: line }
  match input.word() {
    "DECISION" => {
      (build, name, source) = (ascii(input.word()), ascii(input.word()), ascii(input.rest()))
      if source.is_empty() { fail wrong_words() }
      :decision(parse_name(build), parse_name(name), source)
    }
    "WITHDRAW" => {
      (build, run) = (ascii(input.word()), ascii(input.word()))
      :withdraw(parse_name(build), parse_run_number(run), parse_reason(input.rest()))
    }
    "RECALL" => {
      (rig, since) = (rig_name(input.word()), ascii(input.word()))
      :recall(rig, parse_time(since), parse_reason(input.rest()))
    }
    "JUSTIFY" => {
      (build, name, condition) = (ascii(input.word()), ascii(input.word()), ascii(input.word()))
      :justify(parse_name(build), parse_name(name), condition, parse_reason(input.rest()))
    }
    "RETRACT" => {
      (build, name, condition) = (ascii(input.word()), ascii(input.word()), ascii(input.word()))
      :retract(parse_name(build), parse_name(name), condition, parse_reason(input.rest()))
    }
    else => parse_words(ascii(line).words().list())
  }
}

// Parses a request that doesn't end with an expression or a reason.
fn parse_words(words: [Str]) -> Request {
  match words {
    ["BEGIN", build, test] => :begin(parse_name(build), parse_name(test))
    ["EVAL", decision, values, outcome] => :report(parse_name(decision), values, outcome)
    ["END", "passed"] => :end(:passed)
    ["END", "failed"] => :end(:failed)
    ["SIGN", build] => :sign(parse_name(build), 0)
    ["SIGN", build, rejected] => :sign(parse_name(build), parse_rejected(rejected))
    ["BUILDS"] => :query(:builds(none))
    ["BUILDS", after] => :query(:builds(parse_name(after)))
    ["RUNS", build] => :query(:runs(parse_name(build), 0))
    ["RUNS", build, after] => :query(:runs(parse_name(build), parse_run_number(after)))
    ["COVERAGE", build] => :query(:coverage(parse_name(build)))
    ["SHOW", build, decision] => :query(:show(parse_name(build), parse_name(decision)))
    ["GAPS", build] => :query(:gaps(parse_name(build), none))
    ["GAPS", build, after] => :query(:gaps(parse_name(build), parse_name(after)))
    ["LOG", build] => :query(:log(parse_name(build), 0))
    ["LOG", build, after] => :query(:log(parse_name(build), parse_entry_number(after)))
    ["PING"] => :ping
    else => fail wrong_words()
  }
}

fn wrong_words() -> Rejection {
  Rejection(:syntax, "unknown command, or the wrong arguments")
}

// ## Cutting a line

type Input { unread: [u8] }

fn Input.word(edit self) -> [u8] {
  from_word = @unread[@unread.skip(0, blanks)..]
  if from_word.is_empty() { fail wrong_words() }

  end = from_word.find_in(blanks) else from_word.size
  @unread = from_word[end..]
  from_word[..end]
}

// The rest of the line keeps the blanks that are inside it.
fn Input.rest(self) -> [u8] { @unread.trim_chars(blanks) }

// ## Checking characters

fn ascii(sent: [u8]) -> Str { text_of(sent, is_printable) }

// A rig's name comes from the tokens file, so it may have any character outside ASCII, as `bänk-7`
// does.
fn rig_name(sent: [u8]) -> Str { text_of(sent, byte => is_printable(byte) or byte >= 0x80) }

fn text_of(sent: [u8], is_allowed: fn(u8) -> Bool) -> Str {
  if sent.all(is_allowed) and sent.utf8() is some(text) { return text }
  fail Rejection(:syntax, "a request is printable ASCII")
}

fn is_printable(byte: u8) -> Bool { byte is ' '..='~' | '\t' }

// ## Parsing values

fn parse_name(word: Str) -> Name {
  Name.of(word) else fail Rejection(:syntax, "a name has at most {state.max_name_size} characters")
}

fn parse_run_number(word: Str) -> RunNumber {
  word.to_int() else fail Rejection(:syntax, "expected a run's number")
}

fn parse_entry_number(word: Str) -> EntryNumber {
  word.to_int() else fail Rejection(:syntax, "expected an entry's number")
}

// Any digits make a count. One that's too large to hold is just a wrong sum, like any other.
fn parse_rejected(word: Str) -> Size {
  word.strip_prefix("rejected=")?.bytes.parse_size_clamped()
    else fail Rejection(:syntax, "expected rejected= and a number")
}

// `time.parse` takes other forms too, such as offsets, so the word has to be what RUNS would write.
fn parse_time(word: Str) -> Moment {
  if time.parse(word) is some(parsed) {
    written = time.format_ms(parsed)
    if word == written or word == written.replace(".000Z", "Z") { return parsed }
  }

  fail Rejection(:syntax, "expected a UTC time such as 2027-01-07T08:00:00Z")
}

fn parse_reason(sent: [u8]) -> Reason {
  text = sent.utf8() else fail Rejection(:syntax, "a reason is UTF-8")
  if text.chars.any(is_control_code) { fail Rejection(:syntax, "a reason has no control codes") }
  Reason.of(text)
    else fail Rejection(:syntax, "a reason has 1 to {state.max_reason_chars} characters")
}
