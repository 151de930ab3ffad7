// The requests, and how each is written as a line.
import ./rejection { Rejection }
import ./state { Name }

pub type Request = decision(build: Name, name: Name, source: Text)

pub fn parse(line: [u8]) -> Request fails Rejection {
  text = printable(line) else fail Rejection(:syntax, "a request is printable ASCII")
  words = text.words().list()
  match words {
    ["DECISION", build, name, _, ..] =>
      :decision(parse_name(build), parse_name(name), words[3..].join(" "))
    else => fail Rejection(:syntax, "unknown command, or the wrong arguments")
  }
}

// What one client sends is shown to others, so it mustn't hold a terminal's control codes.
fn printable(line: [u8]) -> Str? {
  if line.all(c => c is ' '..='~' | '\t') { line.utf8() } else { none }
}

fn parse_name(word: Str) -> Name {
  Name.of(word) else fail Rejection(:syntax, "a name has at most {state.max_name_size} characters")
}
