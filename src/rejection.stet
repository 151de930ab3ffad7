// Why a request was refused. The client gets "ERR", the kind of error and the detail.
import ./control_codes { is_control_code, without_control_codes }

// A client may send lines without waiting for replies. If the connection stayed open after a lost
// or garbled END, the next test's reports and verdict would be taken for this one's.
pub table ErrorKind | closes_connection: Bool {
  syntax            | true   // The line isn't a request.
  denied            | true   // The client hasn't signed in, or its role doesn't allow the request.
  order             | true   // BEGIN came inside a run, or EVAL or END outside one.
  expression        | false  // The expression can't be parsed, or is too large.
  conflict          | false  // It doesn't fit what the build already has.
  missing           | false  // There's no such build, run, rig, decision or condition.
  values            | false  // A report has the wrong letters, or the wrong number of them.
  contradiction     | false  // The expression couldn't have produced the report.
  quota             | false  // It would go over one of the limits in README.md.
  gaps              | false  // The build can't be signed yet. The detail is how many gaps it has.
  rejected          | false  // SIGN didn't give the sum of rejected reports, which is the detail.
  signed            | false  // The build has been signed, so it can't change.
  down              | true   // The server is full or stopping, or its disk has failed.
}

pub data Rejection { kind: ErrorKind, detail: Text }

pub fn Rejection.new(kind: ErrorKind, detail: Str) -> Rejection { Rejection { kind, detail } }

pub fn Rejection.reply(self) -> Text {
  // A detail may quote anything that a client sent.
  claim not result.chars.any(is_control_code)

  without_control_codes("ERR {@kind.name} {@detail}")
}
