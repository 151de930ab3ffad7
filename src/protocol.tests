import ./characters { has_control_code, many_characters }

// A run of spaces and tabs.
data Gap { first_is_tab: Bool, others: List<Bool> }

fn Gap.blanks(self) -> Text {
  ([@first_is_tab] + @others).map(is_tab => if is_tab { "\t" } else { " " }).join("")
}

test "an expression is taken as it was sent, however the line is spaced" (gaps: [Gap; 7]) {
  blanks = gaps.map(gap => gap.blanks())
  source = "d{blanks[4]}&&{blanks[5]}v"
  line = "{blanks[0]}DECISION{blanks[1]}v{blanks[2]}d{blanks[3]}{source}{blanks[6]}"
  expect parse(line) == :decision("v", "d", source)
}

test "a recall's time is in UTC, with or without its milliseconds" {
  (since, ms) = each(
    ("1970-01-01T00:00:00Z", 0),
    ("1969-12-31T23:59:59.999Z", -1),
    ("2027-01-07T08:00:00Z", 1_799_308_800_000),
    ("2027-01-07T08:00:00.000Z", 1_799_308_800_000),
    ("2027-01-07T08:00:00.590Z", 1_799_308_800_590),
    ("2028-02-29T00:00:00Z", 1_835_395_200_000),
    ("0000-01-01T00:00:00Z", -62_167_219_200_000),
    ("9999-12-31T23:59:59.999Z", 253_402_300_799_999),
  )
  expect parse("RECALL bench  {since}\t bad  probe ")
    == :recall("bench", Moment.from_ms(ms), "bad  probe")
}

test "a time in any other form is refused" {
  since = each(
    "2027-01-07T08:00:00",
    "2027-01-07T08:00Z",
    "2027-01-07 08:00:00Z",
    "2027-01-07t08:00:00Z",
    "2027-01-07T08:00:00z",
    "2027-01-07T08:00:00+00:00",
    "2027-01-07T08:00:00+0100",
    "2027-01-07T08:00:00.5Z",
    "2027-01-07T08:00:00.590001Z",
    "2027-01-07T24:00:00Z",
    "2027-02-29T08:00:00Z",
    "2016-12-31T23:59:60Z",
  )
  expect parse("RECALL bench {since} why") fails Rejection { kind: :syntax, .. }
}

test "apart from a reason, only a recall's rig can have letters outside ASCII" {
  line = each(
    "RECALL bänk 2027-01-07T08:00:00Z \u{1b}[2J",
    "RECALL bänk\u{1b} 2027-01-07T08:00:00Z why",
    "RECALL bänk\r2027-01-07T08:00:00Z why",
    "BEGIN bänk t",
    "COVERAGE bänk",
    "DECISION v d lös",
    "WITHDRAW bänk 1 why",
    "WITHDRAW v 1\u{a0}why not",
    "WITHDRAW v 1\rwhy not",
    "JUSTIFY v lös a why",
    "JUSTIFY v d lös why",
    "RETRACT v d lös why",
  )
  expect parse(line) fails Rejection { kind: :syntax, .. }
}

test "a line's characters are checked first, then how many words it has, and then each in turn" {
  long = "n".repeat(129)
  (line, detail) = each(
    ("JUSTIFY {long} lös", "a request is printable ASCII"),
    ("DECISION {long} d lös", "a request is printable ASCII"),
    ("RECALL {long}\u{7f}", "a request is printable ASCII"),
    ("JUSTIFY {long} d", "unknown command, or the wrong arguments"),
    ("DECISION {long} d ", "unknown command, or the wrong arguments"),
    ("WITHDRAW {long} two \u{1b}", "a name has at most 128 characters"),
    ("WITHDRAW v {long} \u{1b}", "expected a run's number"),
  )
  expect parse(line) fails Rejection(:syntax, detail)
}

test "a signer's count of rejected reports is written in digits" {
  rest = each(
    "2",
    "rejected",
    "rejected=",
    "rejected=-1",
    "rejected=+1",
    "rejected=1.0",
    "rejected=1_0",
    "rejected=٢",
    "Rejected=1",
    "rejected= 1",
    "rejected=1 why",
  )
  expect parse("SIGN v {rest}") fails Rejection { kind: :syntax, .. }
}

// ## Reasons

// What comes before the reason, in each request that has one.
const reason_heads = [
  "WITHDRAW v 1",
  "RECALL bänk 2027-01-07T08:00:00Z",
  "JUSTIFY v d a",
  "RETRACT v d a",
]

// Returns the reason as it would be saved, or none if the request is a syntax error.
fn reason_taken(head: Str, sent: [u8]) -> Text? {
  request = parse(concat([head, " ", sent])) catch Rejection { kind: :syntax, .. } { return none }
  match request {
    :withdraw(_, _, reason) | :recall(_, _, reason) => reason
    :justify(_, _, _, reason) | :retract(_, _, _, reason) => reason
    else => panic("{head} has no reason")
  }
}

test "a reason takes any character but a control code, at its ends too" {
  head = each(reason_heads)
  for c in many_characters() {
    for sent in ["a{c}b", "{c}a", "a{c}"] {
      kept = sent.trim_chars(ascii_set(" \t"))
      expect reason_taken(head, sent) == if has_control_code(sent) { none } else { kept }
    }
  }
}

test "a reason is kept byte for byte, or else refused" (text: Text, stray: List<u8>) {
  head = each(reason_heads)
  for sent in [copy text.bytes, concat([text, stray]), concat([stray, text])] {
    trimmed = sent.trim_chars(ascii_set(" \t")).utf8()
    is_good = trimmed is some(kept) and 1 <= kept.char_count() <= 500 and not has_control_code(kept)
    expect reason_taken(head, sent) == if is_good { trimmed } else { none }
  }
}

test "a reason's limit counts code points, however many bytes they take" {
  head = each(reason_heads)
  longest = each(
    "a".repeat(500),
    "å".repeat(500),
    "€".repeat(500),
    "🫀".repeat(500),
    "a\u{30a}".repeat(250),
  )
  expect reason_taken(head, longest) == longest
  expect reason_taken(head, "{longest}a") is none
}

test "a reason that isn't UTF-8 is refused" {
  // Latin-1's å, a stray continuation, an overlong ESC, a surrogate, and U+110000.
  bad: List<u8> = each([0xe5], [0x9b], [0xc0, 0x9b], [0xed, 0xa0, 0x80], [0xf4, 0x90, 0x80, 0x80])
  expect reason_taken(each(reason_heads), concat(["a", bad])) is none
}
