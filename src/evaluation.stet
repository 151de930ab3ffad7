// What happened on one pass through a decision.

pub const max_conditions = 64

// A decision's conditions are numbered in the order in which they first appear.
pub type Condition = Int where 0 <= it < max_conditions

// A set of conditions, with a bit for each.
pub type Conditions = u64

pub inline fn only(condition: Condition) -> Conditions { u64(1) << condition }

pub inline fn includes(set: Conditions, condition: Condition) -> Bool {
  (set & only(condition)) != 0
}

pub table Value | letter: Str {
  was_true      | "T"
  was_false     | "F"
  skipped       | "-"
}

pub data Evaluation { evaluated: Conditions, were_true: Conditions, outcome: Bool }

pub Evaluation is Ordered

pub fn Evaluation.value(self, condition: Condition) -> Value {
  if not includes(@evaluated, condition) { return :skipped }
  if includes(@were_true, condition) { :was_true } else { :was_false }
}

// The evaluation has just these letters for its conditions, and nothing for any further ones.
pub spec fn Evaluation.is_spelled(self, letters: [u8]) -> Bool {
  letters.size <= max_conditions and every condition in 0..max_conditions {
    letter = letters.get(condition) else '-'
    letter is 'T' | 'F' | '-'
      and includes(@evaluated, condition) == (letter != '-')
      and includes(@were_true, condition) == (letter == 'T')
  }
}

// Reads a letter for each condition, as in "TF-", and a letter for the outcome.
pub fn Evaluation.parse(values: Str, outcome: Str) -> Evaluation? {
  claim if result is some(read) {
    read.is_spelled(values.bytes) and read.outcome == (outcome == "T")
  }

  claim (result is not none)
    == (outcome is "T" | "F"
      and values.size <= max_conditions
      and values.bytes.all(c => c is 'T' | 'F' | '-'))

  if outcome is not "T" | "F" { return none }

  var parsed = Evaluation { evaluated: 0, were_true: 0, outcome: outcome == "T" }
  for position, letter in values.bytes {
    condition = try Condition.of(position)
    if letter is not 'T' | 'F' | '-' { return none }
    if letter != '-' { parsed.evaluated |= only(condition) }
    if letter == 'T' { parsed.were_true |= only(condition) }
  }

  parsed
}

// Writes the two words that `parse` reads, as in "TF- F".
pub fn Evaluation.format(self, condition_count: Size) -> Text {
  require condition_count <= max_conditions
  claim result.size == condition_count + 2 and result.ends_with(if @outcome { " T" } else { " F" })
  claim every condition in 0..condition_count {
    result.bytes[condition] == @value(condition).letter.bytes[0]
  }

  var values = ""
  for condition in 0..condition_count { values.add(@value(condition).letter) }
  "{values} {if @outcome { "T" } else { "F" }}"
}
