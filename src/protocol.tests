// A run of spaces and tabs.
data Gap { first_is_tab: Bool, others: List<Bool> }

fn Gap.blanks(self) -> Text {
  ([@first_is_tab] + @others).map(is_tab => if is_tab { "\t" } else { " " }).join("")
}

test "an expression is taken as it was sent, however the line is spaced" (gaps: [Gap; 7]) {
  blanks = gaps.map(gap => gap.blanks())
  source = "d{blanks[4]}&&{blanks[5]}v"
  line = "{blanks[0]}DECISION{blanks[1]}v{blanks[2]}d{blanks[3]}{source}{blanks[6]}"
  expect parse(line) == :decision("v", "d", source)
}
