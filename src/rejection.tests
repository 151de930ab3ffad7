import ./characters { has_control_code, many_characters }

test "an error keeps its detail, apart from the control codes, whatever it quotes" {
  for c in many_characters() {
    shown = if has_control_code("{c}") { "\u{fffd}" } else { "{c}" }
    expect Rejection(:missing, "{c}x{c}").reply() == "ERR missing {shown}x{shown}"
  }
}
