// What one client sends is shown to others, so it mustn't steer a terminal, break a line or change
// the direction of text.

pub fn is_control_code(c: Char) -> Bool {
  c != '\t' and Int(c) is 0x00..=0x1f | 0x7f..=0x9f | 0x2028..=0x202e | 0x2066..=0x2069
}

// Puts the replacement character in place of each.
pub fn without_control_codes(text: Str) -> Text {
  if text.bytes.all(byte => byte is ' '..='~') { return text }  // the usual case

  var shown = ""
  for c in text.chars {
    shown.push_char(if is_control_code(c) { '\u{fffd}' } else { c })
  }

  shown
}
