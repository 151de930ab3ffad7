// The control codes as README.md lists them, for tests to judge the server by.

const ranges = [(0x00, 0x08), (0x0a, 0x1f), (0x7f, 0x9f), (0x2028, 0x202e), (0x2066, 0x2069)]

pub fn has_control_code(text: Str) -> Bool {
  text.chars.any(c => ranges.any(((first, last)) => first <= Int(c) <= last))
}

// Every character up to well past the last control code, and then a sample of the longer ones.
pub fn many_characters() -> List<Char> {
  (List.filled_by(0x2200, i => i) + List.filled_by(1000, i => 0x10ffff - i * 1105)).filter_map(
    code => Char.of(u32(code))
  )
}
