// What a transmitter may be called. A good name is any one word that has none of these flaws.
// U+200C and U+200D can't be seen either, but they're allowed, as Persian names need them.

pub table Flaw     | is_unseen: Bool | label: Str {
  soft_hyphen      | true            | "a soft hyphen (U+00AD)"
  zero_width_space | true            | "a zero-width space (U+200B)"
  word_joiner      | true            | "a word joiner (U+2060)"
  control          | false           | "control characters"
  space            | false           | "a no-break space, or any other kind"
}

// Of several flaws, it returns the first unseen character, or else a control character.
pub fn flaw_in(name: Str) -> Flaw? {
  for char in name.chars {
    match char {
      '\u{ad}' => return :soft_hyphen
      '\u{200b}' => return :zero_width_space
      '\u{2060}' => return :word_joiner
      else => {}
    }
  }

  // A byte order mark would be dropped from the start of a plan, when that's read back.
  if name.chars.any(char => char.is_unsafe_to_print() or char == '\u{feff}') { return :control }
  if name.chars.any(char => char.is_space()) { return :space }
  none
}
