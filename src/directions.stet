// Keeps right-to-left text in its place, on a display that follows Unicode's rules for it.

pub const mark = "\u{200e}"

// Puts a left-to-right mark on each side of right-to-left text, which would otherwise change places
// with its neighbors. The marks take no room.
pub fn marked(take text: Text) -> Text {
  claim result == if has_right_to_left(old text) { mark + old text + mark } else { old text }

  if has_right_to_left(text) { mark + text + mark } else { text }
}

pub fn has_right_to_left(text: Str) -> Bool {
  if text.is_ascii() { return false }
  for char in text.chars {
    if is_right_to_left(char) { return true }
  }

  false
}

// These are the blocks that Unicode keeps for right-to-left scripts. `unicode.script` would miss
// the characters that those share, such as the Arabic question mark, and any script that's newer.
fn is_right_to_left(char: Char) -> Bool {
  char is '\u{590}'..='\u{8ff}' | '\u{fb1d}'..='\u{fdcf}' | '\u{fdf0}'..='\u{fdff}'
    | '\u{fe70}'..='\u{fefe}' | '\u{10800}'..='\u{10fff}' | '\u{1e800}'..='\u{1efff}'
}
