// Spots the characters that a person can't see.
import unicode

// Text that's pasted from a word processor can have these, and they would hide a word like “never”.
pub fn has_invisible(text: Str) -> Bool {
  var is_after_symbol = false
  for letter in text.chars {
    // The second half of an emoji, such as a warning sign, hides nothing.
    is_emoji = is_after_symbol and letter == '\u{fe0f}'
    is_ascii = Int(letter) < 128
    if not is_ascii and not is_emoji and unicode.is_default_ignorable(letter) { return true }
    is_after_symbol = not is_ascii
  }

  false
}

pub fn looks_blank(text: Str) -> Bool {
  text.chars.all(letter => letter.is_space() or unicode.is_default_ignorable(letter))
}

// Where it came from, such a character may have begun a new line.
pub fn has_control(line: Str) -> Bool {
  for letter in line.chars {
    if letter != '\t' and Int(letter) is 0..=0x1f | 0x7f..=0x9f | 0x2028 | 0x2029 { return true }
  }

  false
}
