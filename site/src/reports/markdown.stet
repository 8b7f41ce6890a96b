// Keeps Markdown from taking a draft's words for markup.

pub fn escaped(text: Str) -> Text {
  var safe = ""
  for letter in text.chars {
    if letter is '\\' | '*' | '_' | '`' | '<' | '[' | '~' | '&' { safe.push('\\') }
    safe.push_char(letter)
  }

  safe
}

// At the start of a line, “>”, “#” and “1.” are markup too.
pub fn as_paragraph(text: Str) -> Text {
  safe = escaped(text)
  rest = safe.trim_start_chars(ascii_set("0123456789"))
  digits = safe[..safe.size - rest.size]
  marks: List<Str> = if digits.is_empty() { [">", "#", "-", "+"] } else { [". ", ") "] }
  if marks.any(mark => rest.starts_with(mark)) { "{digits}\\{rest}" } else { safe }
}

expect escaped("2*3 <b>") == `2\*3 \<b>`
