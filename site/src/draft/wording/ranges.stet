// Spots a range of clauses, of which only the two ends would be brought in.
import unicode
import ../brackets
import ../specification { has_no_range, is_range_link }

// As in “[5.1] to [5.3]”, which wouldn't bring 5.2 in. Two pointers bring nothing in, so they may.
pub fn has_range(text: [u8]) -> Bool {
  claim result or has_no_range(text)

  for second in 0..text.size {
    if text[second] != '[' { continue }
    first = text[..second].find_last('[') else continue
    close = text[..second].find_last(']') else continue
    if first < close
        and makes_range(text[close + 1..second].utf8_lossy())
        and (brackets.opens_reference(text, first) or brackets.opens_reference(text, second)) {
      return true
    }
  }

  false
}

// Plain text often has “--” for a dash, and a minus sign looks just like one.
fn makes_range(gap: Str) -> Bool {
  claim if is_range_link(gap) { result }

  link = unicode.trim(gap)
  link.equals_no_case_ascii("to")
    or link.equals_no_case_ascii("through")
    or (not link.is_empty()
      and link.chars.all(mark => mark == '−' or unicode.category(mark) is :dash_punctuation))
}
