// Finds whole words in a clause's text, whatever their case and whatever stands between them.
import unicode
import ./specification { says_at, says_next }

pub data Span { start: Size, end: Size }

pub fn Span.in_text(self, text: [u8]) -> Text { text[@start..@end].utf8_lossy() }

// Where any of these words stand, in reading order. They're given in small letters.
pub fn find(text: [u8], wanted: [Str]) -> List<Span> {
  claim every span in result {
    any word in wanted {
      says_at(text, span.start, word) and span.end == span.start + word.size
    }
  }

  claim every word in wanted {
    every start in 0..text.size {
      if says_at(text, start, word) {
        any span in result { span.start == start and span.end == start + word.size }
      }
    }
  }

  var found = List<Span>()
  for start in 0..text.size {
    if start > 0 and is_letter(text[start - 1]) { continue }
    initial = small(text[start])
    for word in wanted {
      if word.get(0) is some(first) and first != initial { continue }
      if begins_at(text, start, word) { found.push(Span { start, end: start + word.size }) }
    }
  }

  found
}

// Where one of the first words has one of the second as the next word.
pub fn find_pairs(text: [u8], firsts: [Str], seconds: [Str]) -> List<Span> {
  find(text, firsts).filter_map(first => {
    start = first.end + try text[first.end..].find_where(is_letter)
    second = try seconds.first_where(word => begins_at(text, start, word))
    Span { start: first.start, end: start + second.size }
  })
}

// Whether a word comes next, after nothing but spaces of any kind.
pub fn is_next(text: [u8], from: Size, word: [u8]) -> Bool {
  claim if says_next(text, from, word) and word is ['a'..='z', ..] { result }

  start = from + (text[from..].find_where(is_letter) else return false)
  begins_at(text, start, word) and unicode.trim(text[from..start].utf8_lossy()).is_empty()
}

// Whether the text has this word here, and not just the beginning of a longer one.
fn begins_at(text: [u8], start: Size, word: [u8]) -> Bool {
  end = start + word.size
  if end > text.size or (end < text.size and is_letter(text[end])) { return false }
  for i, byte in word {
    if small(text[start + i]) != byte { return false }
  }

  true
}

pub fn is_letter(byte: u8) -> Bool { byte is 'a'..='z' | 'A'..='Z' }

fn small(byte: u8) -> u8 {
  if byte is 'A'..='Z' { byte + 32 } else { byte }
}

expect find("NO, not a knot: no", ["no", "not"]).map(it => (it.start, it.end))
  == [(0, 2), (4, 7), (16, 18)]

expect find_pairs("such\u{a0} As, such ash, such", ["such"], ["as"]) == [Span { start: 0, end: 9 }]
