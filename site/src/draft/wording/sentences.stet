// Cuts a clause into sentences and their parts, to spot a reference that isn't meant to bind.
import ../brackets
import ../specification { cuts_sentence, ends_sentence, has_no_stray_reference }
import ../word_finder
import ./verbs

// Whether a reference is in a part of a sentence that asks for nothing, as in “Some makers use [2]”
// or “…, but need not meet [2]”.
pub fn has_stray_reference(text: [u8]) -> Bool {
  claim result or has_no_stray_reference(text)

  if not text.has('[') { return false }
  (stated, cuts) = (verbs.find(text), find_cuts(text))
  brackets.find_references(text).any(bracket => {
    // If any verb is in its part, the nearest on one side is.
    before = stated.last_where(verb => verb.start < bracket)
    after = stated.first_where(verb => verb.start > bracket)
    [before, after].all(nearest => {
      verb = nearest else return true
      is_parted(text, cuts, min(verb.start, bracket), max(verb.start, bracket))
    })
  })
}

fn is_parted(text: [u8], cuts: [Size], start: Size, end: Size) -> Bool {
  claim result or every at in start..end { not ends_sentence(text, at) and not cuts.has(at) }

  cuts.any(cut => start <= cut < end) or has_full_stop(text, start, end)
}

// Where each new part of a sentence begins.
fn find_cuts(text: [u8]) -> List<Size> {
  claim every at in 0..text.size {
    if cuts_sentence(text, at) { result.has(at) }
  }

  waivers =
    word_finder.find(text, ["need"]).filter(need => word_finder.is_next(text, need.end, "not"))
  find_semicolons(text)
    + (word_finder.find(text, ["but", "except"]) + waivers).map(word => word.start)
}

fn find_semicolons(text: [u8]) -> List<Size> {
  claim every at in 0..text.size {
    if text[at] == ';' { result.has(at) }
  }

  var found = List<Size>()
  for at, byte in text {
    if byte == ';' { found.push(at) }
  }

  found
}

// The stops in “2.1” and “approx. 5 V” end no sentence.
pub fn has_full_stop(text: [u8], start: Size, end: Size) -> Bool {
  claim result or every at in start..end { not ends_sentence(text, at) }

  for at in start..end {
    if text[at] is not '.' | '!' | '?' { continue }
    rest = text[at + 1..]
    next =
      rest.find_where(byte => word_finder.is_letter(byte) or byte is '0'..='9' | '[') else continue
    if next > 0 and rest[next] is 'A'..='Z' | '[' { return true }
  }

  false
}
