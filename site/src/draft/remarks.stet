// Spots a note or an example inside a clause, where its verb or its references would pass for the
// clause's own.
import ./reading { has_no_label, has_no_reference_as_example, is_verb, says_at }
import ./words { Span }

const labels: List<Str> = [
  "note", "notes", "footnote", "example", "examples", "remark", "remarks", "n.b", "nb:",
]

// Such a word is an ordinary one only in small letters, straight after another word, and with no
// colon or dash to follow. So “It may note the time” has no label.
pub fn has_label(text: [u8]) -> Bool {
  claim result or has_no_label(text)

  words.find(text, labels).any(word => {
    before = text[..word.start].last_where(byte => byte != ' ')
    after = text[word.end..].trim_start_chars(ascii_set(" 0123456789"))
    is_capital(text, word)
      or before is not some('a'..='z' | 'A'..='Z' | '0'..='9')
      or [":", "- ", "–", "—"].any(mark => after.starts_with(mark))
  })
}

// Whether an aside such as “for example…” is a sentence of its own, or holds the clause's verb.
pub fn has_verb_in_aside(text: [u8]) -> Bool {
  lead_ins(text).any(lead_in => {
    // The comma in “for example, it shall” doesn't end the aside.
    rest = text[lead_in.end..].trim_start_chars(ascii_set(" ,."))
    aside = rest[..rest.find_in_or_end(ascii_set(",)"))]
    is_capital(text, lead_in) or not find_verbs(aside).is_empty()
  })
}

// Whether a reference is only given as an example. That ends at the next verb, so “A part such as a
// lid shall meet [2]” has a reference of its own.
pub fn has_reference_in_aside(text: [u8]) -> Bool {
  claim result or has_no_reference_as_example(text)

  if not text.has('[') { return false }
  openings = words.find(text, ["example", "examples"]) + words.find_pairs(text, ["such"], ["as"])
  (openings + lead_ins(text)).any(opening => refers_before_verb(text, opening.start))
}

fn refers_before_verb(text: [u8], start: Size) -> Bool {
  claim result or every bracket in start..text.size {
    if text[bracket] == '[' {
      text[bracket..].starts_with("[see ") or any verb in start..bracket { is_verb(text, verb) }
    }
  }

  end = find_verbs(text).first_where(verb => verb.start >= start)?.start else text.size
  for at in start..end {
    if text[at] == '[' and not text[at..].starts_with("[see ") { return true }
  }

  false
}

fn lead_ins(text: [u8]) -> List<Span> {
  claim every at in 0..text.size {
    if says_at(text, at, "e.g") {
      any it in result { it.start == at }
    }
  }

  words.find(text, ["e.g", "eg"])
    + words.find_pairs(text, ["for"], ["example", "instance"])
    + words.find_pairs(text, ["an"], ["example"])
    + words.find_pairs(text, ["note", "noted"], ["that"])
    + words.find_pairs(text, ["please"], ["note"])
}

fn find_verbs(text: [u8]) -> List<Span> { words.find(text, ["shall", "should", "may"]) }

fn is_capital(text: [u8], word: Span) -> Bool { text[word.start] is 'A'..='Z' }
