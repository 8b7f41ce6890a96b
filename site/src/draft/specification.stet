// The parser's specification: what it means to read a draft's text fairly. Nothing here runs, and
// it shares no list or helper with the code that's proved against it. Both take Unicode's spaces
// from the library.
import unicode
import ../rules/meaning { is_within }
import ../rules/standard { Entry, Force, Kind, Preface, Standard }

pub spec fn is_fairly_worded(kind: Kind, text: [u8]) -> Bool {
  opaque

  if kind is :clause(force) {
    is_worded_as(text, force)
      and has_no_label(text)
      and has_no_reference_as_example(text)
      and has_no_reference_called_example(text)
      and has_no_stray_reference(text)
      and has_no_range(text)
  } else {
    // A heading is never listed, so it can't ask for anything.
    kind is not :heading or not (says(text, "shall") or says(text, "should") or says(text, "must"))
  }
}

spec fn is_alphabetic(byte: u8) -> Bool { 'a' <= byte <= 'z' or 'A' <= byte <= 'Z' }

// Whether a whole word stands here, in any mix of capitals and small letters.
pub spec fn says_at(text: [u8], at: Int, word: [u8]) -> Bool {
  0 <= at < text.size
    and at + word.size <= text.size
    and (every i in 0..word.size {
      word[i] == if 'A' <= text[at + i] <= 'Z' { text[at + i] + 32 } else { text[at + i] }
    })
    and (at == 0 or not is_alphabetic(text[at - 1]))
    and (at + word.size == text.size or not is_alphabetic(text[at + word.size]))
}

pub spec fn says(text: [u8], word: [u8]) -> Bool {
  any at in 0..text.size { says_at(text, at, word) }
}

// A clause is filed under the verb that it has, and under nothing weaker than its words ask for.
pub spec fn is_worded_as(text: [u8], force: Force) -> Bool {
  says(text, "shall") == (force is :obligation)
    and says(text, "should") == (force is :recommendation)
    and (if says(text, "must") { force is :obligation })
    and (if force is :permission { says(text, "may") and forbids_nothing(text) })
}

pub spec fn is_negative(text: [u8], at: Int) -> Bool {
  says_at(text, at, "no")
    or says_at(text, at, "not")
    or says_at(text, at, "never")
    or says_at(text, at, "neither")
    or says_at(text, at, "nor")
    or says_at(text, at, "none")
    or says_at(text, at, "nothing")
    or says_at(text, at, "nobody")
    or says_at(text, at, "cannot")
}

pub spec fn opens_phrase(text: [u8], at: Int) -> Bool {
  says_at(text, at, "if")
    or says_at(text, at, "when")
    or says_at(text, at, "where")
    or says_at(text, at, "unless")
    or says_at(text, at, "that")
    or says_at(text, at, "which")
    or says_at(text, at, "who")
}

// Whether a word comes after one like “if” or “that”, with no “may”, comma or full stop in between.
pub spec fn is_in_phrase(text: [u8], at: Int) -> Bool {
  at <= text.size and any start in 0..at {
    opens_phrase(text, start) and every i in start..at {
      text[i] != ',' and text[i] != '.' and not says_at(text, i, "may")
    }
  }
}

// This rules out “No product may” and “may never”, however they're spaced.
pub spec fn forbids_nothing(text: [u8]) -> Bool {
  every at in 0..text.size {
    if is_negative(text, at) { is_in_phrase(text, at) }
  }
}

// A label has a capital, or a colon after it, or no word before it in its sentence or its brackets.
pub spec fn is_label(text: [u8], at: Int, word: [u8]) -> Bool {
  says_at(text, at, word)
    and (text[at] != word.first()
      or text.get(at + word.size) == ':'
      or at == 0
      or any stop in 0..at {
        text[stop] is '.' | ';' | '(' and every i in stop + 1..at { text[i] == ' ' }
      })
}

pub spec fn has_no_label(text: [u8]) -> Bool {
  every at in 0..text.size {
    not is_label(text, at, "note") and not is_label(text, at, "example")
  }
}

// “May” is the month.
pub spec fn is_verb(text: [u8], at: Int) -> Bool {
  says_at(text, at, "shall")
    or says_at(text, at, "should")
    or (says_at(text, at, "may") and text[at..at + 3] != "May".bytes)
}

// Whether a square bracket opens a reference here, and not a pointer.
pub spec fn refers_at(text: [u8], at: Int) -> Bool {
  0 <= at < text.size and text[at] == '[' and not text[at..].starts_with("[see ")
}

// After “example” or “e.g.”, a square bracket opens a pointer, unless a verb has come first.
pub spec fn has_no_reference_as_example(text: [u8]) -> Bool {
  every at in 0..text.size {
    every bracket in at..text.size {
      if (says_at(text, at, "example") or says_at(text, at, "e.g")) and text[bracket] == '[' {
        text[bracket..].starts_with("[see ") or any verb in at..bracket { is_verb(text, verb) }
      }
    }
  }
}

// After a reference, “example” can only be in “for example”, running straight on to another word.
pub spec fn has_no_reference_called_example(text: [u8]) -> Bool {
  every at in 0..text.size {
    every bracket in 0..at {
      if says_at(text, at, "example") and refers_at(text, bracket) { runs_on(text, at, at + 7) }
    }
  }
}

pub spec fn runs_on(text: [u8], start: Int, end: Int) -> Bool {
  4 <= start <= end
    and end + 1 < text.size
    and text[start - 4..start] == "for ".bytes
    and text[end] == ' '
    and is_alphabetic(text[end + 1])
}

pub spec fn ends_sentence(text: [u8], at: Int) -> Bool {
  0 <= at < text.size - 2 and text[at] == '.' and text[at + 1] == ' ' and 'A' <= text[at + 2] <= 'Z'
}

// Whether a word comes next, after any kind and amount of space.
pub spec fn says_next(text: [u8], from: Int, word: [u8]) -> Bool {
  0 <= from and any at in from..text.size {
    says_at(text, at, word)
      and (every i in from..at { not is_alphabetic(text[i]) })
      and is_spacing(text[from..at].utf8_lossy())
  }
}

// No text that a program can hold is over that size.
pub spec fn is_spacing(gap: Str) -> Bool {
  gap.size <= Size.max_items() and unicode.trim(gap).is_empty()
}

// Whether a new part of a sentence begins here.
pub spec fn cuts_sentence(text: [u8], at: Int) -> Bool {
  text.get(at) == ';'
    or says_at(text, at, "but")
    or says_at(text, at, "except")
    or (says_at(text, at, "need") and says_next(text, at + 4, "not"))
}

// Each reference has the clause's verb in its own part of its sentence.
pub spec fn has_no_stray_reference(text: [u8]) -> Bool {
  every bracket in 0..text.size {
    if refers_at(text, bracket) {
      any verb in 0..text.size {
        is_verb(text, verb) and every at in min(verb, bracket)..max(verb, bracket) {
          not ends_sentence(text, at) and not cuts_sentence(text, at)
        }
      }
    }
  }
}

// Whether this makes a range of the numbers on either side of it.
pub spec fn is_range_link(gap: Str) -> Bool {
  gap.size <= Size.max_items()
    and (unicode.trim(gap).equals_no_case_ascii("to")
      or unicode.trim(gap).equals_no_case_ascii("through")
      or unicode.trim(gap) is "-" | "–" | "—")
}

// Whether brackets open and close at these places, and the next bracket opens a range's other end.
pub spec fn is_range(text: [u8], first: Int, close: Int, second: Int) -> Bool {
  0 <= first < close < second < text.size
    and text[first] == '['
    and text[close] == ']'
    and text[second] == '['
    and (every i in first + 1..second { i == close or text[i] is not '[' | ']' })
    and is_range_link(text[close + 1..second].utf8_lossy())
}

// Only a number in brackets is brought in, so neither end of a range can be a reference.
pub spec fn has_no_range(text: [u8]) -> Bool {
  every second in 0..text.size {
    every close in 0..second {
      every first in 0..close {
        if is_range(text, first, close, second) {
          not refers_at(text, first) and not refers_at(text, second)
        }
      }
    }
  }
}

pub spec fn is_titled_informative(title: [u8]) -> Bool {
  says(title, "example")
    or says(title, "examples")
    or says(title, "informative")
    or says_at(title, 0, "note")
    or says_at(title, 0, "notes")
}

// Whether an entry stands under such a title, however far down.
pub spec fn is_in_informative_section(standard: Standard, at: Size) -> Bool {
  require at < standard.entries.size

  any above in 0..at {
    is_within(standard, at, above)
      and standard.entries[above].kind is :heading
      and is_titled_informative(standard.entries[above].text)
  }
}

// Whether one product can have all of these choices.
pub spec fn can_hold(preface: Preface, ids: [Text]) -> Bool {
  (every id in ids {
    (any class in preface.classes { class.id == id })
      or (any feature in preface.features { feature.id == id })
  })
    and every one in preface.classes {
      every other in preface.classes {
        if ids.has(one.id) and ids.has(other.id) { one.id == other.id }
      }
    }
}

// Whether an entry is what a line says it is, with all the rest of that line as its text.
pub spec fn is_read_from(line: [u8], kind: Kind, number: [u8], text: [u8]) -> Bool {
  (word, rest) = line.cut(' ')
  match kind {
    :heading => word == "#"
    :note => word == "NOTE"
    :example => word == "EXAMPLE"
    :clause(_) =>
      word == number and word != "NOTE" and word != "EXAMPLE" and text == (rest else []).trim()
  }
}

// Whether a line begins as 5.2.1 or A.1 does.
pub spec fn is_numbered(line: [u8]) -> Bool { line is ['0'..='9', ..] | ['A'..='Z', '.', ..] }

pub spec fn has_clause_for(entries: [Entry], line: [u8]) -> Bool {
  any entry in entries {
    entry.kind is :clause(_) and is_read_from(line, entry.kind, entry.number, entry.text)
  }
}

// Whether the text has just this between a pair of square brackets.
pub spec fn cites(text: [u8], number: [u8]) -> Bool {
  any open in 0..text.size { cites_at(text, open, number) }
}

pub spec fn cites_at(text: [u8], open: Int, number: [u8]) -> Bool {
  close = open + 1 + number.size
  0 <= open
    and close < text.size
    and text[open] == '['
    and text[close] == ']'
    and text[open + 1..close] == number
}

// Whether an entry refers to exactly the headings and clauses whose numbers it has in brackets.
pub spec fn refers_as_written(entries: [Entry], text: [u8], references: [Size]) -> Bool {
  every at, target in entries {
    references.has(at) == (target.kind is :heading | :clause(_) and cites(text, target.number))
  }
}

pub spec fn could_be_number(word: [u8]) -> Bool {
  every byte in word { byte is '0'..='9' | 'A'..='Z' | '.' }
}
