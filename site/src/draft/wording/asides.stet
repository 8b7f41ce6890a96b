// Spots a note or an example inside a clause, where its verb or its references would pass for the
// clause's own.
import ../brackets
import ../specification {
  has_no_label, has_no_reference_as_example, has_no_reference_called_example, is_verb, says_at,
}
import ../word_finder { Span }
import ./sentences
import ./verbs

const labels: List<Str> = [
  "note", "notes", "footnote", "example", "examples", "remark", "remarks", "n.b", "informative",
]

// Such a word is an ordinary one only in small letters, straight after another word, and with no
// colon or dash to follow. So “It may note the time” has no label.
pub fn has_label(text: [u8]) -> Bool {
  claim result or has_no_label(text)

  // NB-IoT is a kind of radio.
  if word_finder.find(text, ["nb"]).any(word => text.get(word.end) != '-') { return true }
  word_finder.find(text, labels).any(word => {
    before = text[..word.start].last_where(byte => byte != ' ')
    after = text[word.end..].trim_start_chars(ascii_set(" 0123456789"))
    is_capital(text, word)
      or before is not some('a'..='z' | 'A'..='Z' | '0'..='9')
      or [":", "- ", "–", "—"].any(mark => after.starts_with(mark))
  })
}

// Whether an aside such as “for example…” is a sentence of its own, or holds the clause's verb.
pub fn has_verb_in_aside(text: [u8]) -> Bool {
  asides = lead_ins(text)
  if not asides.is_empty() and calls_itself_an_example(text) { return true }
  if (asides + find_such_as(text)).any(it => runs_on_to_verb(text, it)) { return true }
  asides.any(lead_in => {
    // The comma in “for example, it shall” doesn't end the aside.
    rest = text[lead_in.end..].trim_start_chars(ascii_set(" ,."))
    aside = rest[..rest.find_in_or_end(ascii_set(",)"))]
    is_capital(text, lead_in) or not verbs.find(aside).is_empty()
  })
}

// As in “It shall, for example, be matt.” A permission binds nobody, so it may do that.
fn calls_itself_an_example(text: [u8]) -> Bool {
  binding = verbs.find(text, forces: [:obligation, :recommendation])
  word_finder.find_pairs(text, ["for"], ["example", "instance"]).any(aside => {
    is_last = text[aside.end..].is_empty() or text[aside.end] == '.'
    binding.any(
      verb => verb.end <= aside.start
        and (is_last or not text[verb.end..aside.start].any(word_finder.is_letter))
    )
  })
}

// Whether an aside is still open at the next verb, however many commas it has had.
fn runs_on_to_verb(text: [u8], lead_in: Span) -> Bool {
  verb = verbs.find(text).first_where(it => it.start >= lead_in.end) else return false
  (before, between) = (text[..lead_in.start], text[lead_in.end..verb.start])
  if depth(before) > 0 { return depth(between) >= 0 }

  // An aside that begins a statement is all of that statement.
  opening = (before.strip_suffix("as ") else before).trim_end_chars(ascii_set(" ,"))
  if [";", ":", ".", " and", " but", " so"].any(mark => opening.ends_with(mark)) { return true }

  // After the clause's own verb, a second one is the clause's only in a statement of its own.
  if verbs.find(before).is_empty() { return false }
  joint = word_finder.find(between, ["that", "which", "who", "where"]).last()?.end else 0
  word_finder.find(between[joint..], ["and", "but"]).is_empty()
    and not between[joint..].has(';')
    and not sentences.has_full_stop(text, lead_in.end + joint, verb.start)
}

// How many more parentheses are opened than closed.
fn depth(text: [u8]) -> Int {
  text.count(byte => byte == '(') - text.count(byte => byte == ')')
}

// Whether a reference is only given as an example. That ends at the next verb, so “A part such as a
// lid shall meet [2]” has a reference of its own.
pub fn has_reference_in_aside(text: [u8]) -> Bool {
  claim result or has_no_reference_as_example(text)
  claim result or has_no_reference_called_example(text)

  if not text.has('[') { return false }
  if calls_reference_an_example(text) { return true }
  word_finder.find(text, ["example", "examples"]).any(it => refers_before_verb(text, it.start))
    or lead_ins(text).any(it => refers_before_verb(text, it.start))
    or find_such_as(text).any(it => refers_before_verb(text, it.start))
}

fn refers_before_verb(text: [u8], start: Size) -> Bool {
  claim result or every bracket in start..text.size {
    if text[bracket] == '[' {
      text[bracket..].starts_with("[see ") or any verb in start..bracket { is_verb(text, verb) }
    }
  }

  end = verbs.find(text).first_where(verb => verb.start >= start)?.start else text.size
  brackets.find_references(text).any(bracket => start <= bracket < end)
}

// “[2], for example” is an example, but “[2] under any load, for example a lamp” isn't.
fn calls_reference_an_example(text: [u8]) -> Bool {
  claim result or has_no_reference_called_example(text)

  instances =
    word_finder.find(text, ["instance"]).filter(word => text[..word.start].ends_with("for "))
  (word_finder.find(text, ["example", "examples"]) + instances).any(word => {
    not introduces_example(text, word)
      and brackets.find_references(text).any(bracket => bracket < word.start)
  })
}

fn introduces_example(text: [u8], word: Span) -> Bool {
  before = text[..word.start]
  (before.ends_with(", for ") or before.ends_with("(for "))
    and text[word.end..] is [' ', 'a'..='z' | 'A'..='Z', ..]
}

fn lead_ins(text: [u8]) -> List<Span> {
  claim every at in 0..text.size {
    if says_at(text, at, "e.g") {
      any it in result { it.start == at }
    }
  }

  word_finder.find(text, ["e.g", "e. g", "eg"])
    + word_finder.find_pairs(text, ["for"], ["example", "instance"])
    + word_finder.find_pairs(text, ["an"], ["example"])
    + word_finder.find_pairs(text, ["note", "noted"], ["that"])
    + word_finder.find_pairs(text, ["please"], ["note"])
}

fn find_such_as(text: [u8]) -> List<Span> { word_finder.find_pairs(text, ["such"], ["as"]) }

fn is_capital(text: [u8], word: Span) -> Bool { text[word.start] is 'A'..='Z' }
