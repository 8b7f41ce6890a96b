// Spots a note, an example or a waiver inside a clause, where its verb or its references would pass
// for the clause's own.
import ./specification {
  cuts_sentence, ends_sentence, has_no_label, has_no_reference_as_example,
  has_no_reference_called_example, has_no_stray_reference, is_titled_informative, is_verb,
  refers_at, says_at,
}
import ./word_finder { Span }

const labels: List<Str> = [
  "note", "notes", "footnote", "example", "examples", "remark", "remarks", "n.b", "informative",
]

// Such a word is an ordinary one only in small letters, straight after another word, and with no
// colon or dash to follow. So “It may note the time” has no label.
pub fn has_label(text: [u8]) -> Bool {
  claim result or has_no_label(text)

  // NB-IoT is a kind of radio.
  if word_finder.find(text, ["nb"]).any(word => text.get(word.end) != '-') { return true }
  word_finder.find(text, labels).any(word => {
    before = text[..word.start].last_where(byte => byte != ' ')
    after = text[word.end..].trim_start_chars(ascii_set(" 0123456789"))
    is_capital(text, word)
      or before is not some('a'..='z' | 'A'..='Z' | '0'..='9')
      or [":", "- ", "–", "—"].any(mark => after.starts_with(mark))
  })
}

// Whether a heading says that its section binds nobody. Release notes are a thing to be supplied.
pub fn is_informative_title(title: [u8]) -> Bool {
  claim result or not is_titled_informative(title)

  not word_finder.find(title, ["example", "examples", "informative", "remark", "remarks"])
      .is_empty()
    or word_finder.find(title, ["note", "notes"]).any(word => {
      word.start == 0 or not title[..word.start].lower_ascii().ends_with("release ")
    })
}

// Whether an aside such as “for example…” is a sentence of its own, or holds the clause's verb.
pub fn has_verb_in_aside(text: [u8]) -> Bool {
  asides = lead_ins(text)
  if not asides.is_empty() and calls_itself_an_example(text) { return true }
  if (asides + find_such_as(text)).any(it => runs_on_to_verb(text, it)) { return true }
  asides.any(lead_in => {
    // The comma in “for example, it shall” doesn't end the aside.
    rest = text[lead_in.end..].trim_start_chars(ascii_set(" ,."))
    aside = rest[..rest.find_in_or_end(ascii_set(",)"))]
    is_capital(text, lead_in) or not find_verbs(aside).is_empty()
  })
}

// As in “It shall, for example, be matt.” A permission binds nobody, so it may do that.
fn calls_itself_an_example(text: [u8]) -> Bool {
  verbs = word_finder.find(text, ["shall", "should"])
  word_finder.find_pairs(text, ["for"], ["example", "instance"]).any(aside => {
    is_last = text[aside.end..].is_empty() or text[aside.end] == '.'
    verbs.any(
      verb => verb.end <= aside.start
        and (is_last or not text[verb.end..aside.start].any(word_finder.is_letter))
    )
  })
}

// Whether an aside is still open at the next verb, however many commas it has had.
fn runs_on_to_verb(text: [u8], lead_in: Span) -> Bool {
  verb = find_verbs(text).first_where(it => it.start >= lead_in.end) else return false
  (before, between) = (text[..lead_in.start], text[lead_in.end..verb.start])
  if depth(before) > 0 { return depth(between) >= 0 }

  // An aside that begins a statement is all of that statement.
  opening = (before.strip_suffix("as ") else before).trim_end_chars(ascii_set(" ,"))
  if [";", ":", ".", " and", " but", " so"].any(mark => opening.ends_with(mark)) { return true }

  // After the clause's own verb, a second one is the clause's only in a statement of its own.
  if find_verbs(before).is_empty() { return false }
  joint = word_finder.find(between, ["that", "which", "who", "where"]).last()?.end else 0
  word_finder.find(between[joint..], ["and", "but"]).is_empty()
    and not between[joint..].has(';')
    and not has_full_stop(text, lead_in.end + joint, verb.start)
}

// How many more parentheses are opened than closed.
fn depth(text: [u8]) -> Int {
  text.count(byte => byte == '(') - text.count(byte => byte == ')')
}

// Whether a reference is only given as an example. That ends at the next verb, so “A part such as a
// lid shall meet [2]” has a reference of its own.
pub fn has_reference_in_aside(text: [u8]) -> Bool {
  claim result or has_no_reference_as_example(text)
  claim result or has_no_reference_called_example(text)

  if not text.has('[') { return false }
  if calls_reference_an_example(text) { return true }
  word_finder.find(text, ["example", "examples"]).any(it => refers_before_verb(text, it.start))
    or lead_ins(text).any(it => refers_before_verb(text, it.start))
    or find_such_as(text).any(it => refers_before_verb(text, it.start))
}

fn refers_before_verb(text: [u8], start: Size) -> Bool {
  claim result or every bracket in start..text.size {
    if text[bracket] == '[' {
      text[bracket..].starts_with("[see ") or any verb in start..bracket { is_verb(text, verb) }
    }
  }

  end = find_verbs(text).first_where(verb => verb.start >= start)?.start else text.size
  find_references(text).any(bracket => start <= bracket < end)
}

// “[2], for example” is an example, but “[2] under any load, for example a lamp” isn't.
fn calls_reference_an_example(text: [u8]) -> Bool {
  claim result or has_no_reference_called_example(text)

  instances =
    word_finder.find(text, ["instance"]).filter(word => text[..word.start].ends_with("for "))
  (word_finder.find(text, ["example", "examples"]) + instances).any(word => {
    not introduces_example(text, word)
      and find_references(text).any(bracket => bracket < word.start)
  })
}

fn introduces_example(text: [u8], word: Span) -> Bool {
  before = text[..word.start]
  (before.ends_with(", for ") or before.ends_with("(for "))
    and text[word.end..] is [' ', 'a'..='z' | 'A'..='Z', ..]
}

// Whether a reference is in a part of a sentence that asks for nothing, as in “Some makers use [2]”
// or “…, but need not meet [2]”.
pub fn has_stray_reference(text: [u8]) -> Bool {
  claim result or has_no_stray_reference(text)

  if not text.has('[') { return false }
  (verbs, cuts) = (find_verbs(text), find_cuts(text))
  find_references(text).any(bracket => {
    // If any verb is in its part, the nearest on one side is.
    before = verbs.last_where(verb => verb.start < bracket)
    after = verbs.first_where(verb => verb.start > bracket)
    [before, after].all(nearest => {
      verb = nearest else return true
      is_parted(text, cuts, min(verb.start, bracket), max(verb.start, bracket))
    })
  })
}

fn is_parted(text: [u8], cuts: [Size], start: Size, end: Size) -> Bool {
  claim result or every at in start..end { not ends_sentence(text, at) and not cuts.has(at) }

  cuts.any(cut => start <= cut < end) or has_full_stop(text, start, end)
}

// Where each new part of a sentence begins.
fn find_cuts(text: [u8]) -> List<Size> {
  claim every at in 0..text.size {
    if cuts_sentence(text, at) { result.has(at) }
  }

  waivers =
    word_finder.find(text, ["need"]).filter(need => word_finder.is_next(text, need.end, "not"))
  find_semicolons(text)
    + (word_finder.find(text, ["but", "except"]) + waivers).map(word => word.start)
}

fn find_semicolons(text: [u8]) -> List<Size> {
  claim every at in 0..text.size {
    if text[at] == ';' { result.has(at) }
  }

  var found = List<Size>()
  for at, byte in text {
    if byte == ';' { found.push(at) }
  }

  found
}

// The stops in “2.1” and “approx. 5 V” end no sentence.
fn has_full_stop(text: [u8], start: Size, end: Size) -> Bool {
  claim result or every at in start..end { not ends_sentence(text, at) }

  for at in start..end {
    if text[at] is not '.' | '!' | '?' { continue }
    rest = text[at + 1..]
    next =
      rest.find_where(byte => word_finder.is_letter(byte) or byte is '0'..='9' | '[') else continue
    if next > 0 and rest[next] is 'A'..='Z' | '[' { return true }
  }

  false
}

// Where each reference's bracket opens.
fn find_references(text: [u8]) -> List<Size> {
  claim every at: Size { result.has(at) == refers_at(text, at) }

  var brackets = List<Size>()
  for at in 0..text.size {
    invariant every done: Size { brackets.has(done) == (done < at and refers_at(text, done)) }

    if text[at] == '[' and not text[at..].starts_with("[see ") { brackets.push(at) }
  }

  brackets
}

fn lead_ins(text: [u8]) -> List<Span> {
  claim every at in 0..text.size {
    if says_at(text, at, "e.g") {
      any it in result { it.start == at }
    }
  }

  word_finder.find(text, ["e.g", "e. g", "eg"])
    + word_finder.find_pairs(text, ["for"], ["example", "instance"])
    + word_finder.find_pairs(text, ["an"], ["example"])
    + word_finder.find_pairs(text, ["note", "noted"], ["that"])
    + word_finder.find_pairs(text, ["please"], ["note"])
}

fn find_such_as(text: [u8]) -> List<Span> { word_finder.find_pairs(text, ["such"], ["as"]) }

fn find_verbs(text: [u8]) -> List<Span> {
  claim every verb in result { verb.start < text.size and is_verb(text, verb.start) }

  word_finder.find(text, ["shall", "should", "may"]).filter(word => not word.is_month(text))
}

fn is_capital(text: [u8], word: Span) -> Bool { text[word.start] is 'A'..='Z' }
