// Sorts a draft's clauses into the lists that the page shows.
import text_search
import unicode
import ../draft/brackets
import ../draft/word_finder
import ../rules/shortlist { Finding }
import ../rules/standard { Entry, Force, Standard }

pub table Verdict | label: Str       | title: Str        | force: Force? {
  obligation      | "Obligation"     | "Obligations"     | :obligation
  recommendation  | "Recommendation" | "Recommendations" | :recommendation
  permission      | "Permission"     | "Permissions"     | :permission
  excluded        | "Doesn't apply"  | "Left out"        | none
}

pub table verdict_for(force: Force) -> Verdict {
  :obligation     => :obligation
  :recommendation => :recommendation
  :permission     => :permission
}

claim every force: Force { verdict_for(force).force == some(force) }

// Whether this is how a shortlist files a clause.
pub spec fn is_verdict(findings: [Finding], at: Size, verdict: Verdict) -> Bool {
  if verdict.force is some(force) {
    any finding in findings { finding.at == at and finding.force == force }
  } else {
    every finding in findings { finding.at != at }
  }
}

// Gives each entry's verdict. Only a clause has one.
pub fn verdicts(standard: Standard, findings: [Finding]) -> List<Verdict?> {
  claim result.size == standard.entries.size
  claim every at, entry in standard.entries {
    if result[at] is some(verdict) {
      is_verdict(findings, at, verdict)
    } else {
      entry.kind is not :clause(_)
    }
  }

  // A note, an example or a heading gets one only from a finding, and a shortlist has none of
  // those.
  claim every at, entry in standard.entries {
    entry.kind is :clause(_) or result[at] is none or any finding in findings { finding.at == at }
  }

  var found: List<Verdict?> =
    standard.entries.map(entry => if entry.is_clause() { some(Verdict.excluded) } else { none })
  for finding in findings { found[finding.at] = verdict_for(finding.force) }
  found
}

pub data Section { key at: Size, clauses: List<Size> }

// Groups clauses under their top sections.
pub fn sections(standard: Standard, clauses: [Size]) -> List<Section> {
  var groups = Map<Size, List<Size>>()
  for at in clauses { groups.get_or_insert(standard.lineage(at)[0], []).push(at) }
  groups.map((at, members) => Section { at, clauses: members })
}

// Each term has to fit the clause or a heading over it.
pub fn matches(standard: Standard, at: Size, search: Str) -> Bool {
  terms(search).all(term => standard.lineage(at).any(above => fits(standard.entries[above], term)))
}

// An annex's letter is kept as a small one.
type Term = word(Text) | annex(letter: Text)

// “Annex” and its letter are one term, since the letter alone is in almost any clause.
fn terms(search: Str) -> List<Term> {
  var found = List<Term>()
  for word in unicode.words(search) {
    letter = word.trim_suffix(":").lower_ascii()
    if letter.bytes is ['a'..='z'] and found.last() is some(:word(last)) and says_annex(last) {
      found[found.size - 1] = :annex(letter)
    } else {
      found.push(:word(word))
    }
  }

  found
}

fn says_annex(word: Str) -> Bool { word.equals_no_case_ascii("annex") }

// A word is an entry's number or is in its text, so "5.2" finds that section, and also the clauses
// that refer to it. A heading is printed both with a pointer's brackets and without them.
fn fits(entry: Entry, term: Term) -> Bool {
  text = brackets.plain(entry.text)
  match term {
    :word(word) => text_search.equals_no_case(entry.number, word)
      or text_search.contains(text, word)
      or (entry.kind is :heading and text_search.contains(entry.text, word))
      or (entry.is_annex() and says_annex(word))
    :annex(letter) => entry.number.equals_no_case_ascii(letter)
      or word_finder.find(text, ["annex"]).any(it => word_finder.is_next(text, it.end, letter))
  }
}
