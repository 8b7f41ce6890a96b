// Which clauses match what's typed in the search box.
import text_search
import unicode
import ../draft/brackets
import ../draft/word_finder
import ../rules/standard { Entry, Standard }

// Each term has to fit the clause or a heading over it.
pub fn matches(standard: Standard, at: Size, search: Str) -> Bool {
  terms(search).all(term => standard.lineage(at).any(above => fits(standard.entries[above], term)))
}

// An annex's letter is kept as a small one.
type Term = word(Text) | annex(letter: Text)

// “Annex” and its letter are one term, since the letter alone is in almost any clause.
fn terms(search: Str) -> List<Term> {
  var found = List<Term>()
  for word in unicode.words(search) {
    letter = word.trim_suffix(":").lower_ascii()
    if letter.bytes is ['a'..='z'] and found.last() is some(:word(last)) and says_annex(last) {
      found[found.size - 1] = :annex(letter)
    } else {
      found.push(:word(word))
    }
  }

  found
}

fn says_annex(word: Str) -> Bool { word.equals_no_case_ascii("annex") }

// A word is an entry's number or is in its text, so "5.2" finds that section, and also the clauses
// that refer to it. A heading is printed both with a pointer's brackets and without them.
fn fits(entry: Entry, term: Term) -> Bool {
  text = brackets.plain(entry.text)
  match term {
    :word(word) => text_search.equals_no_case(entry.number, word)
      or text_search.contains(text, word)
      or (entry.kind is :heading and text_search.contains(entry.text, word))
      or (entry.is_annex() and says_annex(word))
    :annex(letter) => entry.number.equals_no_case_ascii(letter)
      or word_finder.find(text, ["annex"]).any(it => word_finder.is_next(text, it.end, letter))
  }
}
