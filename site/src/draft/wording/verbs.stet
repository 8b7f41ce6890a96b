// Reads how firmly a clause binds. It fails where the verb alone would understate what the clause
// asks, as in “No product may…”.
import ../../rules/standard { Force }
import ../specification { is_in_phrase, is_negative, is_verb, is_worded_as, says, says_at }
import ../word_finder { Span }
import ./flaws { Flaw }

// A word is cut at its apostrophe, so “mustn't” is found as “mustn”.
const demands: List<Str> = [
  "must", "mustn", "shan", "shouldn", "ought", "mandatory", "compulsory", "obligatory", "forbidden",
  "prohibited", "banned", "disallowed",
]

const negatives: List<Str> = [
  "no", "not", "never", "nor", "neither", "none", "nothing", "nobody", "nowhere",
]

const negative_verbs: List<Str> = [
  "cannot", "can't", "can’t", "won't", "won’t", "mayn", "don", "doesn", "isn", "aren",
]

const auxiliaries: List<Str> = [
  "is", "are", "was", "were", "has", "have", "do", "does", "can", "will",
]

// After “that”, these go with the negative word, as in “that at no time”.
const non_verbs: List<Str> = [
  "at", "by", "in", "on", "under", "almost", "even", "then", "now", "also",
]

const conjunctions: List<Str> = ["if", "when", "where", "unless"]
const pronouns: List<Str> = ["that", "which", "who"]

// Where the verbs of these forces stand. With just its first letter in capitals, May is the month.
pub fn find(text: [u8], forces: [Force] = Force.all) -> List<Span> {
  claim every verb in result {
    verb.start < text.size
      and is_verb(text, verb.start)
      and any it in forces { says_at(text, verb.start, it.verb) }
  }

  claim every it in forces {
    if it is not :permission and says(text, it.verb) { not result.is_empty() }
  }

  word_finder.find(text, forces.map(it => it.verb))
    .filter(word => text[word.start..word.end] != "May".bytes)
}

pub fn force(text: Str) -> Force {
  claim if succeeds { is_worded_as(text, result) }

  // It doesn't keep that by refusing everything.
  claim if says(text, "shall") and not says(text, "should") and not says(text, "may") { succeeds }

  [found] =
    Force.all.filter(it => not find(text, forces: [it]).is_empty()) else fail Flaw.not_one_verb
  if found is not :obligation and find_demands(text).first() is some(word) {
    fail Flaw.demands(word.in_text(text))
  }

  if found is :permission {
    for word in find_limits(text) {
      if not only_qualifies(text, word) { fail Flaw.forbids(word.in_text(text)) }
    }
  }

  found
}

fn find_demands(text: [u8]) -> List<Span> {
  claim if says(text, "must") { not result.is_empty() }

  word_finder.find(text, demands)
    + word_finder.find_pairs(text, ["has", "have", "need", "needs", "required", "obliged"], ["to"])
    + word_finder.find_pairs(text, ["not", "never"], ["allowed", "permitted"])
}

// The words that can turn “may” into a ban. The “only” of “read-only” isn't one.
fn find_limits(text: [u8]) -> List<Span> {
  claim every at in 0..text.size {
    if is_negative(text, at) {
      any it in result { it.start == at }
    }
  }

  word_finder.find(text, negatives + negative_verbs)
    + word_finder.find(text, ["only", "solely", "exclusively"])
      .filter(word => word.start < 2 or text[word.start - 1] != '-' or text[word.start - 2] == ' ')
}

// Whether such a word just says when or to what a permission applies, as in “if no sound is kept”
// and “statistics that identify no household”.
fn only_qualifies(text: [u8], limit: Span) -> Bool {
  claim if result { is_in_phrase(text, limit.start) }

  opener = word_finder.find(text, conjunctions + pronouns)
      .last_where(word => word.end <= limit.start)
    else return false
  between = text[opener.end..limit.start]
  if between.any(byte => byte != ' ' and not word_finder.is_letter(byte))
      or word_finder.find(text, ["may", "and", "but"])
        .any(it => opener.end <= it.start < limit.start) {
    return false
  }

  // “It may if wet not glow” hasn't come to its main verb yet.
  if word_finder.find_pairs(text, ["may"], conjunctions).any(it => it.end == opener.end) {
    return false
  }

  // A later “may” has to be outside the phrase, which it isn't in “…ensures that no product may”.
  may = find(text, forces: [:permission]).first_where(word => word.start >= limit.end)
    else return true
  if word_finder.find(text, conjunctions).has(opener) {
    (_, some(subject)) = text[limit.end..may.start].cut_last(',') else return false
    return belongs_to_phrase(text, opener, limit) or is_whole_subject(subject)
  }

  [verb] = between.lower_ascii().words().list() else return false
  is_adverb = verb.ends_with("ly") and not verb.ends_with("ply")
  not is_adverb and word_finder.find(verb, non_verbs).is_empty()
}

// As in “if no…”, “if it is not…” and “if it cannot…”. Elsewhere the word could begin the subject
// of “may”, as it does in “Where fitted no cover, lid or door may”.
fn belongs_to_phrase(text: [u8], opener: Span, limit: Span) -> Bool {
  before = text[opener.end..limit.start].trim()
  before.is_empty()
    or word_finder.find(before, auxiliaries).any(word => word.end == before.size)
    or word_finder.find(text, negative_verbs).has(limit)
}

// Whether the words between a comma and “may” are all of its subject, and not the end of a list.
fn is_whole_subject(subject: [u8]) -> Bool {
  word_finder.find(subject.trim(), ["it", "its", "they", "the", "a", "an"])
      .any(word => word.start == 0)
    and word_finder.find(subject, ["and", "or", "nor"]).is_empty()
}
