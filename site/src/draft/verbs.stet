// Reads how firmly a clause binds. It fails where the verb alone would understate what the clause
// asks, as in “No product may…”.
import ../rules/standard { Force }
import ./reading { is_in_phrase, is_negative, is_worded_as, says, says_at }
import ./words { Span }

pub type Doubt = not_one_verb | demands(word: Text) | forbids(word: Text)

// A word is cut at its apostrophe, so “mustn't” is found as “mustn”.
const demands: List<Str> = [
  "must", "mustn", "shan", "shouldn", "ought", "mandatory", "compulsory", "obligatory", "forbidden",
  "prohibited", "banned", "disallowed",
]

const negatives: List<Str> = [
  "no", "not", "never", "nor", "neither", "none", "nothing", "nobody", "nowhere", "cannot", "can't",
  "can’t", "won't", "won’t", "mayn", "don", "doesn", "isn", "aren",
]

const conjunctions: List<Str> = ["if", "when", "where", "unless"]
const pronouns: List<Str> = ["that", "which", "who"]

pub fn force(text: Str) -> Force {
  claim if succeeds { is_worded_as(text, result) }

  // It doesn't keep that by refusing everything.
  claim if says(text, "shall") and not says(text, "should") and not says(text, "may") { succeeds }

  [found] = Force.all.filter(it => not find_verb(text, it).is_empty()) else fail Doubt.not_one_verb
  if found is not :obligation and find_demands(text).first() is some(word) {
    fail Doubt.demands(word.in_text(text))
  }

  if found is :permission {
    for word in find_limits(text) {
      if not only_qualifies(text, word) { fail Doubt.forbids(word.in_text(text)) }
    }
  }

  found
}

fn find_verb(text: [u8], force: Force) -> List<Span> {
  claim if force is :permission {
    result.is_empty() or says(text, "may")
  } else {
    result.is_empty() != says(text, force.verb)
  }

  words.find(text, [force.verb]).filter(word => not word.is_month(text))
}

fn find_demands(text: [u8]) -> List<Span> {
  claim if says(text, "must") { not result.is_empty() }

  words.find(text, demands)
    + words.find_pairs(text, ["has", "have", "need", "needs", "required", "obliged"], ["to"])
    + words.find_pairs(text, ["not", "never"], ["allowed", "permitted"])
}

// The words that can turn “may” into a ban. The “only” of “read-only” isn't one.
fn find_limits(text: [u8]) -> List<Span> {
  claim every at in 0..text.size {
    if is_negative(text, at) {
      any it in result { it.start == at }
    }
  }

  words.find(text, negatives) + words.find(text, ["only", "solely", "exclusively"])
    .filter(word => word.start < 2 or text[word.start - 1] != '-' or text[word.start - 2] == ' ')
}

// Whether such a word just says when or to what a permission applies, as in “if no sound is kept”
// and “statistics that identify no household”.
fn only_qualifies(text: [u8], limit: Span) -> Bool {
  claim if result { is_in_phrase(text, limit.start) }

  opener = words.find(text, conjunctions + pronouns).last_where(word => word.end <= limit.start)
    else return false
  between = text[opener.end..limit.start]
  if between.any(byte => byte != ' ' and not words.is_letter(byte))
      or words.find(text, ["may", "and", "but"]).any(it => opener.end <= it.start < limit.start) {
    return false
  }

  // “It may if wet not glow” hasn't come to its main verb yet.
  if words.find_pairs(text, ["may"], conjunctions).any(it => it.end == opener.end) { return false }

  // A later “may” has to be outside the phrase, which it isn't in “…ensures that no product may”.
  may = find_verb(text, :permission).first_where(word => word.start >= limit.end) else return true
  if words.find(text, conjunctions).has(opener) { return text[limit.end..may.start].has(',') }
  between.words().list().size == 1
    and words.find(between, ["at", "by", "in", "on", "under"]).is_empty()
}
