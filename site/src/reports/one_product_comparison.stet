// How two versions of a draft differ for one product. Clauses are matched by their numbers.
import fields
import ../rules/product { Product }
import ../rules/shortlist
import ../rules/standard { Standard }
import ./listing { Verdict }

pub data Change { number: Text, before: Text, after: Text }
pub Change is fields.Fields

// The verdict on each clause that applies, by its number.
pub fn outcome(standard: Standard, product: Product) -> Map<Text, Verdict> {
  Map.of(
    shortlist.find(standard, product),
    it => (standard.entries[it.at].number, listing.verdict_for(it.force)),
  )
}

pub fn between(before: Map<Text, Verdict>, after: Map<Text, Verdict>) -> List<Change> {
  numbers = before.keys() + after.keys().filter(number => not before.has(number))
  numbers
    .map(number => Change { number, before: label(before, number), after: label(after, number) })
    .filter(change => change.before != change.after)
}

fn label(verdicts: Map<Text, Verdict>, number: Str) -> Text {
  (verdicts.get(number) else Verdict.excluded).label
}
