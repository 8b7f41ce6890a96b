// What follows from the draft and the choices.
import ../rules/impact { Impact }
import ../rules/shortlist
import ../rules/standard { Force }
import ./choices
import ./document

pub live findings = shortlist.find(document.standard, choices.product)

// Only the unticked features have one.
pub live impacts: Map<Text, Impact> = {
  unticked = document.standard.preface.features.filter(it => not choices.product.has(it.id))
  Map.of(unticked, it => (it.id, impact.of_ticking(document.standard, choices.product, it.id)))
}

pub live clause_count = document.standard.entries.count(entry => entry.is_clause())

pub fn count(force: Force) -> Int { @findings.count(finding => finding.force == force) }
