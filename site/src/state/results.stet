// What follows from the draft and the choices.
import ../reports/listing { Verdict }
import ../rules/impact { Impact }
import ../rules/product { Product }
import ../rules/shortlist { Finding }
import ./choices
import ./document

pub live findings = shortlist.find(document.standard, choices.product)

pub live verdicts = listing.verdicts(document.standard, @findings)

// Only the unticked features have one.
pub live impacts: Map<Text, Impact> = {
  unticked = document.standard.preface.features.filter(it => not choices.product.has(it.id))
  Map.of(unticked, it => (it.id, impact.of_ticking(document.standard, choices.product, it.id)))
}

// How many obligations each class has, with the features that are ticked now.
pub live class_totals: Map<Text, Int> = Map.of(document.standard.preface.classes, class => {
  found = shortlist.find(document.standard, Product { ..choices.product, class: class.id })
  (class.id, Int(found.count(finding => finding.force is :obligation)))
})

pub live clause_count = document.standard.entries.count(entry => entry.is_clause())

pub fn clauses(verdict: Verdict) -> List<Size> {
  document.standard.clauses().filter(at => @verdicts[at] == verdict)
}

pub fn finding(at: Size) -> Finding? { @findings.first_where(it => it.at == at) }

pub fn count_applying(among: [Size]) -> Int { among.count(at => @verdicts[at] != :excluded) }
