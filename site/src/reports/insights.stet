// What a committee would want to know beyond a clause's one chain.
import ../rules/chains
import ../rules/product { Product }
import ../rules/search { Graph }
import ../rules/shortlist { Finding }
import ../rules/standard { Feature, Standard }
import ./listing { Verdict }
import ./reasons

// The listed clauses, off this one's chain, whose references would also bring it in.
pub fn other_referrers(
  standard: Standard,
  product: Product,
  findings: [Finding],
  subject: Finding,
) -> List<Size> {
  var entrances = List<Size>()
  for at in reverse standard.lineage(subject.at) {
    entrances.push(at)

    // A reference can enter here, but one that enters higher up couldn't come down this far.
    entry = standard.entries[at]
    if entry.is_by_reference or not entry.covers(product) { break }
  }

  findings.map(finding => finding.at).filter(at => {
    not subject.chain.has(at) and standard.entries[at].references.any(to => entrances.has(to))
  })
}

// The shortest way from a listed clause back to itself, among the entries that apply.
pub fn circle(standard: Standard, product: Product, at: Size) -> List<Size>? {
  links = chains.open_links(standard, product)
  is_open = chains.applying(standard, product, links)
  way_back = Graph { links, is_open, starts: links[at] }.paths()[at]
  if way_back.is_empty() { none } else { [at] + way_back }
}

pub data Lever { feature: Feature, verdict: Verdict }

// Each feature that would change a clause's verdict, if it alone were ticked or unticked.
pub fn levers(standard: Standard, product: Product, at: Size) -> List<Lever> {
  now = verdict_on(standard, product, at)
  standard.preface.features
    .map(feature => Lever {
      feature,
      verdict: verdict_on(standard, product.toggled(feature.id), at),
    })
    .filter(lever => lever.verdict != now)
}

fn verdict_on(standard: Standard, product: Product, at: Size) -> Verdict {
  finding = shortlist.find(standard, product).first_where(it => it.at == at) else return :excluded
  listing.verdict_for(finding.force)
}

// The obligations that are the most references away, with only one from any top section.
pub fn easy_to_miss(standard: Standard, findings: [Finding], limit: Size) -> List<Size> {
  remote = findings
    .filter(finding => finding.force is :obligation and count_references(standard, finding) > 0)
    .sorted_by(finding => -count_references(standard, finding))
  var picks = listing.sections(standard, remote.map(it => it.at)).map(it => it.clauses[0])
  picks.truncate(limit)
  picks
}

pub fn count_references(standard: Standard, finding: Finding) -> Int {
  reasons.steps(standard, finding.chain).count(step => step.link is :reference)
}
