// What a committee would want to know beyond a clause's one chain.
import ../rules/chains
import ../rules/graph { Graph }
import ../rules/grounds
import ../rules/meaning { applies, comes_down, is_open_link }
import ../rules/product { Product }
import ../rules/shortlist { Finding, files_as }
import ../rules/standard { Feature, Standard }
import ./listing { Verdict }

// The listed clauses, off this one's chain, whose references would also bring it in.
pub fn other_referrers(
  standard: Standard,
  product: Product,
  findings: [Finding],
  subject: Finding,
) -> List<Size> {
  require subject.at < standard.entries.size
  claim every from in 0..standard.entries.size {
    result.has(from)
      == (findings.any(finding => finding.at == from)
        and not subject.chain.has(from)
        and any entrance in standard.entries[from].references {
          is_open_link(standard, product, from, entrance)
            and comes_down(standard, product, entrance, subject.at)
        })
  }

  links = chains.open_links(standard, product)
  entrances = chains.entrances(standard, product, links, subject.at)
  findings.map(finding => finding.at).filter(at => {
    not subject.chain.has(at)
      and standard.entries[at].references.any(to => entrances.has(to) and links[at].has(to))
  })
}

// The way begins with the entry after the clause, and ends back at it.
spec fn is_way_back(standard: Standard, product: Product, at: Size, way: [Size]) -> Bool {
  way.last() == some(at)
    and is_open_link(standard, product, at, way[0])
    and (every i in 1..way.size { is_open_link(standard, product, way[i - 1], way[i]) })
    and (every i in 0..way.size { applies(standard, product, way[i]) })
}

// The shortest way from a listed clause back to itself, among the entries that apply.
pub fn circle(standard: Standard, product: Product, at: Size) -> List<Size>? {
  claim terminates
  claim if result is some(round) {
    round.first() == some(at) and is_way_back(standard, product, at, round[1..])
  } else {
    every way: List<Size> { not is_way_back(standard, product, at, way) }
  }

  links = chains.open_links(standard, product)
  is_open = chains.applying(standard, product, links)
  way_back = Graph { links, is_open, starts: links[at] }.paths()[at]
  if way_back.is_empty() { none } else { [at] + way_back }
}

pub data Lever { feature: Feature, verdict: Verdict }

// Each feature that would change a clause's verdict, if it alone were ticked or unticked.
pub fn levers(standard: Standard, product: Product, at: Size) -> List<Lever> {
  claim every lever in result {
    files_as(shortlist.find(standard, product.toggled(lever.feature.id)), at, lever.verdict.force)
  }

  now = verdict_on(standard, product, at)
  standard.preface.features
    .map(feature => Lever {
      feature,
      verdict: verdict_on(standard, product.toggled(feature.id), at),
    })
    .filter(lever => lever.verdict != now)
}

fn verdict_on(standard: Standard, product: Product, at: Size) -> Verdict {
  claim files_as(shortlist.find(standard, product), at, result.force)

  finding = shortlist.find(standard, product).first_where(it => it.at == at) else return :excluded
  listing.verdict_for(finding.force)
}

// The obligations that are the most references away, with only one from any top section.
pub fn easy_to_miss(standard: Standard, findings: [Finding], limit: Size) -> List<Size> {
  remote = findings
    .filter(finding => finding.force is :obligation and count_references(standard, finding) > 0)
    .sorted_by(finding => -count_references(standard, finding))
  var picks = listing.sections(standard, remote.map(it => it.at)).map(it => it.clauses[0])
  picks.truncate(limit)
  picks
}

pub fn count_references(standard: Standard, finding: Finding) -> Int {
  grounds.links_of(standard, finding.chain).count(link => link.via is :reference)
}
