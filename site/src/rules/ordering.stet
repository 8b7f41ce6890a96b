// The order of a checklist, in which a test's steps come under the clause that calls for it.
import ./chains
import ./nesting { Calls }
import ./product { Product }
import ./shortlist { Finding }
import ./standard { Force, Standard }

// The caller is the position of the row that this one is a step of.
pub data Row { finding: Finding, depth: Int, caller: Size? }

// The part of a checklist that has one verdict.
pub fn rows(standard: Standard, product: Product, findings: [Finding], force: Force) -> List<Row> {
  listed = findings.filter(finding => finding.force == force)
  targets = listed.map(finding => standard.entries[finding.at].references)
  members = steps_by_entrance(standard, product, listed)
  Calls { targets, members }.nest()
    .map(line => Row { finding: listed[line.item], depth: line.depth, caller: line.caller })
}

// For each entry, the steps that a reference to it calls for, by their positions in `listed`.
fn steps_by_entrance(standard: Standard, product: Product, listed: [Finding]) -> List<List<Size>> {
  links = chains.open_links(standard, product)
  var steps = List.filled(standard.entries.size, List<Size>())
  for item, finding in listed {
    if not standard.lineage(finding.at).any(at => standard.entries[at].is_by_reference) { continue }
    for entrance in chains.entrances(standard, product, links, finding.at) {
      steps[entrance].push(item)
    }
  }

  steps
}
