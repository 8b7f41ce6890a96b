// Sorts a draft's clauses into the lists that the page shows.
import ../rules/shortlist { Finding, files_as }
import ../rules/standard { Force, Standard }

pub table Verdict | label: Str       | title: Str        | force: Force? {
  obligation      | "Obligation"     | "Obligations"     | :obligation
  recommendation  | "Recommendation" | "Recommendations" | :recommendation
  permission      | "Permission"     | "Permissions"     | :permission
  excluded        | "Doesn't apply"  | "Left out"        | none
}

pub table verdict_for(force: Force) -> Verdict {
  :obligation     => :obligation
  :recommendation => :recommendation
  :permission     => :permission
}

claim every force: Force { verdict_for(force).force == some(force) }

// Gives each entry's verdict. Only a clause has one.
pub fn verdicts(standard: Standard, findings: [Finding]) -> List<Verdict?> {
  claim result.size == standard.entries.size
  claim every at, entry in standard.entries {
    if result[at] is some(verdict) {
      files_as(findings, at, verdict.force)
    } else {
      entry.kind is not :clause(_)
    }
  }

  // A note, an example or a heading gets one only from a finding, and a shortlist has none of
  // those.
  claim every at, entry in standard.entries {
    entry.kind is :clause(_) or result[at] is none or any finding in findings { finding.at == at }
  }

  var found: List<Verdict?> =
    standard.entries.map(entry => if entry.is_clause() { some(Verdict.excluded) } else { none })
  for finding in findings { found[finding.at] = verdict_for(finding.force) }
  found
}

pub data Section { key at: Size, clauses: List<Size> }

// Groups clauses under their top sections.
pub fn sections(standard: Standard, clauses: [Size]) -> List<Section> {
  var groups = Map<Size, List<Size>>()
  for at in clauses { groups.get_or_insert(standard.lineage(at)[0], []).push(at) }
  groups.map((at, members) => Section { at, clauses: members })
}
