// The order of a checklist, in which a test's steps come under the clause that calls for it.
import ./chains
import ./meaning { comes_down, is_within }
import ./nesting { Calls }
import ./product { Product }
import ./shortlist { Finding }
import ./standard { Force, Standard }

// The caller is the position of the row that this one is a step of.
pub data Row { finding: Finding, depth: Int, caller: Size? }

spec fn is_test_step(standard: Standard, at: Size) -> Bool {
  require at < standard.entries.size

  any above, entry in standard.entries { entry.is_by_reference and is_within(standard, at, above) }
}

spec fn calls_for(standard: Standard, product: Product, clause: Finding, step: Finding) -> Bool {
  clause.at < standard.entries.size
    and step.at < standard.entries.size
    and clause.force == step.force
    and is_test_step(standard, step.at)
    and any target in standard.entries[clause.at].references {
      comes_down(standard, product, target, step.at)
    }
}

spec fn is_in_order(findings: [Finding]) -> Bool {
  every later in 0..findings.size {
    every earlier in 0..later { findings[earlier].at < findings[later].at }
  }
}

// The part of a checklist that has one verdict.
pub fn rows(standard: Standard, product: Product, findings: [Finding], force: Force) -> List<Row> {
  proved require is_in_order(findings)
  claim terminates

  // No clause is lost, and each keeps its verdict and its reasons.
  claim every finding in findings {
    finding.force != force or any row in result { row.finding == finding }
  }

  claim every row in result { row.finding.force == force and findings.has(row.finding) }

  // Nobody is sent to do a test twice.
  claim every later in 0..result.size {
    every earlier in 0..later { result[earlier].finding.at != result[later].finding.at }
  }

  // The steps of one clause are in the draft's order, and so are the rows that are under none.
  claim every later in 0..result.size {
    every earlier in 0..later {
      if result[earlier].caller == result[later].caller {
        result[earlier].finding.at < result[later].finding.at
      }
    }
  }

  // A row's caller is the first row above it that calls for it, if there is one.
  claim every i, row in result {
    (if row.caller is some(caller) {
      caller < i and calls_for(standard, product, result[caller].finding, row.finding)
    })
      and every above in 0..i {
        if calls_for(standard, product, result[above].finding, row.finding) {
          row.caller is some(caller) and caller <= above
        }
      }
  }

  // A step is one level under its caller, and only that clause's other steps and theirs come
  // between.
  claim every i, row in result {
    if row.caller is some(caller) {
      caller < i
        and row.depth == result[caller].depth + 1
        and every between in caller + 1..i { result[between].depth >= row.depth }
    } else {
      row.depth == 0
    }
  }

  listed = findings.filter(finding => finding.force == force)
  targets = listed.map(finding => standard.entries[finding.at].references)
  members = steps_by_entrance(standard, product, listed)
  lines = Calls { targets, members }.nest()
  prove is_in_order(listed)
  prove every later in 0..lines.size {
    every earlier in 0..later { lines[earlier].item != lines[later].item }
  }

  lines.map(line => Row { finding: listed[line.item], depth: line.depth, caller: line.caller })
}

// For each row of one verdict's part, the other rows that it calls for and that aren't its steps.
pub fn steps_elsewhere(standard: Standard, product: Product, part: [Row]) -> List<List<Size>> {
  proved require every row in part {
    row.finding.at < standard.entries.size and row.finding.force == part[0].finding.force
  }

  claim result.size == part.size

  // Every step that a clause calls for is straight under it or named, and nothing else is named.
  claim every i, row in part {
    every step: Size {
      result[i].has(step)
        == (step < part.size
          and step != i
          and part[step].caller != i
          and calls_for(standard, product, row.finding, part[step].finding))
    }
  }

  // They're named once each, in the draft's order.
  claim every steps in result {
    every later in 0..steps.size {
      every earlier in 0..later {
        steps[earlier] != steps[later]
          and part[steps[earlier]].finding.at <= part[steps[later]].finding.at
      }
    }
  }

  members = steps_by_entrance(standard, product, part.map(row => row.finding))
  List.filled_by(part.size, i => {
    called = members_of(members, standard.entries[part[i].finding.at].references)
    in_draft_order(part, called.filter(step => step != i and part[step].caller != i))
  })
}

fn members_of(members: [List<Size>], groups: [Size]) -> List<Size> {
  require every group in groups { group < members.size }
  claim every item: Size {
    result.has(item) == any group in groups { members[group].has(item) }
  }

  groups.flat_map(group => members[group])
}

// A clause may refer both to a step and to its heading, so repeats are dropped.
fn in_draft_order(part: [Row], steps: [Size]) -> List<Size> {
  require every step in steps { step < part.size }
  claim every step: Size { result.has(step) == steps.has(step) }
  claim every later in 0..result.size {
    every earlier in 0..later {
      result[earlier] != result[later]
        and part[result[earlier]].finding.at <= part[result[later]].finding.at
    }
  }

  Set.of(steps).keys().sorted_by(step => part[step].finding.at)
}

// For each entry, the steps that a reference to it calls for, by their positions in `listed`.
fn steps_by_entrance(standard: Standard, product: Product, listed: [Finding]) -> List<List<Size>> {
  require every finding in listed { finding.at < standard.entries.size }
  claim result.size == standard.entries.size
  claim every entrance in 0..result.size {
    every item: Size {
      result[entrance].has(item)
        == (item < listed.size
          and is_test_step(standard, listed[item].at)
          and comes_down(standard, product, entrance, listed[item].at))
    }
  }

  links = chains.open_links(standard, product)
  var steps = List.filled(standard.entries.size, List<Size>())
  for item, finding in listed {
    invariant every entrance in 0..steps.size {
      every other: Size {
        steps[entrance].has(other)
          == (other < item
            and is_test_step(standard, listed[other].at)
            and comes_down(standard, product, entrance, listed[other].at))
      }
    }

    if not standard.lineage(finding.at).any(at => standard.entries[at].is_by_reference) { continue }
    entrances = chains.entrances(standard, product, links, finding.at)
    spec before = steps
    for done, entrance in entrances {
      invariant every at in 0..steps.size {
        every other: Size {
          steps[at].has(other)
            == (before[at].has(other) or (other == item and entrances[..done].has(at)))
        }
      }

      steps[entrance].push(item)
    }
  }

  steps
}
