// The order of a checklist, in which a test's steps come under the clause that calls for it.
import ./chains
import ./meaning { comes_down, is_within }
import ./nesting { Calls }
import ./product { Product }
import ./shortlist { Finding }
import ./standard { Force, Standard }

// Rows name one another by their positions in one verdict's part.
pub data Row {
  finding: Finding,
  depth: Int,
  caller: Size?,          // The row that this one is a step of.
  elsewhere: List<Size>,  // The other rows that it calls for, and that aren't straight under it.
}

spec fn is_test_step(standard: Standard, at: Size) -> Bool {
  require at < standard.entries.size

  any above, entry in standard.entries { entry.is_by_reference and is_within(standard, at, above) }
}

spec fn calls_for(standard: Standard, product: Product, clause: Finding, step: Finding) -> Bool {
  clause.at < standard.entries.size
    and step.at < standard.entries.size
    and clause.force == step.force
    and is_test_step(standard, step.at)
    and any target in standard.entries[clause.at].references {
      comes_down(standard, product, target, step.at)
    }
}

spec fn is_in_order(findings: [Finding]) -> Bool {
  every later in 0..findings.size {
    every earlier in 0..later { findings[earlier].at < findings[later].at }
  }
}

// The part of a checklist that has one verdict.
pub fn rows(standard: Standard, product: Product, findings: [Finding], force: Force) -> List<Row> {
  proved require is_in_order(findings)
  claim terminates

  // No clause is lost, and each keeps its verdict and its reasons.
  claim every finding in findings {
    finding.force != force or any row in result { row.finding == finding }
  }

  claim every row in result { row.finding.force == force and findings.has(row.finding) }

  // Nobody is sent to do a test twice.
  claim every later in 0..result.size {
    every earlier in 0..later { result[earlier].finding.at != result[later].finding.at }
  }

  // The steps of one clause are in the draft's order, and so are the rows that are under none.
  claim every later in 0..result.size {
    every earlier in 0..later {
      if result[earlier].caller == result[later].caller {
        result[earlier].finding.at < result[later].finding.at
      }
    }
  }

  // A row's caller is the first row above it that calls for it, if there is one.
  claim every i, row in result {
    (if row.caller is some(caller) {
      caller < i and calls_for(standard, product, result[caller].finding, row.finding)
    })
      and every above in 0..i {
        if calls_for(standard, product, result[above].finding, row.finding) {
          row.caller is some(caller) and caller <= above
        }
      }
  }

  // A step is one level under its caller, and only that clause's other steps and theirs come
  // between.
  claim every i, row in result {
    if row.caller is some(caller) {
      caller < i
        and row.depth == result[caller].depth + 1
        and every between in caller + 1..i { result[between].depth >= row.depth }
    } else {
      row.depth == 0
    }
  }

  // Every step that a clause calls for is straight under it or named, and nothing else is named.
  claim every i, row in result {
    every step: Size {
      row.elsewhere.has(step)
        == (step < result.size
          and step != i
          and result[step].caller != i
          and calls_for(standard, product, row.finding, result[step].finding))
    }
  }

  // They're named once each, in the draft's order.
  claim every row in result {
    every later in 0..row.elsewhere.size {
      every earlier in 0..later {
        result[row.elsewhere[earlier]].finding.at < result[row.elsewhere[later]].finding.at
      }
    }
  }

  listed = findings.filter(finding => finding.force == force)
  targets = listed.map(finding => standard.entries[finding.at].references)
  members = steps_by_entrance(standard, product, listed)
  calls = Calls { targets, members }
  lines = calls.nest()
  prove is_in_order(listed)
  elsewhere = calls.elsewhere(lines)
  part = List.filled_by(lines.size, i => Row {
    finding: listed[lines[i].item],
    depth: lines[i].depth,
    caller: lines[i].caller,
    elsewhere: elsewhere[i],
  })

  prove every item, finding in listed {
    any i, line in lines { line.item == item and part[i].finding == finding }
  }

  part
}

// For each entry, the steps that a reference to it calls for, by their positions in `listed`.
fn steps_by_entrance(standard: Standard, product: Product, listed: [Finding]) -> List<List<Size>> {
  require every finding in listed { finding.at < standard.entries.size }
  claim result.size == standard.entries.size
  claim every entrance in 0..result.size {
    every item: Size {
      result[entrance].has(item)
        == (item < listed.size
          and is_test_step(standard, listed[item].at)
          and comes_down(standard, product, entrance, listed[item].at))
    }
  }

  links = chains.open_links(standard, product)
  var steps = List.filled(standard.entries.size, List<Size>())
  for item, finding in listed {
    // The claim holds of the items that have been gone through.
    invariant every entrance in 0..steps.size {
      every other: Size {
        steps[entrance].has(other)
          == (other < item
            and is_test_step(standard, listed[other].at)
            and comes_down(standard, product, entrance, listed[other].at))
      }
    }

    if not standard.lineage(finding.at).any(at => standard.entries[at].is_by_reference) { continue }
    entrances = chains.entrances(standard, product, links, finding.at)
    spec before = steps
    for done, entrance in entrances {
      invariant every at in 0..steps.size {
        every other: Size {
          steps[at].has(other)
            == (before[at].has(other) or (other == item and entrances[..done].has(at)))
        }
      }

      steps[entrance].push(item)
    }
  }

  steps
}
