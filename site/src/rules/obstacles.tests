import ../generated
import ./shortlist

fn is_listed(standard: Standard, product: Product, at: Size) -> Bool {
  shortlist.find(standard, product).any(finding => finding.at == at)
}

// The draft as it would be if the committee struck out what these obstacles blame.
fn without(standard: Standard, blamed: [Obstacle]) -> Standard {
  var entries = copy standard.entries
  for obstacle in blamed {
    edit entry = entries[obstacle.at]
    if obstacle.is_for_others { entry.conditions.clear() }
    if obstacle.lets_off { entry.exceptions.clear() }
    if obstacle.awaits_reference { entry.is_by_reference = false }
  }

  Standard(standard.preface, entries)
}

// The draft with no references but those of the clauses that apply. Otherwise striking out one
// obstacle could bring in a new reference that passes another.
fn with_only_live_references(standard: Standard, product: Product) -> Standard {
  var entries = copy standard.entries
  for at in standard.clauses() {
    if not is_listed(standard, product, at) { entries[at].references.clear() }
  }

  Standard(standard.preface, entries)
}

// Each way of keeping just one of the things that are blamed.
fn all_but_one(blamed: [Obstacle]) -> List<List<Obstacle>> {
  var ways = List<List<Obstacle>>()
  for i, it in blamed {
    for kept in [
      Obstacle { ..it, is_for_others: false },
      Obstacle { ..it, lets_off: false },
      Obstacle { ..it, awaits_reference: false },
    ] {
      if kept != it { ways.push(blamed[..i] + [kept] + blamed[i + 1..]) }
    }
  }

  ways
}

test "in any draft, all that's blamed has to go, and nothing else does" (seed: u32, pick: u8) {
  (standard, product) = (generated.draft(seed), generated.product(pick))
  frozen = with_only_live_references(standard, product)
  for at in standard.clauses() {
    blamed = find(standard, product, at)
    expect blamed.is_empty() == is_listed(standard, product, at)
    expect is_listed(without(standard, blamed), product, at)
    for struck in all_but_one(blamed) { expect not is_listed(without(frozen, struck), product, at) }
  }
}
