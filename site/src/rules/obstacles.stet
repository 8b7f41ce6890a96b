// What keeps out a clause that doesn't apply.
import ./chains
import ./product { Product }
import ./standard { Standard }

// The clause itself or a heading over it, with each of the ways in which it stands in the way.
pub data Obstacle { key at: Size, is_for_others: Bool, lets_off: Bool, awaits_reference: Bool }

// They're given from the top section down.
pub fn find(standard: Standard, product: Product, clause: Size) -> List<Obstacle> {
  applying = chains.applying(standard, product, chains.open_links(standard, product))
  line = standard.lineage(clause)
  entrances = line.filter(at => is_referred_to(standard, applying, at))
  line
    .map(at => {
      entry = standard.entries[at]
      is_passed = entrances.any(entrance => entrance >= at)
      Obstacle {
        at,
        is_for_others: not entry.covers(product) and not (is_passed and entry.kind is :heading),
        lets_off: entry.excepts(product),
        awaits_reference: entry.is_by_reference and not is_passed,
      }
    })
    .filter(it => it.is_for_others or it.lets_off or it.awaits_reference)
}

fn is_referred_to(standard: Standard, applying: [Bool], at: Size) -> Bool {
  for from, entry in standard.entries {
    if applying[from] and entry.references.has(at) { return true }
  }

  false
}
