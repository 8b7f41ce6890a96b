// What keeps out a clause that doesn't apply.
import ./chains
import ./meaning { applies, has_referrer, is_within, meets_conditions, meets_exception }
import ./product { Product }
import ./standard { Standard, is_outline }

part proofs/obstacles

// The clause itself or a heading over it, with each of the ways in which it stands in the way.
pub data Obstacle { key at: Size, is_for_others: Bool, lets_off: Bool, awaits_reference: Bool }

// Whether something that applies refers to this entry, or to one on the way down to the clause.
spec fn is_passed(standard: Standard, product: Product, clause: Size, at: Size) -> Bool {
  require clause < standard.entries.size

  any entrance in at..=clause {
    is_within(standard, clause, entrance) and has_referrer(standard, product, entrance)
  }
}

// A reference gets past a heading's conditions, and ends the wait for one. It never gets past an
// exception, or a clause's own conditions.
spec fn judged(standard: Standard, product: Product, clause: Size, at: Size) -> Obstacle {
  require clause < standard.entries.size and at < standard.entries.size

  entry = standard.entries[at]
  passed = is_passed(standard, product, clause, at)
  Obstacle {
    at,
    is_for_others: not meets_conditions(product, entry) and not (passed and entry.kind is :heading),
    lets_off: meets_exception(product, entry),
    awaits_reference: entry.is_by_reference and not passed,
  }
}

fn Obstacle.blocks(self) -> Bool { @is_for_others or @lets_off or @awaits_reference }

// They're given from the top section down.
pub fn find(standard: Standard, product: Product, clause: Size) -> List<Obstacle> {
  require clause < standard.entries.size

  // All that's blamed is really in the way, and all that's in the way is blamed.
  claim every it: Obstacle {
    result.has(it)
      == (is_within(standard, clause, it.at)
        and it == judged(standard, product, clause, it.at)
        and it.blocks())
  }

  // Nobody is shown a clause that's left out for no reason, or a reason against one that applies.
  claim if is_outline(standard.entries) and standard.entries[clause].kind is :clause(_) {
    result.is_empty() == applies(standard, product, clause)
  }

  applying = chains.applying(standard, product, chains.open_links(standard, product))
  line = standard.lineage(clause)
  entrances = line.filter(at => is_referred_to(standard, applying, at))
  prove every at in line {
    entrances.any(entrance => entrance >= at) == is_passed(standard, product, clause, at)
  }

  var found = List<Obstacle>()
  for i, at in line {
    invariant every it: Obstacle {
      found.has(it)
        == (line[..i].has(it.at) and it == judged(standard, product, clause, it.at) and it.blocks())
    }

    entry = standard.entries[at]
    is_behind = entrances.any(entrance => entrance >= at)
    obstacle = Obstacle {
      at,
      is_for_others: not entry.covers(product) and not (is_behind and entry.kind is :heading),
      lets_off: entry.excepts(product),
      awaits_reference: entry.is_by_reference and not is_behind,
    }

    prove obstacle == judged(standard, product, clause, at)
    if obstacle.blocks() { found.push(obstacle) }
  }

  proof applies_unless_blocked(standard, product, clause)
  prove if found.is_empty() { is_clear(standard, product, clause) } by {
    prove every at in line { not found.has(judged(standard, product, clause, at)) }
  }

  prove if not found.is_empty() {
    found.has(found[0]) and not is_clear(standard, product, clause)
  }

  found
}

fn is_referred_to(standard: Standard, applying: [Bool], at: Size) -> Bool {
  claim result == any from, entry in standard.entries {
    from < applying.size and applying[from] and entry.references.has(at)
  }

  for from, entry in standard.entries {
    if applying[from] and entry.references.has(at) { return true }
  }

  false
}
