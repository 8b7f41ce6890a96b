// What in a draft does less than it seems to, over all of its own products.
import ../../rules/batch { Tally }
import ../../rules/lineup
import ../../rules/standard { Force, Standard }
import ../../rules/sweep { Sweep }

// No product has this clause as firmly as its verb. With no firmest force, it applies to nobody.
pub data WeakClause { number: Text, words: Text, firmest: Force?, is_new: Bool = false }

// For these products the clause applies, and its target is kept out.
pub data DeadReference {
  number: Text,
  words: Text,
  target: Text,
  products: Tally,
  is_new: Bool = false,
}

pub data LooseEnds {
  products: Int,
  weak_clauses: List<WeakClause> = [],
  dead_references: List<DeadReference> = [],
}

// It gives none if there are too many products.
pub fn find(standard: Standard) -> LooseEnds? {
  var found = LooseEnds { products: try lineup.size(standard.preface) }
  (entries, clauses) = (standard.entries, standard.clauses())
  var firmest = List.filled<Force?>(entries.size, none), stopped = Map<(Size, Size), Tally>()
  for at in clauses {
    for target in entries[at].references.sorted() { stopped[(at, target)] = Tally {} }
  }

  for batch in lineup.batches(standard.preface) {
    swept = Sweep(standard, batch)
    for at in clauses {
      for force in Force.all {
        if force.rank > rank_of(firmest[at]) and not swept.listing(at, force).is_empty() {
          firmest[at] = force
        }
      }

      for target in entries[at].references {
        stopped[(at, target)].add(batch, swept.stopped(at, target))
      }
    }
  }

  for at in clauses {
    entry = entries[at]
    if entry.kind is :clause(own) and rank_of(firmest[at]) < own.rank {
      found.weak_clauses.push(WeakClause {
        number: entry.number,
        words: entry.text,
        firmest: firmest[at],
      })
    }
  }

  for (at, target), products in stopped {
    if products.count == 0 { continue }
    found.dead_references.push(DeadReference {
      number: entries[at].number,
      words: entries[at].text,
      target: entries[target].number,
      products,
    })
  }

  found
}

fn rank_of(force: Force?) -> Int { force?.rank else 0 }

// Only the numbers count, so a loose end that has just got worse isn't new.
pub fn LooseEnds.mark_new(edit self, original: LooseEnds) {
  for edit clause in @weak_clauses {
    clause.is_new = original.weak_clauses.all(it => it.number != clause.number)
  }

  for edit reference in @dead_references {
    reference.is_new = original.dead_references.all(
      it => it.number != reference.number or it.target != reference.target
    )
  }
}
