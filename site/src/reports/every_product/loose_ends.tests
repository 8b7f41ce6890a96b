import ../../draft/parser
import ../../generated
import ../../rules/product { Product }
import ../../rules/shortlist
import ../../samples { edited, relays, relays_source }

// A slow model, which chooses each product in turn and reads its shortlist.
fn model(standard: Standard) -> LooseEnds {
  (entries, products) = (standard.entries, generated.products_of(standard.preface))
  shortlists = products.map(product => shortlist.find(standard, product))
  var expected = LooseEnds { products: products.size }
  for at, entry in entries {
    :clause(own) = entry.kind else continue
    (number, words) = (entry.number, entry.text)
    forces = shortlists.filter_map(found => found.first_where(it => it.at == at)?.force)
    if not forces.has(own) {
      expected.weak_clauses.push(WeakClause {
        number,
        words,
        firmest: forces.max_by(it => it.rank),
      })
    }

    for to, target in entries {
      if not entry.references.has(to) { continue }
      var hit = List<Product>()
      for i, product in products {
        is_kept_out = standard.lineage(to).any(above => entries[above].excepts(product))
          or (target.is_clause() and not target.covers(product))
        if is_kept_out and shortlists[i].any(it => it.at == at) { hit.push(product) }
      }

      if hit.is_empty() { continue }
      tally = Tally { count: hit.size, simplest: hit[0] }
      expected.dead_references.push(DeadReference {
        number,
        words,
        target: target.number,
        products: tally,
      })
    }
  }

  expected
}

test "any draft has the loose ends that its shortlists show" (seed: u32) {
  standard = generated.draft(seed)
  expect find(standard) == model(standard)
}

test "a reference passes a heading's condition, but not an exception or a clause's condition" {
  standard = parser.parse(edited(relays_source, "meet [2].", "meet [2.3], [2.2] and [see 2.1]."))
  found = find(standard) else panic("there are only eight products")
  expect found.dead_references.map(it => (it.number, it.target, it.products)) == [
    ("1.1", "2.2", Tally { count: 6, simplest: samples.lamp() }),
    ("1.1", "2.3", Tally { count: 4, simplest: samples.lamp(["battery"]) }),
  ]
}

// The new loose ends of one draft, against another.
fn new_ones(original: Standard, amended: Standard) -> List<Text> {
  var found = find(amended) else panic("there are few products")
  found.mark_new(find(original) else panic("there are few products"))
  found.weak_clauses.filter(it => it.is_new).map(it => it.number)
    + found.dead_references.filter(it => it.is_new).map(it => "{it.number} to {it.target}")
}

test "a loose end is new only if the original has none with its numbers" {
  extended = parser.parse(edited(relays_source, "meet [2].", "meet [2] and [2.2]."))
  expect new_ones(relays(), extended) == ["1.1 to 2.2"]
  renumbered = parser.parse(edited(relays_source, "1.1 It", "1.2 It"))
  expect new_ones(relays(), renumbered) == ["1.2 to 2"]
  (softened, cut) = (
    parser.parse(samples.small_source("It should pass [A.1].")),
    parser.parse(samples.small_source("It should glow.")),
  )
  expect new_ones(relays(), softened) == ["A.1"] and new_ones(softened, cut).is_empty()
}
