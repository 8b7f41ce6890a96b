// What it means for a clause to apply. Nothing here runs: the shortlist is proved against it.
import ./product { Product }
import ./standard { Entry, Force, Standard, leads_to }

spec fn is_chosen(product: Product, id: Text) -> Bool {
  product.class == id or product.features.has(id)
}

pub spec fn meets_conditions(product: Product, entry: Entry) -> Bool {
  every ids in entry.conditions {
    any id in ids { is_chosen(product, id) }
  }
}

// An exception on a heading covers all that's under it, however that is reached.
pub spec fn is_excepted(standard: Standard, product: Product, at: Size) -> Bool {
  require at < standard.entries.size
  decreases at

  entry = standard.entries[at]
  (any ids in entry.exceptions {
    every id in ids { is_chosen(product, id) }
  }) or (entry.parent is some(parent) and is_excepted(standard, product, parent))
}

// A heading passes on any force, and a clause passes on no more than its own wording has.
pub spec fn carries(entry: Entry, force: Force) -> Bool {
  entry.kind is :heading or (entry.kind is :clause(own) and own.rank >= force.rank)
}

// Whether a chain may go from one entry to the next. The product has to meet the next one's
// conditions, unless that's a heading and this is a reference to it.
pub spec fn is_step(standard: Standard, product: Product, from: Size, to: Size) -> Bool {
  entries = standard.entries
  leads_to(entries, from, to)
    and (meets_conditions(product, entries[to])
      or (entries[to].kind is :heading and entries[from].references.has(to)))
}

// A chain of reasons begins at a top section whose conditions the product meets, and goes on by
// headings and references. A clause applies with some force exactly when a chain of that force ends
// there.
pub spec fn is_chain(standard: Standard, product: Product, force: Force, chain: [Size]) -> Bool {
  entries = standard.entries
  chain.size > 0
    and (every i in 0..chain.size {
      chain[i] < entries.size
        and carries(entries[chain[i]], force)
        and not is_excepted(standard, product, chain[i])
    })
    and entries[chain[0]].parent is none
    and not entries[chain[0]].is_by_reference
    and meets_conditions(product, entries[chain[0]])
    and (every i in 1..chain.size { is_step(standard, product, chain[i - 1], chain[i]) })
}

spec fn is_within(standard: Standard, at: Size, section: Size) -> Bool {
  require at < standard.entries.size
  decreases at

  at == section
    or (standard.entries[at].parent is some(parent) and is_within(standard, parent, section))
}

// A section that's written for other products can't bring itself in. If a chain is inside it at
// some point, then it got there by a reference from outside.
pub proof fn enters_from_outside(
  standard: Standard,
  product: Product,
  force: Force,
  chain: [Size],
  point: Size,
  section: Size,
) {
  require is_chain(standard, product, force, chain) and point < chain.size
  require section < standard.entries.size and is_within(standard, chain[point], section)
  require not meets_conditions(product, standard.entries[section])
  decreases point
  claim any i in 0..point {
    not is_within(standard, chain[i], section)
      and is_within(standard, chain[i + 1], section)
      and standard.entries[chain[i]].references.has(chain[i + 1])
  }

  if point > 0 and is_within(standard, chain[point - 1], section) {
    enters_from_outside(standard, product, force, chain, point - 1, section)
  }
}
