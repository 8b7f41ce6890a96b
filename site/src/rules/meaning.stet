// What it means for a clause to apply. Nothing here runs: the shortlist is proved against it.
import ./product { Product }
import ./standard { Entry, Force, Standard, leads_to }

pub spec fn is_chosen(product: Product, id: Text) -> Bool {
  product.class == id or product.features.has(id)
}

pub spec fn meets_conditions(product: Product, entry: Entry) -> Bool {
  every ids in entry.conditions {
    any id in ids { is_chosen(product, id) }
  }
}

pub spec fn meets_exception(product: Product, entry: Entry) -> Bool {
  any ids in entry.exceptions {
    every id in ids { is_chosen(product, id) }
  }
}

// An exception on a heading covers all that's under it, however that is reached.
pub spec fn is_excepted(standard: Standard, product: Product, at: Size) -> Bool {
  require at < standard.entries.size
  decreases at

  entry = standard.entries[at]
  meets_exception(product, entry)
    or (entry.parent is some(parent) and is_excepted(standard, product, parent))
}

// A heading passes on any force, and a clause passes on no more than its own wording has.
pub spec fn carries(entry: Entry, force: Force) -> Bool {
  entry.kind is :heading or (entry.kind is :clause(own) and own.rank >= force.rank)
}

// Whether a chain may go from one entry to the next. The product has to meet the next one's
// conditions, unless that's a heading and this is a reference to it.
pub spec fn is_open_link(standard: Standard, product: Product, from: Size, to: Size) -> Bool {
  entries = standard.entries
  leads_to(entries, from, to)
    and (meets_conditions(product, entries[to])
      or (entries[to].kind is :heading and entries[from].references.has(to)))
}

// A chain of reasons begins at a top section whose conditions the product meets, and goes on by
// headings and references. A clause applies with some force exactly when a chain of that force ends
// there.
pub spec fn is_chain(standard: Standard, product: Product, force: Force, chain: [Size]) -> Bool {
  entries = standard.entries
  chain.size > 0
    and (every i in 0..chain.size {
      chain[i] < entries.size
        and carries(entries[chain[i]], force)
        and not is_excepted(standard, product, chain[i])
    })
    and entries[chain[0]].parent is none
    and not entries[chain[0]].is_by_reference
    and meets_conditions(product, entries[chain[0]])
    and (every i in 1..chain.size { is_open_link(standard, product, chain[i - 1], chain[i]) })
}

// Whether an entry has a chain of any force.
pub spec fn applies(standard: Standard, product: Product, at: Size) -> Bool {
  any chain: List<Size> {
    is_chain(standard, product, :permission, chain) and chain.last() == some(at)
  }
}

pub spec fn has_referrer(standard: Standard, product: Product, at: Size) -> Bool {
  any from, entry in standard.entries {
    applies(standard, product, from) and entry.references.has(at)
  }
}

// Whether a chain that has come to the entrance can go down from there, through headings alone.
pub spec fn comes_down(standard: Standard, product: Product, entrance: Size, at: Size) -> Bool {
  require at < standard.entries.size
  decreases at

  at == entrance
    or (standard.entries[at].parent is some(parent)
      and is_open_link(standard, product, parent, at)
      and comes_down(standard, product, entrance, parent))
}

// Whether an entry is this section, or stands somewhere under it.
pub spec fn is_within(standard: Standard, at: Size, section: Size) -> Bool {
  require at < standard.entries.size
  decreases at
  claim if result { section <= at }

  at == section
    or (standard.entries[at].parent is some(parent) and is_within(standard, parent, section))
}

// A section that's written for other products can't bring itself in. If a chain is inside it at
// some point, then it got there by a reference from outside.
pub proof fn enters_from_outside(
  standard: Standard,
  product: Product,
  force: Force,
  chain: [Size],
  point: Size,
  section: Size,
) {
  require is_chain(standard, product, force, chain) and point < chain.size
  require section < standard.entries.size and is_within(standard, chain[point], section)
  require not meets_conditions(product, standard.entries[section])
  decreases point
  claim any i in 0..point {
    not is_within(standard, chain[i], section)
      and is_within(standard, chain[i + 1], section)
      and standard.entries[chain[i]].references.has(chain[i + 1])
  }

  if point > 0 and is_within(standard, chain[point - 1], section) {
    enters_from_outside(standard, product, force, chain, point - 1, section)
  }
}

// Whether all that can come next after an entry that applies does so too.
pub spec fn is_followed_through(standard: Standard, product: Product) -> Bool {
  every from in 0..standard.entries.size {
    every to, entry in standard.entries {
      if applies(standard, product, from) and is_open_link(standard, product, from, to) {
        applies(standard, product, to)
          or not carries(entry, :permission)
          or is_excepted(standard, product, to)
      }
    }
  }
}

// An entry comes in by a reference, or else with its parent or as a top section.
pub proof fn ways_in(standard: Standard, product: Product, at: Size) {
  require at < standard.entries.size and is_followed_through(standard, product)

  spec entry = standard.entries[at]
  spec fits = meets_conditions(product, entry)
  spec is_start = entry.parent is none and fits and not entry.is_by_reference
  spec is_inherited = entry.parent is some(parent)
    and applies(standard, product, parent)
    and fits
    and not entry.is_by_reference
  spec is_referred = has_referrer(standard, product, at) and (fits or entry.kind is :heading)
  spec is_open = carries(entry, :permission) and not is_excepted(standard, product, at)
  claim applies(standard, product, at) == (is_open and (is_start or is_inherited or is_referred))

  prove every chain: List<Size> {
    if is_chain(standard, product, :permission, chain) and chain.size > 1 {
      is_chain(standard, product, :permission, chain[..chain.size - 1])
        and applies(standard, product, chain[chain.size - 2])
    }
  }

  prove if is_open and is_start {
    is_chain(standard, product, :permission, [at]) and applies(standard, product, at)
  }
}
