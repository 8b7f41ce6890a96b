// Why a clause applies exactly when nothing over it blocks it.
part of obstacles

spec fn is_clear(standard: Standard, product: Product, clause: Size) -> Bool {
  require clause < standard.entries.size

  every at in 0..=clause {
    if is_within(standard, clause, at) { not judged(standard, product, clause, at).blocks() }
  }
}

// An entry with a referrer is past all that's over it. Any other is as clear as its parent.
proof fn applies_unless_blocked(standard: Standard, product: Product, at: Size) {
  require at < standard.entries.size and meaning.is_followed_through(standard, product)
  decreases at
  claim if is_outline(standard.entries) and standard.entries[at].kind is :heading | :clause(_) {
    applies(standard, product, at) == is_clear(standard, product, at)
  }

  entry = standard.entries[at]
  if not is_outline(standard.entries) or entry.kind is :note | :example { return }
  meaning.ways_in(standard, product, at)
  excepted_from_above(standard, product, at)
  if has_referrer(standard, product, at) {
    under_headings(standard, at)
  } else if entry.parent is some(parent) {
    applies_unless_blocked(standard, product, parent)
    prove every above in 0..=parent {
      is_passed(standard, product, at, above) == is_passed(standard, product, parent, above)
    }
  }
}

proof fn excepted_from_above(standard: Standard, product: Product, at: Size) {
  require at < standard.entries.size
  decreases at
  claim meaning.is_excepted(standard, product, at) == any above in 0..=at {
    is_within(standard, at, above) and meets_exception(product, standard.entries[above])
  }

  if standard.entries[at].parent is some(parent) { excepted_from_above(standard, product, parent) }
}

proof fn under_headings(standard: Standard, at: Size) {
  require at < standard.entries.size and is_outline(standard.entries)
  require standard.entries[at].kind is :heading | :clause(_)
  decreases at
  claim every above in 0..at {
    if is_within(standard, at, above) { standard.entries[above].kind is :heading }
  }

  if standard.entries[at].parent is some(parent) { under_headings(standard, parent) }
}
