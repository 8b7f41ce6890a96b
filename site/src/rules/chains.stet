// Finds the chains of reasons of one force, by putting the question to the search as a graph.
import ./graph { Graph }
import ./meaning {
  applies, carries, comes_down, is_chain, is_excepted, is_followed_through, is_open_link,
  meets_conditions,
}
import ./product { Product }
import ./standard { Force, Standard }

spec fn are_open_links(standard: Standard, product: Product, links: [List<Size>]) -> Bool {
  links.size == standard.entries.size and every from in 0..links.size {
    every to: Size {
      links[from].has(to) == is_open_link(standard, product, from, to)
    }
  }
}

// Gives a chain for each entry, or an empty one if there is none of this force. The links are the
// same for every force, so the caller works them out once.
pub fn find(
  standard: Standard,
  product: Product,
  links: [List<Size>],
  force: Force,
) -> List<List<Size>> {
  proved require are_open_links(standard, product, links)
  claim terminates
  claim result.size == standard.entries.size
  claim every at in 0..result.size {
    result[at].is_empty()
      or (is_chain(standard, product, force, result[at]) and result[at].last() == some(at))
  }

  claim every chain: List<Size> {
    if is_chain(standard, product, force, chain) { not result[chain[chain.size - 1]].is_empty() }
  }

  // Whatever is reached has had its links followed.
  claim every from in 0..result.size {
    every to in links[from] {
      if not result[from].is_empty() and carries(standard.entries[to], force) {
        not result[to].is_empty() or is_excepted(standard, product, to)
      }
    }
  }

  // A reference to a heading goes on to what's directly under it.
  claim every from in 0..result.size {
    every heading in standard.entries[from].references {
      every at in 0..result.size {
        entry = standard.entries[at]
        if not result[from].is_empty()
            and standard.entries[heading].kind is :heading
            and entry.parent == some(heading)
            and carries(entry, force) {
          not result[at].is_empty()
            or is_excepted(standard, product, at)
            or not meets_conditions(product, entry)
            or entry.is_by_reference
        }
      }
    }
  }

  is_open = open_entries(standard, product, force)
  starts = starting_sections(standard, product)
  Graph { links, is_open, starts }.paths()
}

// Says of each entry whether it has a chain of any force.
pub fn applying(standard: Standard, product: Product, links: [List<Size>]) -> List<Bool> {
  proved require are_open_links(standard, product, links)
  claim result.size == standard.entries.size
  claim every at in 0..result.size { result[at] == applies(standard, product, at) }
  claim is_followed_through(standard, product)

  find(standard, product, links, :permission).map(chain => not chain.is_empty())
}

// For each entry, those that a chain may go on to. Conditions are judged here and not with the
// entries, since whether a heading's own count depends on the way in.
pub fn open_links(standard: Standard, product: Product) -> List<List<Size>> {
  claim are_open_links(standard, product, result)

  List.filled_by(standard.entries.size, from => standard.links[from].filter(to => {
    entry = standard.entries[to]
    entry.covers(product) or (entry.kind is :heading and standard.entries[from].references.has(to))
  }))
}

// An entry, and each heading from which a chain can come down to it.
pub fn entrances(
  standard: Standard,
  product: Product,
  links: [List<Size>],
  at: Size,
) -> List<Size> {
  proved require are_open_links(standard, product, links)
  require at < standard.entries.size
  claim every entrance: Size {
    result.has(entrance) == comes_down(standard, product, entrance, at)
  }

  var found: List<Size> = [at], top = at
  while standard.entries[top].parent is some(parent) and links[parent].has(top) {
    invariant top < standard.entries.size and found.has(top)
    invariant every entrance: Size {
      comes_down(standard, product, entrance, at)
        == (found.has(entrance) or comes_down(standard, product, entrance, top))
    }

    found.push(parent)
    top = parent
  }

  found
}

fn starting_sections(standard: Standard, product: Product) -> List<Size> {
  claim every at: Size {
    result.has(at)
      == (at < standard.entries.size
        and standard.entries[at].parent is none
        and not standard.entries[at].is_by_reference
        and meets_conditions(product, standard.entries[at]))
  }

  var sections = List<Size>()
  for at, entry in standard.entries {
    if entry.parent is none and not entry.is_by_reference and entry.covers(product) {
      sections.push(at)
    }
  }

  sections
}

// Says of each entry whether a chain of this force may pass through it.
fn open_entries(standard: Standard, product: Product, force: Force) -> List<Bool> {
  claim result.size == standard.entries.size
  claim every at in 0..result.size {
    result[at] == (carries(standard.entries[at], force) and not is_excepted(standard, product, at))
  }

  excepted = excepted_entries(standard, product)
  List.filled_by(standard.entries.size, at => {
    is_firm_enough = match standard.entries[at].kind {
      :heading => true
      :clause(own) => own.rank >= force.rank
      :note | :example => false
    }

    is_firm_enough and not excepted[at]
  })
}

fn excepted_entries(standard: Standard, product: Product) -> List<Bool> {
  claim result.size == standard.entries.size
  claim every at in 0..result.size { result[at] == is_excepted(standard, product, at) }

  var excepted = List<Bool>()
  for entry in standard.entries {
    is_inherited = entry.parent is some(parent) and excepted[parent]
    excepted.push(is_inherited or entry.excepts(product))
  }

  excepted
}
