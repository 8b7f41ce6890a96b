// Finds the chains of reasons of one force, by putting the question to the search as a graph.
import ./meaning { carries, is_chain, is_excepted, meets_conditions }
import ./product { Product }
import ./search { Graph }
import ./standard { Force, Standard }

// Gives a chain for each entry, or an empty one if there is none of this force.
pub fn find(standard: Standard, product: Product, force: Force) -> List<List<Size>> {
  claim terminates
  claim result.size == standard.entries.size
  claim every at in 0..result.size {
    result[at].is_empty()
      or (is_chain(standard, product, force, result[at]) and result[at].last() == some(at))
  }

  claim every chain: List<Size> {
    if is_chain(standard, product, force, chain) { not result[chain[chain.size - 1]].is_empty() }
  }

  is_open = open_entries(standard, product, force)
  starts = top_sections(standard)
  Graph { links: standard.links, is_open, starts }.paths()
}

fn top_sections(standard: Standard) -> List<Size> {
  claim every at: Size {
    result.has(at)
      == (at < standard.entries.size
        and standard.entries[at].parent is none
        and not standard.entries[at].is_by_reference)
  }

  var sections = List<Size>()
  for at, entry in standard.entries {
    if entry.parent is none and not entry.is_by_reference { sections.push(at) }
  }

  sections
}

// Says of each entry whether a chain of this force may pass through it.
fn open_entries(standard: Standard, product: Product, force: Force) -> List<Bool> {
  claim result.size == standard.entries.size
  claim every at in 0..result.size {
    result[at]
      == (carries(standard.entries[at], force)
        and meets_conditions(product, standard.entries[at])
        and not is_excepted(standard, product, at))
  }

  excepted = excepted_entries(standard, product)
  List.filled_by(standard.entries.size, at => {
    entry = standard.entries[at]
    is_firm_enough = match entry.kind {
      :heading => true
      :clause(own) => own.rank >= force.rank
      :note | :example => false
    }

    is_firm_enough and entry.covers(product) and not excepted[at]
  })
}

fn excepted_entries(standard: Standard, product: Product) -> List<Bool> {
  claim result.size == standard.entries.size
  claim every at in 0..result.size { result[at] == is_excepted(standard, product, at) }

  var excepted = List<Bool>()
  for entry in standard.entries {
    is_inherited = entry.parent is some(parent) and excepted[parent]
    excepted.push(is_inherited or entry.excepts(product))
  }

  excepted
}
