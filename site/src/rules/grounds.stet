// What a chain of reasons rests on: how it takes each step, which choices it needs, and which
// conditions its references pass.
import ./meaning { is_chain, is_chosen, is_excepted, is_within, meets_conditions }
import ./product { Product }
import ./standard { Force, Standard, leads_to }

// How a chain comes to one of its entries.
pub type Link = start | parent | reference

pub data Step { key at: Size, link: Link }

pub fn steps(standard: Standard, chain: [Size]) -> List<Step> {
  claim result.size == chain.size
  claim every i, step in result { step.at == chain[i] and (step.link is :start) == (i == 0) }
  claim every i in 1..chain.size {
    if leads_to(standard.entries, chain[i - 1], chain[i]) {
      (result[i].link is :reference) == standard.entries[chain[i - 1]].references.has(chain[i])
        and (if result[i].link is :parent {
          standard.entries[chain[i]].parent == some(chain[i - 1])
        })
    }
  }

  List.filled_by(chain.size, i => {
    if i == 0 { return Step { at: chain[i], link: :start } }
    is_referred = standard.entries[chain[i - 1]].references.has(chain[i])
    Step { at: chain[i], link: if is_referred { :reference } else { :parent } }
  })
}

// The ids of the choices that a chain rests on, in its order.
pub fn choices(standard: Standard, product: Product, chain: [Size]) -> List<Text> {
  // Nobody is told that they made a choice which they didn't.
  claim every id in result { is_chosen(product, id) }

  // They're the whole reason: any product with these choices has this chain, or else an exception.
  claim every force: Force {
    every other: Product {
      if is_chain(standard, product, force, chain)
          and (every id in result { is_chosen(other, id) })
          and (every at in chain { not is_excepted(standard, other, at) }) {
        is_chain(standard, other, force, chain)
      }
    }
  }

  taken = steps(standard, chain)
  var ids = List<Text>()
  for step in taken { ids += met_by(standard, product, step) }

  prove every other: Product {
    if every id in ids { is_chosen(other, id) } {
      every i in 0..chain.size {
        entry = standard.entries[chain[i]]
        (taken[i].link is :reference and entry.kind is :heading)
          or not meets_conditions(product, entry)
          or meets_conditions(other, entry)
      }
    }
  }

  ids
}

// The choices that a step needs. A reference to a heading needs none, even if the product has them.
pub fn met_by(standard: Standard, product: Product, step: Step) -> List<Text> {
  require step.at < standard.entries.size
  claim every id: Text {
    result.has(id)
      == (is_chosen(product, id)
        and (step.link is not :reference or standard.entries[step.at].kind is not :heading)
        and any ids in standard.entries[step.at].conditions { ids.has(id) })
  }

  entry = standard.entries[step.at]
  if step.link is :reference and entry.kind is :heading { return [] }
  entry.conditions.flat_map(ids => ids.filter(id => product.has(id)))
}

// The sections for other products that a step's reference reaches into.
pub fn passed_by(standard: Standard, product: Product, step: Step) -> List<Size> {
  require step.at < standard.entries.size
  claim every section in 0..standard.entries.size {
    result.has(section)
      == (step.link is :reference
        and is_within(standard, step.at, section)
        and not meets_conditions(product, standard.entries[section]))
  }

  if step.link is not :reference { return [] }
  standard.lineage(step.at).filter(above => not standard.entries[above].covers(product))
}

// Nobody is held to a section for other products without being told which reference got past it.
pub proof fn names_what_it_passes(
  standard: Standard,
  product: Product,
  force: Force,
  chain: [Size],
  section: Size,
) {
  require is_chain(standard, product, force, chain) and section < standard.entries.size
  require is_within(standard, chain[chain.size - 1], section)
  require not meets_conditions(product, standard.entries[section])
  claim if steps(standard, chain) returns told {
    any step in told {
      step.link is :reference and is_within(standard, step.at, section)
    }
  }

  meaning.enters_from_outside(standard, product, force, chain, chain.size - 1, section)
}
