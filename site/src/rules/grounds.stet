// What a chain of reasons rests on: how it comes to each link, which choices it needs, and which
// conditions its references pass.
import ./meaning { is_chain, is_chosen, is_excepted, is_within, meets_conditions }
import ./product { Product }
import ./standard { Force, Standard, leads_to }

// How a chain comes to one of its entries.
pub type Via = start | parent | reference

pub data Link { key at: Size, via: Via }

pub fn links_of(standard: Standard, chain: [Size]) -> List<Link> {
  claim result.size == chain.size
  claim every i, link in result { link.at == chain[i] and (link.via is :start) == (i == 0) }
  claim every i in 1..chain.size {
    if leads_to(standard.entries, chain[i - 1], chain[i]) {
      (result[i].via is :reference) == standard.entries[chain[i - 1]].references.has(chain[i])
        and (if result[i].via is :parent {
          standard.entries[chain[i]].parent == some(chain[i - 1])
        })
    }
  }

  List.filled_by(chain.size, i => {
    if i == 0 { return Link { at: chain[i], via: :start } }
    is_referred = standard.entries[chain[i - 1]].references.has(chain[i])
    Link { at: chain[i], via: if is_referred { :reference } else { :parent } }
  })
}

// The ids of the choices that a chain rests on, in its order.
pub fn choices(standard: Standard, product: Product, chain: [Size]) -> List<Text> {
  // Nobody is told that they made a choice which they didn't.
  claim every id in result { is_chosen(product, id) }

  // They're the whole reason: any product with these choices has this chain, or else an exception.
  claim every force: Force {
    every other: Product {
      if is_chain(standard, product, force, chain)
          and (every id in result { is_chosen(other, id) })
          and (every at in chain { not is_excepted(standard, other, at) }) {
        is_chain(standard, other, force, chain)
      }
    }
  }

  taken = links_of(standard, chain)
  var ids = List<Text>()
  for link in taken { ids += met_by(standard, product, link) }

  prove every other: Product {
    if every id in ids { is_chosen(other, id) } {
      every i in 0..chain.size {
        entry = standard.entries[chain[i]]
        (taken[i].via is :reference and entry.kind is :heading)
          or not meets_conditions(product, entry)
          or meets_conditions(other, entry)
      }
    }
  }

  ids
}

// The choices that a link needs. A reference to a heading needs none, even if the product has them.
pub fn met_by(standard: Standard, product: Product, link: Link) -> List<Text> {
  require link.at < standard.entries.size
  claim every id: Text {
    result.has(id)
      == (is_chosen(product, id)
        and (link.via is not :reference or standard.entries[link.at].kind is not :heading)
        and any ids in standard.entries[link.at].conditions { ids.has(id) })
  }

  entry = standard.entries[link.at]
  if link.via is :reference and entry.kind is :heading { return [] }
  entry.conditions.flat_map(ids => ids.filter(id => product.has(id)))
}

// The sections for other products that a link's reference reaches into.
pub fn passed_by(standard: Standard, product: Product, link: Link) -> List<Size> {
  require link.at < standard.entries.size
  claim every section in 0..standard.entries.size {
    result.has(section)
      == (link.via is :reference
        and is_within(standard, link.at, section)
        and not meets_conditions(product, standard.entries[section]))
  }

  if link.via is not :reference { return [] }
  standard.lineage(link.at).filter(above => not standard.entries[above].covers(product))
}

// Nobody is held to a section for other products without being told which reference got past it.
pub proof fn names_what_it_passes(
  standard: Standard,
  product: Product,
  force: Force,
  chain: [Size],
  section: Size,
) {
  require is_chain(standard, product, force, chain) and section < standard.entries.size
  require is_within(standard, chain[chain.size - 1], section)
  require not meets_conditions(product, standard.entries[section])
  claim if links_of(standard, chain) returns told {
    any link in told {
      link.via is :reference and is_within(standard, link.at, section)
    }
  }

  meaning.enters_from_outside(standard, product, force, chain, chain.size - 1, section)
}
