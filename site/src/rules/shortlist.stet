// The clauses that apply to a product.
import ./chains
import ./meaning { is_chain, is_excepted, meets_conditions }
import ./product { Product }
import ./standard { Force, Standard }

// The chain runs from a top section to the clause itself.
pub data Finding { key at: Size, force: Force, chain: List<Size> }

spec fn Finding.is_justified(self, standard: Standard, product: Product) -> Bool {
  is_chain(standard, product, @force, @chain)
    and @chain.last() == some(@at)
    and standard.entries[@at].kind is :clause(_)
}

// Whether a shortlist has a clause with just this force, or for none, leaves it out.
pub spec fn files_as(findings: [Finding], at: Size, force: Force?) -> Bool {
  if force is some(own) {
    any finding in findings { finding.at == at and finding.force == own }
  } else {
    every finding in findings { finding.at != at }
  }
}

// Whether a clause is listed with at least this force.
spec fn lists(findings: [Finding], at: Size, force: Force) -> Bool {
  any finding in findings { finding.at == at and finding.force.rank >= force.rank }
}

// Whether each clause directly under a heading is listed, unless it keeps itself out or is
// excepted. It has to be as firm as this force, if its own verb is.
spec fn lists_section(
  standard: Standard,
  product: Product,
  findings: [Finding],
  heading: Size,
  force: Force,
) -> Bool {
  every at, entry in standard.entries {
    if entry.parent == some(heading) and entry.kind is :clause(own) {
      lists(findings, at, if own.rank < force.rank { own } else { force })
        or is_excepted(standard, product, at)
        or not meets_conditions(product, entry)
        or entry.is_by_reference
    }
  }
}

pub fn find(standard: Standard, product: Product) -> List<Finding> {
  // Circular references never hang the search, and it always ends with an answer.
  claim terminates
  claim never panics

  // Every listed clause has a chain of reasons, which the product's choices satisfy.
  claim every finding in result { finding.is_justified(standard, product) }

  // No clause that has a chain is missed, or listed as weaker than that chain makes it.
  claim every force: Force {
    every chain: List<Size> {
      if is_chain(standard, product, force, chain) and chain.last() is some(at) {
        standard.entries[at].kind is :heading or lists(result, at, force)
      }
    }
  }

  // Nobody is told to meet a section and then not shown its clauses, whoever it was written for.
  claim every finding in result {
    every target in standard.entries[finding.at].references {
      if standard.entries[target].kind is :heading {
        lists_section(standard, product, result, target, finding.force)
      }
    }
  }

  // The list is in reading order, and has no clause twice.
  claim every later in 0..result.size {
    every earlier in 0..later { result[earlier].at < result[later].at }
  }

  // Notes and examples are never listed, and are never the reason why anything else is.
  claim every finding in result {
    every at in finding.chain { standard.entries[at].kind is not :note | :example }
  }

  // Nobody is obliged by a clause that doesn't say "shall", or held to one that excepts them.
  claim every finding in result {
    (if finding.force is :obligation { standard.entries[finding.at].kind is :clause(:obligation) })
      and not is_excepted(standard, product, finding.at)
  }

  // Nobody is advised to do what a clause only permits.
  claim every finding in result {
    if standard.entries[finding.at].kind is :clause(:permission) { finding.force is :permission }
  }

  // No reference gets a clause past its own conditions.
  claim every finding in result { meets_conditions(product, standard.entries[finding.at]) }

  links = chains.open_links(standard, product)
  obliged = chains.find(standard, product, links, :obligation)
  recommended = chains.find(standard, product, links, :recommendation)
  permitted = chains.find(standard, product, links, :permission)

  var findings = List<Finding>()
  for at, entry in standard.entries {
    invariant every done in 0..at {
      if standard.entries[done].is_clause() {
        (obliged[done].is_empty() or lists(findings, done, :obligation))
          and (recommended[done].is_empty() or lists(findings, done, :recommendation))
          and (permitted[done].is_empty() or lists(findings, done, :permission))
      }
    }

    if not entry.is_clause() { continue }
    if not obliged[at].is_empty() {
      findings.push(Finding { at, force: :obligation, chain: obliged[at] })
    } else if not recommended[at].is_empty() {
      findings.push(Finding { at, force: :recommendation, chain: recommended[at] })
    } else if not permitted[at].is_empty() {
      findings.push(Finding { at, force: :permission, chain: permitted[at] })
    }
  }

  // A chain also counts for each weaker force.
  prove every finding in findings {
    (finding.force.rank < 3 or not obliged[finding.at].is_empty())
      and (finding.force.rank < 2
        or (is_chain(standard, product, :recommendation, finding.chain)
          and not recommended[finding.at].is_empty()))
      and is_chain(standard, product, :permission, finding.chain)
      and not permitted[finding.at].is_empty()
  }

  findings
}
