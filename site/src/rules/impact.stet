// What ticking a feature would do to a product's obligations.
import ./product { Product }
import ./shortlist { Finding }
import ./standard { Standard }

// A feature can also lift obligations, by meeting an exception. The two are kept apart, since a net
// figure would hide new work.
pub data Impact { added: List<Size> = [], lifted: List<Size> = [] }

spec fn obliges(findings: [Finding], at: Size) -> Bool {
  any finding in findings { finding.at == at and finding.force is :obligation }
}

spec fn is_ascending(positions: [Size]) -> Bool {
  every later in 0..positions.size {
    every earlier in 0..later { positions[earlier] < positions[later] }
  }
}

// The feature has to be one that isn't ticked yet.
pub fn of_ticking(standard: Standard, product: Product, feature: Str) -> Impact {
  spec before = shortlist.find(standard, product)
  spec after = shortlist.find(standard, product.toggled(feature))
  claim every at: Size {
    result.added.has(at) == (obliges(after, at) and not obliges(before, at))
  }

  claim every at: Size {
    result.lifted.has(at) == (obliges(before, at) and not obliges(after, at))
  }

  claim is_ascending(result.added) and is_ascending(result.lifted)

  was_obliged = obligations(shortlist.find(standard, product))
  is_obliged = obligations(shortlist.find(standard, product.toggled(feature)))
  var added = List<Size>(), lifted = List<Size>()
  for at in 0..standard.entries.size {
    if is_obliged.has(at) and not was_obliged.has(at) { added.push(at) }
    if was_obliged.has(at) and not is_obliged.has(at) { lifted.push(at) }
  }

  Impact { added, lifted }
}

fn obligations(findings: [Finding]) -> Set<Size> {
  claim every at: Size { result.has(at) == obliges(findings, at) }

  var positions = Set<Size>()
  for finding in findings {
    if finding.force is :obligation { positions.add(finding.at) }
  }

  positions
}
