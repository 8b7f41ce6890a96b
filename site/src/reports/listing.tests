import ../generated
import ../rules/shortlist
import ../samples { lamp, lamps }

test "only clauses have verdicts" {
  found = verdicts(lamps(), shortlist.find(lamps(), lamp()))
  expect found[..8].map(verdict => verdict?.name else "-").join(" ")
    == "- obligation - recommendation permission obligation - excluded"
}

test "in any draft, the sections have each clause once, under its own top section" (seed: u32) {
  standard = generated.draft(seed)
  grouped = sections(standard, standard.clauses())
  expect grouped.flat_map(section => section.clauses) == standard.clauses()
  for section in grouped {
    top = standard.entries[section.at].number
    expect section.clauses.all(at => standard.entries[at].number.cut('.').0 == top)
  }
}
