import ../generated
import ../rules/shortlist
import ../samples { lamp, lamps, position }

test "only clauses have verdicts" {
  found = verdicts(lamps(), shortlist.find(lamps(), lamp()))
  expect found[..8].map(verdict => verdict?.name else "-").join(" ")
    == "- obligation - recommendation permission obligation - excluded"
}

test "a search looks at numbers, words and headings" {
  at = position(lamps(), "3.1.1")
  expect matches(lamps(), at, each("", " ", "3", "3.1.1", "UNIQUE", "security erased", "3.2"))
  expect not matches(lamps(), at, each("1.1", "unique radio", "["))
}

test "in any draft, the sections have each clause once, under its own top section" (seed: u32) {
  standard = generated.draft(seed)
  grouped = sections(standard, standard.clauses())
  expect grouped.flat_map(section => section.clauses) == standard.clauses()
  for section in grouped {
    top = standard.entries[section.at].number
    expect section.clauses.all(at => standard.entries[at].number.cut('.').0 == top)
  }
}
