import ../rules/shortlist
import ../samples { lamp, lamps, position }

test "only clauses have verdicts" {
  found = verdicts(lamps(), shortlist.find(lamps(), lamp()))
  expect found[..8].map(verdict => verdict?.name else "-").join(" ")
    == "- obligation - recommendation permission obligation - excluded"
}

test "a search looks at numbers, words and headings" {
  at = position(lamps(), "3.1.1")
  expect matches(lamps(), at, each("", " ", "3", "3.1.1", "UNIQUE", "security erased", "3.2"))
  expect not matches(lamps(), at, each("1.1", "unique radio", "["))
}
