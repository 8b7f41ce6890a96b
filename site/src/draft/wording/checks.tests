import ../../generated { one_of }
import ../../samples { two_tests_source }
import ../complaints { complaint, example_would_bind, needs_own_line, needs_verb, start }
import ../parser

test "a clause with several mistakes gets the message for just one" {
  expect complaint(two_tests_source("Note: it passes tests such as [A.1] to [A.2]."))
    == "4: {needs_own_line}"
  expect complaint(two_tests_source("It passes tests such as [A.1] to [A.2]."))
    == "4: {example_would_bind}"
  expect complaint(two_tests_source("It passes [A.1] to [A.2]."))
    == "4: 1.1 needs exactly one of “shall”, “should” and “may”."
  expect complaint(two_tests_source("It shall be blue; it passes [A.1] to [A.2]."))
    == "4: {needs_verb}"
}

const vocabulary = [
  "shall", "SHOULD", "may", "May", "must", "no", "not", "only", "if", "that", "and", "for",
  "example", "e.g.", "note", "such", "as", "[1]", "[see 1]", ",", ".", ":", "(", ")", "-", "–", "é",
  "instance", ";", "which", "is", "the", "cannot", "NB", "\u{fe0f}", " ", " ", " ", " ", " ",
  "but", "except", "need",
]

test "any wording is either read whole or refused, with no panic" (picks: List<u8>) {
  text = picks.map(pick => Text(one_of(vocabulary, pick))).join(each("", " "))
  standard = parser.parse("{start}1.1 {text}") catch mistake {
    expect mistake.line == 4
    return
  }

  expect standard.entries[1].text == text.trim()
}
