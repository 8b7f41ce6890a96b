import unicode
import ../../generated { one_of }
import ../../rules/shortlist
import ../../samples { lamp, small_source }
import ../complaints { complaint, needs_verb, start }
import ../parser

test "a remark in a sentence of its own can point, and can't refer" {
  remark = each("Some makers use", "Comment: some use", "One way is in")
  expect complaint("{start}1.1 It shall be blue. {remark} [see 1].") == "none"
  expect complaint("{start}1.1 It shall be blue. {remark} [1].") == "4: {needs_verb}"
}

test "a waiver or a remark can't refer, and nor can harmless words that look like one" {
  clause = each(
    "It shall be blue; some makers use [A.1].",
    "It shall be blue and NEED  NOT meet [A.1].",
    "It shall be blue, except that [A.1] does not apply.",
    "[A.1] need not be met, but it shall be blue.",
    "It shall be light but strong enough to pass [A.1].",
  )
  expect complaint(small_source(clause)) == "4: {needs_verb}"
}

fn obligations(source: Str) -> List<Text> {
  standard = parser.parse(source)
  found = shortlist.find(standard, lamp()).filter(it => it.force is :obligation)
  found.map(it => standard.entries[it.at].number)
}

test "a reference binds when its own part of the sentence has the verb" {
  clause = each(
    "It shall be blue; it shall meet [A.1].",
    "All parts except the lid shall meet [A.1].",
    "A part that need not be marked shall meet [A.1].",
    "It shall have a button that meets [A.1].",
    "It shall pass the drop test ([A.1]).",
  )
  expect obligations(small_source(clause)) == ["1.1", "A.1"]
}

const cuts: List<Str> = [
  "; ", ";", ", but ", " BUT ", " (but ", ", except ", " Except\tthat ", " need not ",
  " NEED \t Not ", " need\u{a0}not ", ". It ", "! It ",
]

// Each of these looks a little like a cut, and isn't one.
const joints: List<Str> = [
  " and ", ", ", ": ", " (", ") ", " button ", " debut ", " exception ", " need ", " not ",
  " need nothing ", " kneed not ", " need (not ", " need—not ", " need a not ", " approx. 5 V ",
]

const phrases: List<Str> = ["shall glow", "SHALL meet [1]", "meet [1]", "meet [see 1]", "in May"]

// The clause is put together from its parts, so the answer is known without cutting it up again.
test "a clause is accepted just when each part that refers has the verb" (
  picks: List<(u8, u8, Bool)>,
) {
  var text = "It shall glow", parts: List<Text> = ["It shall glow"]
  for (phrase_pick, link_pick, is_cut) in picks {
    links = if is_cut { cuts } else { joints }
    phrase = one_of(phrases, phrase_pick)
    text.add("{one_of(links, link_pick)}{phrase}")
    if is_cut { parts.push("") }
    parts[parts.size - 1].add(phrase)
    is_sound = parts.all(part => part.lower_ascii().contains("shall") or not part.contains("[1]"))
    expect complaint("{start}1.1 {text}.") == if is_sound { "none" } else { "4: {needs_verb}" }
  }
}

test "each cut parts a reference from a verb on either side of it, and nothing else does" {
  verb = each("shall", "should")
  for link in cuts + joints {
    expected = if cuts.has(link) { "4: {needs_verb}" } else { "none" }
    expect complaint("{start}1.1 It {verb} glow{link}meet [1].") == expected
    expect complaint("{start}1.1 To meet [1]{link}it {verb} glow.") == expected
    expect complaint("{start}1.1 It {verb} glow{link}meet [see 1].") == "none"
  }
}

test "any of Unicode's spaces can stand in “need not”" {
  for code in 0..=0x3000 {
    gap = Char.of(u32(code)) else continue
    if unicode.category(gap) is not :space_separator { continue }
    expect complaint("{start}1.1 It shall glow and need{gap}not meet [1].") == "4: {needs_verb}"
  }
}

test "a waiver can point" {
  expect obligations(small_source("It shall be blue, but need not meet [see A.1].")) == ["1.1"]
}
