import ../../generated { one_of }
import ../../samples { edited }
import ../bundled
import ../complaints { complaint, start }

const is_range =
  "A range would leave out the clauses between its ends. Name each clause, or their heading."

fn alarm_meeting(words: Str) -> Text {
  edited(bundled.source, "[8.4.1], [8.4.2] and [8.4.3]", words)
}

test "a range of clauses is refused" {
  range = each(
    "[8.4.1] to [8.4.3]",
    "[8.4.1]–[8.4.3]",
    "[8.4.1] - [8.4.3]",
    "[8.4.1] THROUGH [8.4.3]",
    "[see 8.4.1] to [8.4.3]",
  )
  expect complaint(alarm_meeting(range)) == "416: {is_range}"
}

test "a range can point, or stand in a note, and “to” can begin other words" {
  harmless = each(
    "[8.4] ([see 8.4.1] to [see 8.4.3])",
    "[8.4.1] to the same level as [8.4.3]",
    "[8.4].\nNOTE That is [8.4.1] to [8.4.3]",
  )
  expect complaint(alarm_meeting(harmless)) == "none"
}

const range_links: List<Str> = ["to", "TO", "Through", "-", "--", "–", "—"]

const list_links: List<Str> = [
  "", ",", "and", "or", "into", "to meet", "- and", "throughout", "t o",
]

const gaps: List<Str> = ["", " ", " \t ", "\u{a0}", "\u{2009}"]

// The clause is put together from its parts, so the answer is known without reading it again.
test "a clause is accepted just when each of its ranges only points" (
  picks: List<(u8, u8, u8, Bool)>,
) {
  var text = "It shall meet [see 1]", did_refer = false
  links = range_links + list_links
  for (before, link_pick, after, refers) in picks {
    link = one_of(links, link_pick)
    end = if refers { "[1]" } else { "[see 1]" }
    longer = "{text}{one_of(gaps, before)}{link}{one_of(gaps, after)}{end}"
    if range_links.has(link) and (did_refer or refers) {
      expect complaint("{start}1.1 {longer} and [1].") == "4: {is_range}"
    } else {
      expect complaint("{start}1.1 {longer}.") == "none"
      (text, did_refer) = (longer, refers)
    }
  }
}

test "any of Unicode's dashes makes a range, with any of its spaces" {
  var dashes: List<Char> = ['−'], spaces = List<Char>()
  for code in 0..0x20000 {
    mark = Char.of(u32(code)) else continue
    if unicode.category(mark) is :dash_punctuation { dashes.push(mark) }
    if unicode.category(mark) is :space_separator { spaces.push(mark) }
  }

  for dash in dashes {
    for gap in spaces {
      expect complaint("{start}1.1 It shall meet [1]{gap}{dash}{gap}[1.1].") == "4: {is_range}"
    }
  }
}
