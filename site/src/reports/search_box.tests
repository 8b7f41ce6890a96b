import ../draft/bundled
import ../draft/parser
import ../generated
import ../samples { lamps, position }

test "a search looks at numbers, words and headings" {
  at = position(lamps(), "3.1.1")
  expect matches(lamps(), at, each("", " ", "3", "3.1.1", "UNIQUE", "security erased", "3.2"))
  expect not matches(lamps(), at, each("1.1", "unique radio", "["))
}

fn is_found_by_its_headings(standard: Standard, at: Size) -> Bool {
  headings = standard.lineage(at).filter(above => above != at)
  headings.all(above => matches(standard, at, standard.entries[above].title()))
}

test "each heading of HD 4120, as it's printed, finds every clause under it" {
  standard = parser.parse(bundled.source)
  expect standard.clauses().filter(at => not is_found_by_its_headings(standard, at)).is_empty()
}

const title_parts: List<Str> = [
  "Annex", "annex", "A", "b", "A:", "B,", ":", "(", "[see A]", "Tests", "É", "ß", "\u{301}", "5.2",
  " ", " ", " ", " ", "\t", "\u{a0}",
]

test "any heading, as it's printed, finds the clause under it" (picks: List<u8>) {
  title = picks.map(pick => Text(generated.one_of(title_parts, pick))).join(each("", " "))
  standard = parser.parse("""
    class lamp | Lamp | It glows.
    # 1 {title}
    1.1 It shall glow.
    # A {title}
    # A.1 {title}
    A.1.1 It shall glow.
    """)
  expect standard.clauses().filter(at => not is_found_by_its_headings(standard, at)).is_empty()
}

const annexes_source = """
  class lamp | Lamp | It glows.
  # 1 General
  1.1 It shall meet Annex [A].
  1.2 It shall be marked (see ANNEX\u{a0}B).
  1.3 An annex and a lid shall pass [A.1].
  1.4 It shall be a lamp.
  # 2 Beyond annex a
  2.1 It shall glow.
  # A Tests
  A.1 It shall be dropped.
  A.2 It shall be rubbed as in Annex [B].
  # B
  B.1 It shall be a test.
  """

fn found_in_annexes(search: Str) -> Text {
  standard = parser.parse(annexes_source)
  found = standard.clauses().filter(at => matches(standard, at, search))
  found.map(at => standard.entries[at].number).join(" ")
}

test "an annex's name finds what's under it and what names it, and nothing else" {
  annex = "{each("Annex", "annex", "ANNEX")}{each(" ", "  ", "\u{a0}")}"
  colon = each("", ":")
  expect found_in_annexes("{annex}{each("A", "a")}{colon}") == "1.1 2.1 A.1 A.2"
  expect found_in_annexes("{annex}{each("B", "b")}{colon}") == "1.2 A.2 B.1"
  expect found_in_annexes("{annex}C{colon}") == ""
  expect found_in_annexes(annex) == "1.1 1.2 1.3 2.1 A.1 A.2 B.1"
}

test found_in_annexes {
  "Annex A dropped" => "A.1"
  "glow Annex A:"   => "2.1"
  "Annex A Annex B" => "A.2"
  "Annex B a"       => "1.2 A.2 B.1"
  "Annex A.1"       => "1.3 A.1"
  "Annex and"       => "1.3"
  "nex"             => "1.1 1.2 1.3 2.1 A.2"
}
