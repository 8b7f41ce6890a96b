import ../draft/parser
import ../generated
import ../samples { edited, lamp, lamps, lamps_source, position, relays_source }
import ./reasons

fn referrers(standard: Standard, number: Str, product: Product) -> List<Text> {
  findings = shortlist.find(standard, product)
  subject = findings.first_where(it => it.at == position(standard, number)) else panic("it applies")
  other_referrers(standard, product, findings, subject).map(at => standard.entries[at].number)
}

test "other referrers are those that apply, whether they name the clause or its heading" {
  expect referrers(lamps(), "3.1.1", lamp(["radio"])) == ["2.1", "3.2"]
  expect referrers(lamps(), "A.1", lamp(["mains"])) == ["1.2"]
  expect referrers(lamps(), "A.1", lamp()).is_empty()
}

test "a reference to a heading whose own condition fails is another way in" {
  standard = parser.parse(edited(lamps_source, "may be blue", "may meet [3]"))
  expect referrers(standard, "3.1.1", lamp(["radio"])) == ["1.3", "2.1", "3.2"]
}

test "a reference to a heading isn't a way into a subheading whose condition fails" {
  standard = parser.parse(
    edited(
      relays_source,
      "# 2 Security",
      "1.2 It shall meet [2.3].\n1.3 It may meet [2.3].\n# 2 Security",
    )
  )
  expect referrers(standard, "2.3.1", lamp()) == ["1.3"]
  expect referrers(standard, "2.3.1", Product { class: "hub" }) == ["1.1", "1.2", "1.3", "2.1"]
}

fn circle_through(number: Str) -> Text? {
  reasons.route(lamps(), try circle(lamps(), lamp(["radio"]), position(lamps(), number)))
}

expect circle_through("3.2") == "3.2 → 3.1 › 3.1.1 → 3.2"
expect circle_through("2.2") is none

test "a circle doesn't go down into a heading that only a reference gets past" {
  standard = parser.parse(
    edited(relays_source, "relay alarms.", "meet [2].\n# 3 Alarms\n3.1 It shall meet [2.3].")
  )
  at = position(standard, "2.3.1")
  expect circle(standard, lamp(), at) is none
  expect circle(standard, Product { class: "hub" }, at).map(it => reasons.route(standard, it))
    == "2.3.1 → 2 › 2.3 › 2.3.1"
}

test "a lever can be a tick or an untick" {
  found = levers(lamps(), lamp(["radio"]), position(lamps(), "3.2"))
  expect found.map(it => "{it.feature.id} {it.verdict.name}")
    == ["radio excluded", "battery excluded"]
}

test "in any draft, the levers are the features that change a clause's listing" (
  seed: u32,
  pick: u8,
) {
  (standard, product) = (generated.draft(seed), generated.product(pick))
  at = standard.clauses()[seed % standard.clauses().size]
  expected = ["radio", "mains", "battery"].filter(id => {
    force_of(standard, product.toggled(id), at) != force_of(standard, product, at)
  })

  expect levers(standard, product, at).map(lever => lever.feature.id).join(" ")
    == expected.map(id => Text(id)).join(" ")
}

fn force_of(standard: Standard, product: Product, at: Size) -> Text {
  shortlist.find(standard, product).first_where(it => it.at == at)?.force.name else ""
}

test "the most remote obligation of each section is easy to miss" {
  findings = shortlist.find(lamps(), lamp(["radio", "mains"]))
  expect easy_to_miss(lamps(), findings, 9) == [position(lamps(), "3.2"), position(lamps(), "A.1")]
  expect easy_to_miss(lamps(), findings, 1) == [position(lamps(), "3.2")]
  expect easy_to_miss(lamps(), shortlist.find(lamps(), lamp()), 9).is_empty()
}
