import ../draft/parser
import ../generated
import ../samples { Choice, Sketch, edited, lamp, lamps, relays, relays_source, tangle }

fn listed(product: Product, force: Force) -> Text {
  standard = lamps()
  findings = find(standard, product).filter(finding => finding.force == force)
  findings.map(finding => standard.entries[finding.at].number).join(" ")
}

fn chain_to(number: Str, product: Product) -> Text? {
  standard = lamps()
  finding = try find(standard, product).first_where(it => standard.find(number) == it.at)
  finding.chain.map(at => standard.entries[at].number).join(" > ")
}

test "clauses are sorted by their verbs, and neither a note nor a pointer brings anything in" {
  expect listed(lamp(), :obligation) == "1.1 1.4"
  expect listed(lamp(), :recommendation) == "1.2 A.1"
  expect listed(lamp(), :permission) == "1.3"
}

test "a heading's condition is inherited" {
  expect listed(Product { class: "hub" }, :obligation) == "1.1 1.4 3.1.1 3.2 3.3"
}

test "a reference reaches into a section for another class, round a circle, and lists each once" {
  expect listed(lamp(["radio"]), :obligation) == "1.1 1.4 2.1 2.2 3.1.1 3.2"
  expect chain_to("3.2", lamp(["radio"])) == "2 > 2.2 > 3.1.1 > 3.2"
}

test "a clause that a reference reaches keeps its own condition" {
  expect chain_to("3.1.2", lamp(["radio"])) is none
  expect chain_to("3.1.2", lamp(["radio", "mains"])) == "2 > 2.1 > 3.1 > 3.1.2"
}

test "a heading's exception holds against a reference" {
  expect listed(lamp(["radio", "battery"]), :obligation) == "1.1 1.4 2.1 2.2"
}

test "a clause takes its firmest chain" {
  expect chain_to("A.1", lamp()) == "1 > 1.2 > A.1"
  expect chain_to("A.1", lamp(["mains"])) == "4 > 4.1 > A.1"
  expect listed(lamp(["mains"]), :obligation) == "1.1 4.1 A.1"
  expect listed(lamp(["mains"]), :recommendation) == "1.2"
}

fn verbs(standard: Standard, product: Product) -> Text {
  find(standard, product).map(it => "{standard.entries[it.at].number} {it.force.verb}").join(", ")
}

test "a reference passes a heading's own condition, but not those under it" {
  expect verbs(relays(), lamp()) == "1.1 shall, 2.1 shall"
  expect verbs(relays(), lamp(["mains"])) == "1.1 shall, 2.1 shall, 2.2 shall"
  expect verbs(relays(), Product { class: "hub" }) == "1.1 shall, 2.1 shall, 2.3.1 shall"
}

test "a reference that passes a heading's condition doesn't pass its exception" {
  expect verbs(relays(), lamp(["battery"])) == "1.1 shall"
}

test "a section is only as firm as the reference that passes its condition" {
  standard = parser.parse(edited(relays_source, "shall meet", "should meet"))
  expect verbs(standard, lamp()) == "1.1 should, 2.1 should"
}

test "a weaker reference doesn't soften a section whose condition is met" {
  standard = parser.parse(edited(relays_source, "shall meet", "should meet"))
  expect verbs(standard, Product { class: "hub" }) == "1.1 should, 2.1 shall, 2.3.1 shall"
}

test "a clause keeps its own condition, and a section can't bring itself in" {
  standard = parser.parse(edited(relays_source, "meet [2]", each("meet [2.2]", "meet [see 2]")))
  expect verbs(standard, lamp()) == "1.1 shall"
}

test "a clause that's brought in from outside can refer to the rest of its own section" {
  standard = parser.parse(edited(relays_source, "meet [2]", "meet [2.1]"))
  expect verbs(standard, lamp(["mains"])) == "1.1 shall, 2.1 shall, 2.2 shall"
}

test "a subheading that one reference passes isn't any firmer for its parent being in" {
  standard =
    parser.parse(edited(relays_source, "# 2 Security", "1.2 It may meet [2.3].\n# 2 Security"))
  expect verbs(standard, lamp()) == "1.1 shall, 1.2 may, 2.1 shall, 2.3.1 may"
}

// A slow model that has no search. It raises each entry's rank until none changes.
fn model_ranks(standard: Standard, product: Product) -> List<Int> {
  entries = standard.entries
  var ranks = List.filled(entries.size, 0)
  loop {
    before = copy ranks
    for at, entry in entries {
      if entry.kind is not :heading and not entry.covers(product) { continue }
      if standard.lineage(at).any(above => entries[above].excepts(product)) { continue }
      var offered = if entry.parent is some(parent) { ranks[parent] } else { 3 }
      if entry.is_by_reference or not entry.covers(product) { offered = 0 }
      for from, other in entries {
        if other.references.has(at) { offered = max(offered, ranks[from]) }
      }

      ranks[at] = match entry.kind {
        :heading => offered
        :clause(own) => min(offered, own.rank)
        :note | :example => 0
      }
    }

    if ranks == before { return ranks }
  }
}

test "any tangle gives what the slow model does" (sketches: List<Sketch>, choice: Choice) {
  (standard, product) = (tangle(sketches), lamp([choice.name]))
  var expected = List<(Size, Int)>()
  for at, rank in model_ranks(standard, product) {
    if rank > 0 and standard.entries[at].is_clause() { expected.push((at, rank)) }
  }

  expect find(standard, product).map(finding => (finding.at, finding.force.rank)) == expected
}

// How many entries the shortest chain of one force has, for each entry that has such a chain.
fn model_lengths(standard: Standard, product: Product, force: Force) -> List<Int?> {
  entries = standard.entries
  var lengths = List.filled<Int?>(entries.size, none)
  loop {
    before = copy lengths
    for at, entry in entries {
      is_firm = entry.kind is :heading or (entry.kind is :clause(own) and own.rank >= force.rank)
      if not is_firm or (entry.is_clause() and not entry.covers(product)) { continue }
      if standard.lineage(at).any(above => entries[above].excepts(product)) { continue }
      var offers = List<Int?>()
      if entry.covers(product) and not entry.is_by_reference {
        offers.push(if entry.parent is some(parent) { lengths[parent] } else { 0 })
      }

      for from, other in entries {
        if other.references.has(at) { offers.push(lengths[from]) }
      }

      lengths[at] = offers.filter_map(offer => offer).min().map(least => least + 1)
    }

    if lengths == before { return lengths }
  }
}

test "in any draft, a clause's chain is a shortest one of its force" (seed: u32) {
  standard = generated.draft(seed)
  for product in generated.products() {
    lengths = Force.all.map(force => model_lengths(standard, product, force))
    for finding in find(standard, product) {
      expect lengths[Int(finding.force)][finding.at] == finding.chain.size
    }
  }
}
