import ../draft/bundled
import ../draft/parser
import ../generated
import ../samples { position }
import ./lineup
import ./shortlist

const forces: List<Force?> = [:obligation, :recommendation, :permission, none]

// Checks one lane in every `stride` against its product's own shortlist.
fn check_lanes(standard: Standard, batch: Batch, stride: Size) {
  sweep = Sweep(standard, batch)
  for lane in 0..batch.size by stride {
    listed = Map.of(shortlist.find(standard, batch.product(lane)), it => (it.at, it.force))
    for at in standard.clauses() {
      expect forces.filter(force => sweep.listing(at, force).has(lane)) == [listed.get(at)]
    }
  }
}

test "in any draft, each lane has its product's shortlist" (seed: u32) {
  standard = generated.draft(seed)
  for batch in lineup.batches(standard.preface) { check_lanes(standard, batch, 1) }
}

test "so it has in batches of thousands" {
  standard = parser.parse(bundled.source)
  for batch in lineup.batches(standard.preface) { check_lanes(standard, batch, 509) }
}

test "a long circle of references that runs backward is followed to its end" {
  var source = "class lamp | Lamp | Glows\n# 1 General\n1.1 It shall pass [A.500].\n"
  source.add("# A Tests\nonly by reference\nA.1 It shall pass [A.500].\n")
  for n in 2..=500 { source.add("A.{n} It shall pass [A.{n - 1}].\n") }
  standard = parser.parse(source)
  batch = lineup.batches(standard.preface)[0]
  expect Sweep(standard, batch).listing(position(standard, "A.1"), :obligation).list() == [0]
}

test "a feature that the draft lacks isn't taken for its class of that name" {
  standard = samples.relays()
  batch = Batch { class: "lamp", size: 1, ticks: Map.of(["hub"], id => (Text(id), BitSet.of([0]))) }
  expect Sweep(standard, batch).listing(position(standard, "2.3.1"), none).list() == [0]
}
