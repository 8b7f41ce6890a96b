import ../draft/parser
import ../generated
import ../samples { drops_source, edited, lamp }

// Each verdict's part, with the steps in parentheses after the clause that they're under.
fn outlines(source: Str, product: Product) -> List<Text> {
  standard = parser.parse(source)
  findings = shortlist.find(standard, product)
  Force.all.map(force => outline(standard, rows(standard, product, findings, force), none))
}

fn outline(standard: Standard, part: [Row], caller: Size?) -> Text {
  var pieces = List<Text>()
  for i, row in part {
    if row.caller != caller { continue }
    (number, under) = (standard.entries[row.finding.at].number, outline(standard, part, i))
    pieces.push(if under.is_empty() { number } else { "{number} ({under})" })
  }

  pieces.join(", ")
}

test "a clause has its steps under it, and a step of another verdict stays where it is" {
  expect outlines(drops_source, lamp())
    == ["1.1 (A.1.1 (A.4), A.1.3, A.3), 1.2, 1.4, 2.1", "", "A.1.4"]
}

test "a step that a feature brings in takes its place among the others" {
  expect outlines(drops_source, lamp(["outdoor"]))
    == ["1.1 (A.1.1 (A.4), A.1.2, A.1.3, A.3), 1.2, 1.4, 2.1", "", "A.1.4"]
}

test "a softened step goes under the clause that softens it" {
  expect outlines(drops_source, lamp(["radio"]))
    == ["1.1 (A.1.1 (A.4), A.1.3, A.3), 1.2, 1.4, 2.1", "1.3 (A.2.1)", "A.1.4"]
  expect outlines(edited(drops_source, "1.1 It shall pass", "1.1 It may pass"), lamp())
    == ["1.2, 1.4, 2.1", "", "1.1 (A.1.1 (A.4), A.1.3, A.1.4, A.3)"]
}

test "a clause that's itself only by reference is a step" {
  expect outlines(edited(drops_source, "be quiet.", "be quiet.\n  only by reference"), lamp())
    == ["1.1 (A.1.1 (A.4), A.1.3, A.3), 1.2 (2.1), 1.4", "", "A.1.4"]
}

test "a pointer calls for nothing" {
  expect outlines(edited(drops_source, "[A.3] and [A.1]", "[see A.3] and [see A.1]"), lamp())
    == ["1.1, 1.2, 1.4, 2.1", "", ""]
  source = edited(edited(drops_source, "[A.3] and [A.1]", "[see A.3]"), "be packed", "pass [A.3]")
  expect outlines(source, lamp()) == ["1.1, 1.2, 1.4 (A.3), 2.1", "", ""]
}

test "a reference to a heading doesn't call for what a chain can't come down to" {
  barrier = each("if radio", "only by reference")
  var source = edited(drops_source, "[A.3] and [A.1]", "[A]")
  source = edited(source, "be packed", "pass [A.2]")
  source = edited(source, "# A.2 Range", "# A.2 Range\n  {barrier}")
  expect outlines(source, lamp())[0] == "1.1 (A.1.1, A.1.3, A.3, A.4), 1.2, 1.4 (A.2.1), 2.1"
}

test "a step that two clauses call for is listed once, under the first in the checklist" {
  expect outlines(edited(drops_source, "be packed", "be packed on [A.4]"), lamp())[0]
    == "1.1 (A.1.1 (A.4), A.1.3, A.3), 1.2, 1.4, 2.1"
}

test "a step that refers to its own test leaves the test's order alone" {
  expect outlines(
    edited(drops_source, "floor of [A.4]", "floor of [A.4], as in [A.1]"),
    lamp(["outdoor"]),
  )[0] == "1.1 (A.1.1 (A.4), A.1.2, A.1.3, A.3), 1.2, 1.4, 2.1"
}

test "steps that only call for one another are still listed" {
  source =
    edited(drops_source, "may be scratched.", "may pass [A.1.5].\nA.1.5 It may pass [A.1.4].")
  expect outlines(source, lamp())[2] == "A.1.4 (A.1.5)"
  expect outlines(edited(drops_source, "may be scratched", "may pass [A.1] again"), lamp())[2]
    == "A.1.4"
}

// A slow model of “calls for”, as README.md defines it.
pub fn model_calls(standard: Standard, product: Product, clause: Finding, step: Finding) -> Bool {
  var is_step = false, is_referred = false, is_way_down = true, next: Size? = step.at
  while next is some(at) {
    entry = standard.entries[at]
    if is_way_down and standard.entries[clause.at].references.has(at) { is_referred = true }
    if entry.is_by_reference { is_step = true }
    if entry.is_by_reference or not entry.covers(product) { is_way_down = false }
    next = entry.parent
  }

  clause.force == step.force and is_step and is_referred
}

test "in any draft, the rows are the nesting of what calls for what" (seed: u32) {
  standard = generated.draft(seed)
  for product in generated.products() {
    findings = shortlist.find(standard, product)
    items = List.filled_by(findings.size, item => Size(item))
    targets = findings.map(
      clause => items.filter(item => model_calls(standard, product, clause, findings[item]))
    )
    members: List<List<Size>> = items.map(item => [item])
    lines = Calls { targets, members }.nest()
    for force in Force.all {
      part = rows(standard, product, findings, force)
      expect part.map(row => (row.finding, row.depth, row.caller.map(i => part[i].finding)))
        == lines.filter(line => findings[line.item].force == force).map(line => {
          (findings[line.item], line.depth, line.caller.map(i => findings[lines[i].item]))
        })
    }
  }
}
