import ../draft/bundled
import ../draft/parser
import ../generated
import ../samples { drops_source, edited, lamp, lamps, two_tests_source }

test "the Markdown has a box and a chain for each clause" {
  expect as_markdown(lamps(), lamp()) == """
    # Checklist for T 1: Lamps

    Product: Lamp, with no optional features

    In a chain of reasons, › goes down through a heading, and → follows a reference.

    ## Obligations (2)

    - [ ] **1.1** It shall be marked (see B).
      - Lamp: 1 › 1.1
    - [ ] **1.4** It shall sleep.
      - Lamp: 1 › 1.4

    ## Recommendations (2)

    - [ ] **1.2** It should pass A.1.
      - Lamp: 1 › 1.2
      - [ ] **A.1** It shall survive a "hard" drop.
        - Lamp: 1 › 1.2 → A.1. It says “shall”, but is reached through 1.2, which only says “should”.

    ## Permissions (1)

    - [ ] **1.3** It may be blue.
      - Lamp: 1 › 1.3

    """
}

test "the spreadsheet reads back with the obligations first" {
  expect csv.rows(as_csv(lamps(), lamp(["mains"])), ',').map(row => row.join("|")) == [
    "Done|Clause|Kind|Text|Why it applies|Evidence|Step of|Steps listed elsewhere",
    "|§ 1.1|Obligation|It shall be marked (see B).|Lamp: 1 › 1.1|||",
    "|§ 4.1|Obligation|It shall pass A.1.|Mains: 4 › 4.1|||",
    `|§ A.1|Obligation|It shall survive a "hard" drop.|Mains: 4 › 4.1 → A.1||§ 4.1|`,
    "|§ 1.2|Recommendation|It should pass A.1.|Lamp: 1 › 1.2|||",
    "|§ 1.3|Permission|It may be blue.|Lamp: 1 › 1.3|||",
  ]
}

// The Markdown from its first list on.
fn lists(source: Str) -> Text {
  markdown = as_markdown(parser.parse(source), lamp())
  markdown.cut_text("follows a reference.\n\n").1 else panic("the key should come before the lists")
}

test "in the Markdown, a step and its reasons are indented under the clause that calls for it" {
  expect lists(drops_source) == """
    ## Obligations (8)

    - [ ] **1.1** It shall pass A.3 and A.1.
      - Lamp: 1 › 1.1
      - [ ] **A.1.1** It shall be dropped on the floor of A.4.
        - Lamp: 1 › 1.1 → A.1 › A.1.1
        - [ ] **A.4** The floor shall be concrete.
          - Lamp: 1 › 1.1 → A.1 › A.1.1 → A.4
      - [ ] **A.1.3** Afterward, it shall work.
        - Lamp: 1 › 1.1 → A.1 › A.1.3
      - [ ] **A.3** It shall be rubbed.
        - Lamp: 1 › 1.1 → A.3
    - [ ] **1.2** It shall meet 2.1, and be marked (see A.1).
      - Lamp: 1 › 1.2
    - [ ] **1.4** It shall be packed.
      - Lamp: 1 › 1.4
    - [ ] **2.1** It shall be quiet.
      - Lamp: 1 › 1.2 → 2.1

    ## Recommendations (0)


    ## Permissions (1)

    - [ ] **A.1.4** It may be scratched.
      - Lamp: 1 › 1.1 → A.1 › A.1.4

    """
}

test "with pointers in place of references, nothing is indented" {
  expect lists(edited(drops_source, "[A.3] and [A.1]", "[see A.3] and [see A.1]")) == """
    ## Obligations (4)

    - [ ] **1.1** It shall pass see A.3 and see A.1.
      - Lamp: 1 › 1.1
    - [ ] **1.2** It shall meet 2.1, and be marked (see A.1).
      - Lamp: 1 › 1.2
    - [ ] **1.4** It shall be packed.
      - Lamp: 1 › 1.4
    - [ ] **2.1** It shall be quiet.
      - Lamp: 1 › 1.2 → 2.1

    ## Recommendations (0)


    ## Permissions (0)


    """
}

test "a softened step still says why" {
  expect as_markdown(parser.parse(drops_source), lamp(["radio"])).contains("""
    ## Recommendations (2)

    - [ ] **1.3** It should pass A.2.
      - Radio link: 1 › 1.3
      - [ ] **A.2.1** It shall be heard at 10 m.
        - Radio link: 1 › 1.3 → A.2 › A.2.1. It says “shall”, but is reached through 1.3, which only says “should”.
    """)
}

test "the spreadsheet names the clause that a step is under" {
  rows = csv.rows(as_csv(parser.parse(drops_source), lamp()), ',')
  expect rows.map(row => "{row[1]}|{row[6]}") == [
    "Clause|Step of",
    "§ 1.1|",
    "§ A.1.1|§ 1.1",
    "§ A.4|§ A.1.1",
    "§ A.1.3|§ 1.1",
    "§ A.3|§ 1.1",
    "§ 1.2|",
    "§ 1.4|",
    "§ 2.1|",
    "§ A.1.4|",
  ]
}

test "a recommendation that repeats an obligatory test has no steps, under it or elsewhere" {
  source = two_tests_source("It shall pass [A.1].\n1.2 It should pass [A.1] again.")
  expect lists(source) == """
    ## Obligations (2)

    - [ ] **1.1** It shall pass A.1.
      - Lamp: 1 › 1.1
      - [ ] **A.1** It shall be dropped.
        - Lamp: 1 › 1.1 → A.1

    ## Recommendations (1)

    - [ ] **1.2** It should pass A.1 again.
      - Lamp: 1 › 1.2

    ## Permissions (0)


    """
  expect csv.rows(as_csv(parser.parse(source), lamp()), ',')[1..].map(row => row.join("|")) == [
    "|§ 1.1|Obligation|It shall pass A.1.|Lamp: 1 › 1.1|||",
    "|§ A.1|Obligation|It shall be dropped.|Lamp: 1 › 1.1 → A.1||§ 1.1|",
    "|§ 1.2|Recommendation|It should pass A.1 again.|Lamp: 1 › 1.2|||",
  ]
}

test "a spreadsheet can't take a clause's words for a formula" {
  standard = parser.parse(two_tests_source("=1+1 shall be on the lid."))
  expect csv.rows(as_csv(standard, lamp()), ',')[1][3] == "'=1+1 shall be on the lid."
}

fn outdoor_display() -> Product {
  Product { class: "sensor", features: ["display", "outdoor"] }
}

// Each line that names steps, after the number of the box that it belongs to.
fn named_steps(markdown: Str) -> List<Text> {
  var number = "", named = List<Text>()
  for line in markdown.lines() {
    if line.cut_text("- [ ] **").1 is some(item) { number = item.cut('*').0 }
    if line.cut_text("- Steps listed elsewhere: ").1 is some(steps) {
      named.push("{number}: {steps}")
    }
  }

  named
}

test "in the Markdown, a test that's repeated says where its steps are" {
  markdown = as_markdown(parser.parse(bundled.source), outdoor_display())
  expect markdown.contains(
    [
      "\n  - [ ] **A.4.3** After 1,000 hours of ultraviolet light, the unit shall pass A.3.2 and A.2.",
      "    - Outdoor use: 13 › 13.1 › 13.1.1 → A.4 › A.4.3",
      "    - Steps listed elsewhere: A.2.1 (under 3.1.2), A.3.2.1 (under 11.2.3), A.3.2.2 (under 11.2.3)\n",
    ].join("\n")
  )
  expect named_steps(markdown) == [
    "A.3.1.1: A.1.1 (under A.2.1), A.1.2 (under A.2.1)",
    "A.3.2.1: A.1.1 (under A.2.1), A.1.2 (under A.2.1)",
    "A.4.3: A.2.1 (under 3.1.2), A.3.2.1 (under 11.2.3), A.3.2.2 (under 11.2.3)",
  ]
}

test "the spreadsheet says so in its last column" {
  rows = csv.rows(as_csv(parser.parse(bundled.source), outdoor_display()), ',')
  last_cells = Map.of(rows, row => (row[1], row[row.size - 1]))
  expect last_cells.get("Clause") == "Steps listed elsewhere" and last_cells.get("§ 13.1.1") == ""
  expect last_cells.get("§ A.4.3")
    == "§ A.2.1 (under § 3.1.2), § A.3.2.1 (under § 11.2.3), § A.3.2.2 (under § 11.2.3)"
}

test "the steps that are elsewhere come after a clause's reasons, and before its own steps" {
  edges = bundled.source.lines().filter(line => line.starts_with("4.1.1 "))[0]
  standard = parser.parse(edited(bundled.source, edges, "4.1.1 Edges shall meet [A.3.1.2]."))
  expect as_markdown(standard, Product { class: "sensor" }).contains("""
    drop test of A.3.1.
      - Simple sensor: 4 › 4.1 › 4.1.2
      - Steps listed elsewhere: A.3.1.2 (under 4.1.1)
      - [ ] **A.3.1.1**
    """)
}

test "a step that calls for its whole annex names the rest of it, and not itself" {
  markdown = as_markdown(parser.parse(bundled.source), Product { class: "appliance" })
  expect named_steps(markdown).filter(line => line.starts_with("C.3.2: ")) == [
    "C.3.2: C.1.1 (under 2.2.3), C.1.2 (under 2.2.3), C.2.1 (under 2.2.3), C.3.1 (under 2.2.3), C.3.3 (under 2.2.3)",
  ]
}

test "a step that's under no clause is named by its number alone" {
  source =
    edited(drops_source, "may be scratched.", "may pass [A.1.5].\nA.1.5 It may pass [A.1.4].")
  standard = parser.parse(source)
  expect named_steps(as_markdown(standard, lamp())) == ["A.1.5: A.1.4"]
  expect as_csv(standard, lamp()).trim().ends_with(",§ A.1.4,§ A.1.4")
}

test "in any draft, both checklists have just the shortlist, each clause with its kind and its chain" (
  seed: u32,
  pick: u8,
) {
  (standard, product) = (generated.draft(seed), generated.product(pick))
  findings = shortlist.find(standard, product)
  var expected = List<Text>()
  for force in Force.all {
    part = ordering.rows(standard, product, findings, force)
    expect part.map(row => row.finding).sorted_by(it => it.at)
      == findings.filter(it => it.force == force)
    numbers = part.map(row => standard.entries[row.finding.at].number)
    for i, row in part {
      route = reasons.route(standard, row.finding.chain)
      caller = if row.caller is some(above) { "§ {numbers[above]}" } else { "" }
      expected.push("{force.name} {numbers[i]} {route} ({caller})")
    }
  }

  rows = csv.rows(as_csv(standard, product), ',')
  expect rows[1..].map(
    row => "{row[2].lower_ascii()} {row[1].trim_prefix("§ ")} {route_in(row[4])} ({row[6]})"
  ) == expected

  // The Markdown's callers are read from its indentation alone.
  var kind = "", listed = List<Text>(), callers: List<Text> = [""]
  markdown = as_markdown(standard, product)
  lines = markdown.lines()
  for i, line in lines {
    if line.strip_prefix("## ") is some(title) { kind = title.cut_text("s (").0.lower_ascii() }
    (indent, some(item)) = line.cut_text("- [ ] **") else continue
    (number, depth) = (item.cut('*').0, indent.size / 2)
    expect indent == "  ".repeat(depth) and lines[i + 1].starts_with("{indent}  - ")
    listed.push("{kind} {number} {route_in(lines[i + 1])} ({callers[depth]})")
    callers.truncate(depth + 1)
    callers.push("§ {number}")
  }

  expect listed == expected
}

test "in any draft, each step that a clause calls for is straight under it or named there" (
  seed: u32,
  pick: u8,
) {
  (standard, product) = (generated.draft(seed), generated.product(pick))
  findings = shortlist.find(standard, product)
  rows = csv.rows(as_csv(standard, product), ',')[1..].list()
  var lines = List<Text>()
  for row in rows {
    clause = findings.filter(it => "§ {standard.entries[it.at].number}" == row[1])[0]
    called = findings.filter(step => ordering.model_calls(standard, product, clause, step))
    names = called.filter_map(step => {
      number = "§ {standard.entries[step.at].number}"
      above = rows.filter(it => it[1] == number)[0][6]
      if number == row[1] or above == row[1] { return none }
      if above.is_empty() { number } else { "{number} (under {above})" }
    })

    expect row[7..].list() == [names.join(", ")]
    if not names.is_empty() { lines.push("{row[1]}: {names.join(", ")}".replace("§ ", "")) }
  }

  expect named_steps(as_markdown(standard, product)) == lines
}

fn route_in(reason: Str) -> Str { (reason.cut_text(": ").1 else "").cut_text(". It says").0 }

test "a label's first sign isn't taken for the start of a quotation" {
  standard = parser.parse("class big | > 100 W | It's big.\n# 1 General\n1.1 It shall stay cool.")
  expect as_markdown(standard, Product { class: "big" }).contains(`  - \> 100 W: 1 › 1.1`)
}

// These are all the ways in which CommonMark lets a line begin something other than a paragraph.
test "no label begins a block of its own in the Markdown, and each reads back as it was" {
  label = each(">", "#", "##", "-", "+", "*", "1.", "20)", "```", "~~~", "<p>", "[a]:") + " x"
  standard = parser.parse("class big | {label} | It's big.\n# 1 General\n1.1 It shall stay cool.")
  markdown = as_markdown(standard, Product { class: "big" })
  line = markdown.lines().filter_map(it => it.strip_prefix("  - "))[0]
  expect line.trim_start_chars(ascii_set("0123456789")).starts_with(`\`)
  expect line.replace(`\`, "") == "{label}: 1 › 1.1"
}
