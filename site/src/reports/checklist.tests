import ../draft/parser
import ../generated
import ../samples { lamp, lamps }

test "the Markdown has a box and a chain for each clause" {
  expect as_markdown(lamps(), lamp()) == """
    # Checklist for T 1: Lamps

    Product: Lamp, with no optional features

    In a chain of reasons, › goes down through a heading, and → follows a reference.

    ## Obligations (2)

    - [ ] **1.1** It shall be marked (see B).
      - Lamp: 1 › 1.1
    - [ ] **1.4** It shall sleep.
      - Lamp: 1 › 1.4

    ## Recommendations (2)

    - [ ] **1.2** It should pass A.1.
      - Lamp: 1 › 1.2
    - [ ] **A.1** It shall survive a "hard" drop.
      - Lamp: 1 › 1.2 → A.1. It says “shall”, but is reached through 1.2, which only says “should”.

    ## Permissions (1)

    - [ ] **1.3** It may be blue.
      - Lamp: 1 › 1.3

    """
}

test "the spreadsheet reads back with the obligations first" {
  expect csv.rows(as_csv(lamps(), lamp(["mains"])), ',').map(row => row.join("|")) == [
    "Done|Clause|Kind|Text|Why it applies|Evidence",
    "|§ 1.1|Obligation|It shall be marked (see B).|Lamp: 1 › 1.1|",
    "|§ 4.1|Obligation|It shall pass A.1.|Mains: 4 › 4.1|",
    `|§ A.1|Obligation|It shall survive a "hard" drop.|Mains: 4 › 4.1 → A.1|`,
    "|§ 1.2|Recommendation|It should pass A.1.|Lamp: 1 › 1.2|",
    "|§ 1.3|Permission|It may be blue.|Lamp: 1 › 1.3|",
  ]
}

test "in any draft, both checklists have just the shortlist, each clause with its kind and its chain" (
  seed: u32,
  pick: u8,
) {
  (standard, product) = (generated.draft(seed), generated.products()[pick % 16])
  findings = shortlist.find(standard, product)
  var expected = List<Text>()
  for force in Force.all {
    for finding in findings.filter(it => it.force == force) {
      route = reasons.route(standard, finding.chain)
      expected.push("{force.name} {standard.entries[finding.at].number} {route}")
    }
  }

  rows = csv.rows(as_csv(standard, product), ',')
  expect rows[1..].map(
    row => "{row[2].lower_ascii()} {row[1].trim_prefix("§ ")} {route_in(row[4])}"
  ) == expected

  var kind = "", listed = List<Text>()
  markdown = as_markdown(standard, product)
  lines = markdown.lines()
  for i, line in lines {
    if line.strip_prefix("## ") is some(title) { kind = title.cut_text("s (").0.lower_ascii() }
    if line.strip_prefix("- [ ] **") is some(item) {
      listed.push("{kind} {item.cut('*').0} {route_in(lines[i + 1])}")
    }
  }

  expect listed == expected
}

fn route_in(reason: Str) -> Str { (reason.cut_text(": ").1 else "").cut_text(". It says").0 }

expect escaped("2*3 <b>") == `2\*3 \<b>`

test "a label's first sign isn't taken for the start of a quotation" {
  standard = parser.parse("class big | > 100 W | It's big.\n# 1 General\n1.1 It shall stay cool.")
  expect as_markdown(standard, Product { class: "big" }).contains(`  - \> 100 W: 1 › 1.1`)
}

// These are all the ways in which CommonMark lets a line begin something other than a paragraph.
test "no label begins a block of its own in the Markdown, and each reads back as it was" {
  label = each(">", "#", "##", "-", "+", "*", "1.", "20)", "```", "~~~", "<p>", "[a]:") + " x"
  standard = parser.parse("class big | {label} | It's big.\n# 1 General\n1.1 It shall stay cool.")
  markdown = as_markdown(standard, Product { class: "big" })
  line = markdown.lines().filter_map(it => it.strip_prefix("  - "))[0]
  expect line.trim_start_chars(ascii_set("0123456789")).starts_with(`\`)
  expect line.replace(`\`, "") == "{label}: 1 › 1.1"
}
