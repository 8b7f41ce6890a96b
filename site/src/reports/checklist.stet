// Writes a shortlist out as a checklist.
import csv
import ../draft/brackets
import ../rules/ordering { Row }
import ../rules/product { Product }
import ../rules/shortlist { Finding }
import ../rules/standard { Force, Standard }
import ./listing
import ./markdown { as_paragraph, escaped }
import ./reasons

const elsewhere_label = "Steps listed elsewhere"

// Without this, a spreadsheet would turn a number such as 2.1.3 into a date.
const section_sign = "§ "

pub fn as_markdown(standard: Standard, product: Product, is_amended: Bool = false) -> Text {
  findings = shortlist.find(standard, product)
  var text = "# Checklist for {escaped(standard.preface.name(is_amended))}\n\n"
  text.add("Product: {escaped(reasons.describe(standard, product))}\n\n")
  text.add("In a chain of reasons, › goes down through a heading, and → follows a reference.\n")
  for force in Force.all {
    rows = ordering.rows(standard, product, findings, force)
    text.add("\n## {listing.verdict_for(force).title} ({rows.size})\n\n")
    for row in rows {
      entry = standard.entries[row.finding.at]
      indent = "  ".repeat(row.depth)
      text.add("{indent}- [ ] **{entry.number}** {escaped(brackets.plain(entry.text))}\n")
      text.add("{indent}  - {as_paragraph(why(standard, product, row.finding))}\n")
      if not row.elsewhere.is_empty() {
        text.add("{indent}  - {elsewhere_label}: {places(standard, rows, row.elsewhere, "")}\n")
      }
    }
  }

  text
}

pub fn as_csv(standard: Standard, product: Product) -> Text {
  findings = shortlist.find(standard, product)
  var sheet = csv.Writer.for_people(',')
  sheet.write_row([
    "Done",
    "Clause",
    "Kind",
    "Text",
    "Why it applies",
    "Evidence",
    "Step of",
    elsewhere_label,
  ])
  for force in Force.all {
    rows = ordering.rows(standard, product, findings, force)
    for row in rows {
      sheet.write_row([
        "",
        clause_cell(standard, row.finding),
        listing.verdict_for(force).label,
        brackets.plain(standard.entries[row.finding.at].text),
        why(standard, product, row.finding),
        "",
        if row.caller is some(caller) { clause_cell(standard, rows[caller].finding) } else { "" },
        places(standard, rows, row.elsewhere, section_sign),
      ])
    }
  }

  // Excel needs this mark to read the file as UTF-8.
  "\u{feff}{sheet.take_text()}"
}

fn clause_cell(standard: Standard, finding: Finding) -> Text {
  "{section_sign}{standard.entries[finding.at].number}"
}

// Where to find some rows, as in "A.2.1 (under 3.1.2), A.4". The sign goes before each number.
fn places(standard: Standard, rows: [Row], steps: [Size], sign: Str) -> Text {
  steps
    .map(step => {
      name = "{sign}{standard.entries[rows[step].finding.at].number}"
      caller = rows[step].caller else return name
      "{name} (under {sign}{standard.entries[rows[caller].finding.at].number})"
    })
    .join(", ")
}

fn why(standard: Standard, product: Product, finding: Finding) -> Text {
  summary = reasons.summary(standard, product, finding.chain)
  if reasons.softening(standard, finding) is some(note) { "{summary}. {note}" } else { summary }
}
