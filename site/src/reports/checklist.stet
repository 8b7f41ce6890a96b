// Writes a shortlist out as a checklist.
import csv
import ../draft/brackets
import ../rules/ordering
import ../rules/product { Product }
import ../rules/shortlist { Finding }
import ../rules/standard { Force, Standard }
import ./listing { Verdict }
import ./markdown { as_paragraph, escaped }
import ./reasons

const elsewhere_label = "Steps listed elsewhere"

// Without this, a spreadsheet would turn a number such as 2.1.3 into a date.
const section_sign = "§ "

// All that either checklist says of one clause. A field with nothing to say is empty.
data Item { number: Text, depth: Int, words: Text, why: Text, step_of: Text, elsewhere: Text }

data Part { verdict: Verdict, items: List<Item> }

pub fn as_markdown(standard: Standard, product: Product, is_amended: Bool = false) -> Text {
  var text = "# Checklist for {escaped(standard.preface.name(is_amended))}\n\n"
  text.add("Product: {escaped(reasons.describe(standard.preface, product))}\n\n")
  text.add("In a chain of reasons, › goes down through a heading, and → follows a reference.\n")
  for part in parts(standard, product) {
    text.add("\n## {part.verdict.title} ({part.items.size})\n\n")
    for item in part.items {
      indent = "  ".repeat(item.depth)
      text.add("{indent}- [ ] **{item.number}** {escaped(item.words)}\n")
      text.add("{indent}  - {as_paragraph(item.why)}\n")
      if not item.elsewhere.is_empty() {
        text.add("{indent}  - {elsewhere_label}: {item.elsewhere}\n")
      }
    }
  }

  text
}

pub fn as_csv(standard: Standard, product: Product) -> Text {
  var sheet = csv.Writer.for_people(',')
  sheet.write_row([
    "Done",
    "Clause",
    "Kind",
    "Text",
    "Why it applies",
    "Evidence",
    "Step of",
    elsewhere_label,
  ])
  for part in parts(standard, product, sign: section_sign) {
    for item in part.items {
      kind = part.verdict.label
      sheet.write_row([
        "",
        item.number,
        kind,
        item.words,
        item.why,
        "",
        item.step_of,
        item.elsewhere,
      ])
    }
  }

  // Excel needs this mark to read the file as UTF-8.
  "\u{feff}{sheet.take_text()}"
}

// The sign goes before each number, apart from those in a clause's words and its reasons.
fn parts(standard: Standard, product: Product, sign: Str = "") -> List<Part> {
  findings = shortlist.find(standard, product)
  Force.all.map(force => {
    rows = ordering.rows(standard, product, findings, force)
    numbers = rows.map(row => "{sign}{standard.entries[row.finding.at].number}")

    // Where to find each row, as in "A.2.1 (under 3.1.2)".
    places = List.filled_by(rows.size, i => match rows[i].caller {
      some(caller) => "{numbers[i]} (under {numbers[caller]})"
      none => numbers[i]
    })

    items = List.filled_by(rows.size, i => {
      row = rows[i]
      Item {
        number: numbers[i],
        depth: row.depth,
        words: brackets.plain(standard.entries[row.finding.at].text),
        why: why(standard, product, row.finding),
        step_of: if row.caller is some(caller) { numbers[caller] } else { "" },
        elsewhere: row.elsewhere.map(step => places[step]).join(", "),
      }
    })

    Part { verdict: listing.verdict_for(force), items }
  })
}

fn why(standard: Standard, product: Product, finding: Finding) -> Text {
  summary = reasons.summary(standard, product, finding.chain)
  if reasons.softening(standard, finding) is some(note) { "{summary}. {note}" } else { summary }
}
