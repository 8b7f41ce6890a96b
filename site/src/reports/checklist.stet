// Writes a shortlist out as a checklist.
import csv
import ../draft/wording
import ../rules/product { Product }
import ../rules/shortlist { Finding }
import ../rules/standard { Force, Standard }
import ./listing
import ./reasons

pub fn as_markdown(standard: Standard, product: Product, is_amended: Bool = false) -> Text {
  findings = shortlist.find(standard, product)
  var text = "# Checklist for {escaped(standard.preface.name(is_amended))}\n\n"
  text.add("Product: {escaped(reasons.describe(standard, product))}\n\n")
  text.add("In a chain of reasons, › goes down through a heading, and → follows a reference.\n")
  for force in Force.all {
    items = findings.filter(finding => finding.force == force)
    text.add("\n## {listing.verdict_for(force).title} ({items.size})\n\n")
    for finding in items {
      entry = standard.entries[finding.at]
      text.add("- [ ] **{entry.number}** {escaped(wording.plain(entry.text))}\n")
      text.add("  - {as_paragraph(why(standard, product, finding))}\n")
    }
  }

  text
}

pub fn as_csv(standard: Standard, product: Product) -> Text {
  var sheet = csv.Writer.for_people(',')
  sheet.write_row(["Done", "Clause", "Kind", "Text", "Why it applies", "Evidence"])
  for finding in shortlist.find(standard, product).sorted_by(it => -it.force.rank) {
    entry = standard.entries[finding.at]
    kind = listing.verdict_for(finding.force).label

    // Without the §, a spreadsheet would turn a number such as 2.1.3 into a date.
    sheet.write_row([
      "",
      "§ {entry.number}",
      kind,
      wording.plain(entry.text),
      why(standard, product, finding),
      "",
    ])
  }

  // Excel needs this mark to read the file as UTF-8.
  "\u{feff}{sheet.take_text()}"
}

fn why(standard: Standard, product: Product, finding: Finding) -> Text {
  summary = reasons.summary(standard, product, finding.chain)
  if reasons.softening(standard, finding) is some(note) { "{summary}. {note}" } else { summary }
}

// At the start of a line, “>”, “#” and “1.” are markup too.
fn as_paragraph(text: Str) -> Text {
  safe = escaped(text)
  rest = safe.trim_start_chars(ascii_set("0123456789"))
  digits = safe[..safe.size - rest.size]
  marks: List<Str> = if digits.is_empty() { [">", "#", "-", "+"] } else { [". ", ") "] }
  if marks.any(mark => rest.starts_with(mark)) { "{digits}\\{rest}" } else { safe }
}

// Keeps Markdown from taking a draft's words for markup.
pub fn escaped(text: Str) -> Text {
  var safe = ""
  for letter in text.chars {
    if letter is '\\' | '*' | '_' | '`' | '<' | '[' | '~' | '&' { safe.push('\\') }
    safe.push_char(letter)
  }

  safe
}
