// Writes every product's figures out as Markdown, for a committee to read before a vote.
import ../markdown { escaped }
import ./figures { Figures, Item, Part }

pub fn as_markdown(found: Figures) -> Text {
  "# Report on every product for {escaped(found.draft_name)}\n\n{figures.explanation}\n"
    + found.parts.map(part_text).join("")
}

fn part_text(part: Part) -> Text {
  var text = "\n## {part.title}\n\n{part.lead}\n"
  if part.remark is some(remark) { text.add("\n{escaped(remark)}\n") }
  if not part.classes.is_empty() {
    text.add("\n| Class | Gain an obligation | Lose an obligation |\n| --- | ---: | ---: |\n")
  }

  for row in part.classes {
    text.add("| {escaped(row.class)} | {row.gaining} | {row.losing} |\n")
  }

  for list in part.lists {
    text.add("\n### {list.title}\n\n")
    if list.items.is_empty() { text.add("{list.if_empty}\n") }
    for item in list.items { text.add(item_text(item)) }
  }

  text
}

fn item_text(item: Item) -> Text {
  var text = "- **{item.number}**"
  if item.mark is some(mark) { text.add(" ({mark})") }
  if item.earlier_words is some(earlier) {
    text.add("\n  - Original: {escaped(earlier)}\n  - Amended:")
  }

  text.add(" {escaped(item.words)}\n")
  for fact in item.facts {
    simplest = fact.simplest.map(it => " Simplest: {escaped(it.name)}") else ""
    text.add("  - {fact.text}{simplest}\n")
  }

  text
}
