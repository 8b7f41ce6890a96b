import test_tabs { BrowserTab, css, open_tab }
import ../saved_drafts { has_applied, store_applied, store_typed }
import ../rules/product { Product }
import ../rules/shortlist
import ../samples { edited, lamps_source, relays_source, small_source }

with test_tabs

const field = "The draft's text"
const revert = "Back to the applied text"

fn replace_text(tab: BrowserTab, text: Str) {
  tab.type(field, "")
  tab.paste(field, text)
}

// Sensors no longer need the reset of 7.5, or the erasure that it refers to.
fn lighter() -> Text {
  edited(bundled.source, "# 7.3 Traffic", "unless sensor\n# 7.3 Traffic")
}

test "an amendment shows its effect first, and changes the page once it's applied" {
  tab = open_tab("/?view=amend")
  expect tab.is_disabled("Apply to the page") and tab.is_disabled("Restore the original")
  replace_text(tab, lighter())
  expect tab.texts(css("#effect"))
    == ["With this text your product has 48 obligations, against 53 in the original."]
  expect tab.texts(css("tbody tr")) == [
    "7.2.4 Obligation Doesn't apply",
    "7.5.1 Obligation Doesn't apply",
    "7.5.2 Obligation Doesn't apply",
    "7.5.3 Obligation Doesn't apply",
    "7.5.4 Recommendation Doesn't apply",
    "9.3.1 Obligation Doesn't apply",
  ]
  expect tab.texts(css(".headline strong")) == ["53 obligations"]
    and not tab.is_visible("Amended by you")
  tab.click("Apply to the page")
  tab.reload()
  expect tab.texts(css(".headline strong")) == ["48 obligations"]
    and tab.is_visible("Amended by you")
}

test "an amendment's effect follows a reference into a section for other classes" {
  tab = open_tab("/?view=amend&class=sensor&with=battery,radio,alarm")
  replace_text(tab, edited(bundled.source, ", and shall meet [11.3]", " ([see 11.3])"))
  expect tab.texts(css("#effect"))
    == ["With this text your product has 73 obligations, against 75 in the original."]
  expect tab.texts(css("tbody tr")) == [
    "11.3.1 Obligation Doesn't apply",
    "11.3.2 Obligation Doesn't apply",
    "11.3.3 Recommendation Doesn't apply",
  ]
}

test "a waived test is refused as a reference, and left out as a pointer" {
  tab = open_tab("/?view=amend&class=sensor&with=mains")
  waiver = "shall be sturdy, but need not pass the drop test of [A.3.1]."
  text = edited(bundled.source, "shall pass the drop test of [A.3.1].", waiver)
  replace_text(tab, text)
  expect tab.is_disabled("Apply to the page")
  expect tab.has_text(css(".alert"), "Line 84: A reference needs")
  replace_text(tab, text.replace(waiver, waiver.replace("[", "[see ")))
  expect tab.texts(css("#effect"))
    == ["With this text your product has 48 obligations, against 50 in the original."]
  expect tab.texts(css("tbody tr"))
    == ["A.3.1.1 Obligation Doesn't apply", "A.3.1.2 Obligation Doesn't apply"]
}

fn with_toys() -> Text {
  edited(bundled.source, "class sensor", "class toy | Toy | It's for play.\nclass sensor")
}

test "adding a class changes nothing for a sensor, even on a first visit" {
  tab = open_tab("/?view=amend")
  replace_text(tab, with_toys())
  expect tab.texts(css("#effect"))
    == ["With this text your product has 53 obligations, against 53 in the original."]
  tab.click("Apply to the page")
  expect tab.is_checked("Simple sensor")
}

test "a class that the original lacks isn't passed off as the original's first" {
  tab = open_tab("/?view=amend&class=toy&with=battery,radio")
  replace_text(tab, with_toys())
  tab.click("Apply to the page")
  expect tab.texts(css("#effect")) == [
    "With this text your product has 57 obligations, against 53 for “Simple sensor + Replaceable battery + Radio link” in the original.",
  ]
}

fn with_gateways() -> Text {
  bundled.source.lines()
    .map(line => {
      names_ids = ["class ", "if ", "unless "].any(start => line.trim().starts_with(start))
      if names_ids { line.replace(" hub", " gateway") } else { Text(line) }
    })
    .join("\n")
}

test "when the text is judged for another product, the original's count says whose it is" {
  tab = open_tab("/?view=amend&class=hub&with=radio")
  replace_text(tab, with_gateways())
  expect tab.texts(css("#effect")) == [
    "With this text “Simple sensor + Radio link” has 44 obligations, against 83 for “Hub + Radio link” in the original.",
  ]
  replace_text(tab, edited(bundled.source, "| Hub |", "| Gateway |"))
  expect tab.texts(css("#effect")) == [
    "With this text “Gateway + Radio link” has 83 obligations, against 83 for “Hub + Radio link” in the original.",
  ]
}

test "a count names its product, unless that's the headline's and no other has been named" {
  set_time_limit(120s)
  tab = open_tab("/?view=amend&{each("", "class=hub&with=mains,radio", "class=lamp&with=mains")}")
  store_applied(tab, each(none, some(lamps_source)))
  text = each(with_toys(), Text(lamps_source), Text(relays_source))
  store_typed(tab, text)
  tab.reload()
  chosen = tab.texts(css(".headline p"))[0]
  var last_named = copy chosen
  (amended, original) = tab.texts(css("#effect"))[0].cut_text(", against ")
  for (source, phrase) in [(text[..], amended), (bundled.source, original else "")] {
    named = phrase.cut_text("“").1.map(rest => rest.cut_text("”").0) else chosen
    expect phrase.contains("“") or named == last_named
    last_named = named
    count = phrase.words().list().filter_map(word => word.to_int()).first()
    expect count_obligations(source, named) == some(count else panic("there should be a count"))
  }
}

// There's none if the draft doesn't offer the product.
fn count_obligations(source: Str, description: Str) -> Int? {
  standard = parser.parse(source)
  labels = description.trim_suffix(", with no optional features").split_text(" + ")
  class = try standard.preface.classes.first_where(it => it.label == labels[0])
  features = standard.preface.features.filter(it => labels.any(label => label == it.label))
  if features.size != labels.size - 1 { return none }
  product = Product { class: class.id, features: features.map(it => it.id) }
  shortlist.find(standard, product).count(finding => finding.force is :obligation)
}

// It refers to A.9, which it lacks, from line 10 on.
fn with_lost_target() -> Text { lamps_source.replace("[A.1]", "[A.9]") }

test "a mistake can't be applied, and the typing outlasts a reload" {
  tab = open_tab("/?view=amend")
  broken = with_lost_target()
  replace_text(tab, broken)
  tab.reload()
  expect tab.value(field) == broken and tab.is_disabled("Apply to the page")
  expect tab.texts(css(".alert")) == ["Line 10: There is no A.9 to refer to."]
  tab.click("Line 10")
  expect tab.is_focused(field)
}

test "another draft brings its own classes, until the original is restored" {
  tab = open_tab("/?view=amend&clause=9.3.1")
  replace_text(tab, lamps_source)
  tab.click("Apply to the page")
  expect tab.texts(css(".headline > *"))
    == ["4 obligations in a draft of 14 clauses", "Lamp + Radio + Battery"]
  tab.click("Restore the original")
  tab.click("Cancel")
  expect tab.value(field) == lamps_source
  tab.click("Restore the original")
  tab.click("Discard")
  tab.reload()
  expect tab.is_visible("53 obligations") and tab.value(field) == bundled.source
}

test "other tabs follow, even one that's showing a clause which has gone" {
  (editor, other) = (open_tab("/?view=amend"), open_tab("/?clause=9.3.1"))
  replace_text(editor, "class lamp | Lamp | It glows.")
  editor.click("Apply to the page")
  expect other.is_visible("This list is empty for your product.")
  other.click("Amend")
  expect other.value(field) == "class lamp | Lamp | It glows."
  other.click("Restore the original")
  other.click("Discard")
  expect editor.value(field) == bundled.source
}

test "a saved draft that can't be read gives way to the original" {
  tab = open_tab("/")
  store_applied(tab, "nonsense")
  tab.reload()
  expect tab.is_visible("53 obligations") and not tab.is_visible("Amended by you")
}

test "a draft that was applied with a note inside a clause is set aside, and the page says so" {
  tab = open_tab("/")
  expect tab.count(css("#set-aside")) == 0
  text = edited(lamps_source, "may be blue.", "shall be blue. Note: some use [A.1].")
  store_applied(tab, text)
  store_typed(tab, text)
  tab.reload()
  expect tab.is_visible("53 obligations") and tab.count(css("#set-aside")) == 1
  tab.click("Amend")
  expect tab.texts(css("aside .alert"))
    == ["Line 11: A note or an example needs a line of its own, with no number."]
  tab.click("Restore the original")
  tab.click("Discard")
  expect tab.count(css("#set-aside")) == 0
}

test "an applied amendment can be got back after it's typed over" {
  tab = open_tab("/?view=amend")
  replace_text(tab, lamps_source)
  tab.click("Apply to the page")
  expect not tab.is_visible(revert)
  replace_text(tab, "oops")
  tab.reload()
  tab.click(revert)
  tab.click("Cancel")
  expect tab.value(field) == "oops"
  tab.click(revert)
  tab.click("Discard")
  expect tab.value(field) == lamps_source and tab.is_visible("Amended by you")
}

test "whatever is applied and whatever is typed, the editor can give the applied text back" {
  set_time_limit(120s)
  applied = each(lamps_source, with_lost_target())
  latest: Text? = each(none, some(""), some(relays_source), some(Text(applied)))
  tab = open_tab("/?view=amend")
  store_applied(tab, applied)
  store_typed(tab, latest)
  tab.reload()
  if latest != applied {
    tab.click(revert)
    tab.click("Discard")
  }

  tab.reload()
  expect tab.value(field) == applied
  expect has_applied(tab, applied)
}

test "the notice says why a draft was set aside, even if the editor has moved on" {
  tab = open_tab("/")
  store_applied(tab, with_lost_target())
  tab.reload()
  expect tab.has_text(css("#set-aside"), "Line 10: There is no A.9 to refer to.")
}

test "a checklist says that its draft was amended" {
  tab = open_tab("/?view=amend")
  replace_text(tab, lighter())
  tab.click("Apply to the page")
  tab.click("Export checklist")
  tab.click("Download as Markdown")
  file = tab.downloads()[0]
  expect file.name == "amended-checklist-sensor-battery-radio.md"
  expect file.text().starts_with("# Checklist for HD 4120 (amended): Small")
}

test "a draft is named by as much of a code and a title as it has" {
  set_time_limit(120s)
  tab = open_tab("/?view=amend")
  for (first_line, on_page, in_checklist) in [
    ("", "Untitled draft", "an untitled draft (amended)"),
    ("draft T 1 |", "Draft T 1", "T 1 (amended)"),
    ("draft | Lamps", "Draft: Lamps", "Lamps (amended)"),
    ("draft T 1 | Lamps", "Draft T 1: Lamps", "T 1 (amended): Lamps"),
  ] {
    replace_text(tab, small_source("It shall glow.").replace("draft T 1 | Lamps", first_line))
    tab.click("Apply to the page")
    expect tab.texts(css(".masthead p")) == [on_page]
    tab.click("Export checklist")
    tab.click("Copy as Markdown")
    expect (tab.copied() else "").starts_with("# Checklist for {in_checklist}\n")
  }
}

test "the suggested amendment works as the page describes it" {
  tab = open_tab("/?view=amend")
  top = tab.bounding_box(field).y
  tab.click("go to 7.2.4")

  // The clause is on line 219, and each line is 20 pixels high.
  expect 0 < tab.bounding_box(field).y + 219 * 20 < top + 200
  tab.press("end")
  tab.paste(field, "\nunless sensor")
  expect tab.texts(css("#effect strong")) == ["48 obligations"]
}

test "a link to a clause puts the caret at the start of its line" {
  tab = open_tab("/?view=amend&clause=7.2.4")
  expect tab.is_focused(field)
  tab.press("x")
  expect tab.value(field).lines()[219 - 1].starts_with("x7.2.4 ")
}
