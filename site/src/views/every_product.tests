import test_tabs { BrowserTab, css, open_tab, wait }
import ../saved_drafts { store_applied, store_typed }
import ../draft/bundled
import ../samples { edited, fans_source, with_pointer, with_spare_features }

with test_tabs

const working = "Working through every product…"

// The screen, once it has worked through a text that was typed and applied.
fn open_with(source: Str) -> BrowserTab {
  tab = open_tab("/?view=products")
  store_typed(tab, source)
  store_applied(tab, source)
  wait(1s)
  tab
}

fn leads(tab: BrowserTab) -> List<Text> { tab.texts(css(".lead")) }

test "with no amendment there are only loose ends, whatever is ticked" {
  tab = open_tab("/?{each("", "class=hub&with=mains,camera")}")
  tab.click("Every product")
  wait(1s)
  tab.reload()
  wait(1s)
  expect tab.texts(css("h3")) == ["Loose ends"] and leads(tab) == ["These cover 163,840 products."]
  expect tab.texts(css(".name")) == ["A.7.1", "A.7.2", "A.8.1", "A.8.2", "14.3.3"]
  expect tab.texts(css(".fact"))[3..] == [
    "At most a recommendation.",
    "Its reference to 14.1.1 leads nowhere, for 8,192 products. Simplest: Simple sensor + Replaceable battery + Rechargeable battery",
  ]
}

test "an amendment is counted once it's applied, and until then the screen says that it isn't" {
  set_time_limit(120s)
  link = "See what the applied text does to every product"
  tab = open_tab("/?view=amend")
  tab.type("The draft's text", "")
  tab.paste("The draft's text", with_pointer())
  tab.click(link)
  wait(1s)
  expect tab.texts(css("h3")) == ["Loose ends"] and tab.count(css("#unapplied")) == 1
  tab.click("Open the editor")
  tab.click("Apply to the page")
  tab.click(link)
  expect tab.is_visible(working) and leads(tab).is_empty()
  wait(1s)
  expect not tab.is_visible(working) and tab.count(css("#unapplied")) == 0
  expect leads(tab)[0] == "Verdicts change for 2,048 of 163,840 products."
  expect tab.texts(css("tbody tr")) == [
    "Simple sensor 0 512",
    "Lamp or switch 0 512",
    "Lock or valve 0 512",
    "Appliance 0 512",
    "Hub 0 0",
  ]
  expect tab.texts(css(".name"))[..6] == ["6.4.2", "9.1.1", "9.1.2", "9.1.3", "9.1.4", "A.7.1"]
  expect tab.texts(css("[aria-label='Changed clauses'] > :first-child p"))[1..] == [
    "Original: The service shall treat all that it learns of a home as personal data, under 9.1, 9.2 and 9.3.",
    "Amended: The service shall treat all that it learns of a home as personal data, under see 9.1, 9.2 and 9.3.",
    "Reworded, for 81,920 products. Simplest: Simple sensor + Cloud service",
  ]
}

test "texts that another tab applies in a hurry never show each other's figures" {
  tab = open_with(with_pointer())
  store_applied(tab, with_spare_features(fans_source, 1))
  expect tab.is_visible(working) and leads(tab).is_empty()
  wait(5ms)
  store_applied(tab, fans_source)
  always(() => leads(tab).is_empty() or leads(tab)[1] == "These cover 8 products.", () => wait(1s))
  expect leads(tab)
    == ["With no class in common, there's nothing to compare.", "These cover 8 products."]
}

test "the other screens can be used meanwhile, and the figures are kept for a return" {
  tab = open_tab("/")
  tab.click("Every product")
  expect tab.is_visible(working)
  tab.click("Shortlist")
  expect tab.is_visible("53 obligations")
  tab.click("Every product")
  wait(1s)
  tab.click("Shortlist")
  tab.click("Every product")
  expect leads(tab) == ["These cover 163,840 products."]
}

test "new loose ends and deleted clauses are marked, and an empty list says so" {
  tab = open_with(edited(bundled.source, "5.4.5 The product shall", "NOTE The product shall"))
  expect tab.texts(css(".name:has(.badge)")) == ["5.4.5 Deleted", "A.5.4.1 New", "A.5.4.2 New"]
  expect open_with("{bundled.source}\nclass toy | Toy | Is played with")
      .texts(css("section .muted"))
    == ["Not compared: Toy (added).", "No clause is reworded or changes its verdict."]
}

test "with too many products there are no figures, and the other screens work" {
  set_time_limit(120s)
  tab = open_with(with_spare_features(fans_source, each(17, 70)))
  expect leads(tab)[1].contains("too many") and tab.count(css("section li")) == 0
  tab.click("Shortlist")
  tab.click("Fan")
  expect tab.is_visible("3 obligations") and tab.is_visible("Fan + Radio link")
}

test "a text that's been set aside isn't counted" {
  tab = open_with("nonsense")
  expect leads(tab) == ["These cover 163,840 products."]
  expect tab.count(css("#set-aside, #unapplied")) == 2
}

test "on a phone, no figure is cut off" {
  tab = open_with(with_pointer())
  tab.resize(each(320, 360), 740)
  expect not tab.overflows_horizontally(css("html"))
  part = tab.bounding_boxes(css("section"))[0]
  cells = tab.bounding_boxes(css("td"))
  expect cells.size == 15 and cells.all(cell => cell.x + cell.width <= part.x + part.width)
}

const both_batteries = "Simple sensor + Replaceable battery + Rechargeable battery"

test "picking a simplest product chooses it and opens its clause's reasons, and Back returns" {
  set_time_limit(120s)
  tab = open_tab("/?view=products&class=hub&with=mains&clause=2.1.1")
  tab.resize(each(1440, 360), 740)
  wait(1s)
  tab.click(both_batteries)
  expect tab.texts(css(".headline p")) == [both_batteries] and tab.is_visible("Clause 14.3.3")
  expect tab.texts(css("nav [aria-current]")) == ["Shortlist"]
  tab.back()
  expect leads(tab) == ["These cover 163,840 products."] and tab.count(css("dialog")) == 0
}

fn simplest_of(tab: BrowserTab, name: Str) -> Text {
  at = tab.texts(css(".name")).find(name) else panic("the clause should be listed")
  css("[aria-label='Changed clauses'] > :nth-child({at + 1}) a")
}

test "a dropped feature isn't ticked, and a deleted clause has no reasons to open" {
  set_time_limit(120s)

  // Either the section has gone, or the clause's number has become a heading's.
  heading = each("", "# 11.2 Displays\n# 11.2.1 Contrast\n")
  tab = open_with(samples.without_displays().replace("# 11.3 ", "{heading}# 11.3 "))
  tab.visit("/?view=products&clause=2.1.1")
  wait(1s)
  tab.click(simplest_of(tab, "11.2.1 Deleted"))
  expect tab.texts(css(".headline p")) == ["Simple sensor, with no optional features"]
  expect not tab.address().contains("display") and not tab.is_visible("Close the reasons")
  tab.back()
  tab.click(simplest_of(tab, "A.3.2.1"))
  expect tab.is_visible("Clause A.3.2.1") and tab.is_visible("Close the reasons")
}

test "the keyboard goes to the reasons, then to their clause, and Back returns it to its place" {
  set_time_limit(120s)
  tab = open_with(with_pointer())
  tab.resize(each(1440, 900, 360), 600)
  tab.press_in(both_batteries, "enter")
  expect tab.is_focused(css("#reasons h2")) and tab.is_visible("Clause 14.3.3")
  tab.back()
  box = tab.bounding_box(both_batteries)
  expect tab.is_focused(both_batteries) and box.y >= 0 and box.y + box.height <= 600
  tab.press("enter")
  tab.press("escape")
  expect tab.is_focused("Reasons for 14.3.3")
}

test "the report has all that the screen has and no tick box, and waits for the latest text" {
  tab = open_with(bundled.source)
  store_applied(tab, with_pointer())
  expect tab.is_disabled("Download report")
  wait(1s)
  tab.press_in("Download report", "enter")
  [file] = tab.downloads() else panic("there should be one file")
  report = file.text()
  expect file.name == "amended-report-every-product.md" and not report.contains("[ ]")
  expect report.starts_with("# Report on every product for HD 4120 (amended): Small electronic")
  expect report.contains("| Appliance | 0 | 512 |\n| Hub | 0 | 0 |")
  var rest = report[..]
  for shown in tab.texts(css("section :is(h3, h4, p)")) {
    rest = rest.cut_text(shown).1 else panic("the report should have “{shown}” next")
  }

  expect rest == "\n"
}

test "with no amendment, neither the report nor its name speaks of one" {
  tab = open_tab("/?view=products")
  wait(1s)
  tab.click("Download report")
  [file] = tab.downloads() else panic("there should be one file")
  expect file.name == "report-every-product.md"
  expect file.text().lines()[0]
    == "# Report on every product for HD 4120: Small electronic devices for the home"
}
