import test_tabs { open_tab }

with test_tabs

test "the copied checklist has the whole shortlist, whatever is being searched for" {
  tab = open_tab("/")
  tab.type("Search the clauses", "pairing")
  tab.click("Export checklist")
  tab.click("Copy as Markdown")
  expect tab.is_visible("The checklist is copied.")
  copied = tab.copied() else panic("something should have been copied")
  expect copied.lines().count(line => line.starts_with("- [ ] ")) == 53 + 32 + 20
}

test "the downloads follow the latest choices" {
  tab = open_tab("/")
  tab.click("Export checklist")
  tab.click("Download as Markdown")
  tab.click("Radio link")
  tab.click("Export checklist")
  tab.click("Download for a spreadsheet")
  [first, second] = tab.downloads() else panic("there should be two files")
  expect first.name == "checklist-sensor-battery-radio.md"
  expect first.text().contains("## Obligations (53)")
  expect second.name == "checklist-sensor-battery.csv"
  expect second.text().lines().count(line => line.contains(",Obligation,")) == 40
}
