import csv
import test_tabs { BrowserTab, TestFile, open_tab }
import ../saved_drafts { store_applied }
import ../draft/bundled

with test_tabs

fn export_by(tab: BrowserTab, menu_item: Str) {
  tab.click("Export checklist")
  tab.click(menu_item)
}

// The Markdown, and then the spreadsheet.
fn download_both(tab: BrowserTab) -> (TestFile, TestFile) {
  export_by(tab, "Download as Markdown")
  export_by(tab, "Download for a spreadsheet")
  [list, sheet] = tab.downloads() else panic("there should be two files")
  (list, sheet)
}

test "the copied checklist has the whole shortlist, whatever is being searched for" {
  tab = open_tab("/")
  tab.type("Search the clauses", "pairing")
  export_by(tab, "Copy as Markdown")
  expect tab.is_visible("The checklist is copied.")
  copied = tab.copied() else panic("something should have been copied")
  expect copied.lines().count(line => line.trim().starts_with("- [ ] ")) == 53 + 32 + 20
}

test "the downloads follow the latest choices" {
  tab = open_tab("/")
  export_by(tab, "Download as Markdown")
  tab.click("Radio link")
  export_by(tab, "Download for a spreadsheet")
  [first, second] = tab.downloads() else panic("there should be two files")
  expect first.name == "checklist-sensor-battery-radio.md"
  expect first.text().contains("## Obligations (53)")
  expect second.name == "checklist-sensor-battery.csv"
  expect second.text().lines().count(line => line.contains(",Obligation,")) == 40
}

test "both of an alarm's checklists have the section on sounds" {
  tab = open_tab("/?class=sensor&with=battery,radio,alarm")
  (list, sheet) = download_both(tab)
  expect list.text().lines().filter(line => line.starts_with("## ") or line.contains("**11.3."))
    == [
      "## Obligations (75)",
      "- [ ] **11.3.1** Every audible warning shall have a visible counterpart.",
      "- [ ] **11.3.2** A warning shall include a tone below 1 kHz, which older ears can hear.",
      "## Recommendations (33)",
      "- [ ] **11.3.3** The user should be able to silence sounds that are not warnings.",
      "## Permissions (17)",
    ]
  rows = csv.rows(sheet.text(), ',').filter(row => row[1].starts_with("§ 11.3."))
  expect rows.map(row => "{row[1]} {row[2]}")
    == ["§ 11.3.1 Obligation", "§ 11.3.2 Obligation", "§ 11.3.3 Recommendation"]
}

// The pull test calls for the drop too, and several tests call for the conditions of A.1.
test "each export has the drop straight after the clause that calls for it, and no clause twice" {
  tab = open_tab("/?class=sensor&with=battery,radio")
  (list, sheet) = download_both(tab)
  export_by(tab, "Copy as Markdown")
  expect tab.copied() == list.text()
  boxes = list.text().lines().filter_map(line => {
    (start, rest) = line.cut_text("[ ] **")
    "{start}{(try rest).cut('*').0}"
  })

  expect boxes[7..11].join("|") == "- 3.1.2|  - A.2.1|    - A.1.1|    - A.1.2"
  expect boxes[16..20].join("|") == "- 4.1.2|  - A.3.1.1|  - A.3.1.2|- 4.2.1"
  rows = csv.rows(sheet.text(), ',')
  expect rows[17..21].map(row => "{row[1]}|{row[6]}")
    == ["§ 4.1.2|", "§ A.3.1.1|§ 4.1.2", "§ A.3.1.2|§ 4.1.2", "§ 4.2.1|"]
  expect rows[1..].map(row => row[1]) == boxes.map(box => box.trim().replace("-", "§"))
  expect boxes.size == 53 + 32 + 20 and Set.of(rows[1..].map(row => row[1])).size == boxes.size
}

const long_ids = """
  replaceable-battery rechargeable-battery mains-power radio-link wired-data-port phone-app
  cloud-service software-updates user-accounts touch-display video-camera microphone
  outdoor-use life-safety-alarm made-for-children
  """

// A name can have 255 bytes on most disks, and Chromium adds to it while it saves the file.
test "both checklists have names that can be saved, however long the ids are" {
  ids = each(long_ids.words().map(id => Text(id)), ["x".repeat(300)])
  features = ids.map(id => "feature {id} | {id.upper_ascii()} | Extras\n").join("")
  tab = open_tab("/?class=appliance&with={ids.join(",")}")
  source = "class appliance | A | x\n{features}# 1 T\n1.1 It shall go."
  store_applied(tab, source)
  tab.reload()
  (list, sheet) = download_both(tab)
  expect list.name.ends_with("-etc.md") and sheet.name.ends_with("-etc.csv")
  expect [list, sheet].all(file => "{file.name} (99).crdownload".size <= 255)
  expect list.text().contains("\nProduct: A + {ids.join(" + ").upper_ascii()}\n")
}

test "the longest name for HD 4120 has every id" {
  ids = "battery-recharge-mains-radio-port-app-cloud-updates-accounts-display-camera-microphone-outdoor-alarm-children"
  tab = open_tab("/?class=appliance&with={ids.replace("-", ",")}")
  store_applied(tab, "{bundled.source}\n")
  tab.reload()
  (list, sheet) = download_both(tab)
  expect [list.name, sheet.name]
    == ["amended-checklist-appliance-{ids}.md", "amended-checklist-appliance-{ids}.csv"]
}

fn names_for_class(id: Str) -> List<Text> {
  tab = open_tab("/")
  store_applied(tab, "class {id} | X | x\n# 1 T\n1.1 It shall go.")
  (list, sheet) = download_both(tab)
  [list.name, sheet.name]
}

test "both names are whole for as long as the longer one fits" {
  id = "x".repeat(178)
  expect names_for_class(id) == ["amended-checklist-{id}.md", "amended-checklist-{id}.csv"]
}

test "with one letter more, both are cut to 200 characters" {
  names = names_for_class("x".repeat(179))
  expect names.map(name => name.size) == [200, 200]
  expect names
    == ["amended-checklist-{"x".repeat(175)}-etc.md", "amended-checklist-{"x".repeat(174)}-etc.csv"]
}
