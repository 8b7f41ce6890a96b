import test_tabs { BrowserTab, css, open_tab }

with test_tabs

fn is_in_reasons(tab: BrowserTab) -> Bool {
  tab.count(css("#reasons:focus-within")) == 1 and tab.is_visible("Close the reasons")
}

test "Enter goes to a clause's reasons, and closing them comes back to it" {
  set_time_limit(120s)
  tab = open_tab(each("/", "/?view=read"))
  tab.resize(1440, 900)
  tab.press_in("Reasons for 2.1.1", "enter")
  expect is_in_reasons(tab)
  if each(true, false) { tab.press("escape") } else { tab.click("Close the reasons") }
  expect not tab.is_visible("Close the reasons") and tab.is_focused("Reasons for 2.1.1")
  tab.press("tab")
  expect tab.is_focused("Reasons for 2.1.2")
}

test "open reasons don't take the focus from a tick or from typing" {
  tab = open_tab("/")
  tab.resize(1440, 900)
  tab.press_in("Reasons for 2.1.1", "enter")
  tab.press_in("Mains power", "space")
  expect tab.is_checked("Mains power") and tab.is_focused("Mains power")
  tab.type("Search the clauses", "pairing")
  expect tab.is_focused("Search the clauses") and tab.is_visible("Clause 2.1.1")
}

const height = 800
const wide = 1440
const narrow = 900

fn open_at(address: Str, width: Int) -> BrowserTab {
  tab = open_tab(address)
  tab.resize(width, height)
  tab
}

fn has_focus_in_sight(tab: BrowserTab, target: Str) -> Bool {
  box = tab.bounding_box(target)
  tab.is_focused(target) and box.y >= 0 and box.y + box.height <= F64(height)
}

type Exit = escape | enter_on_button | click_on_button

fn leave(tab: BrowserTab, exit: Exit) {
  match exit {
    :escape => tab.press("escape")
    :enter_on_button => tab.press_in("Close the reasons", "enter")
    :click_on_button => tab.click("Close the reasons")
  }

  expect not tab.is_visible("Close the reasons")
}

test "whatever the keyboard picks with, and wherever it goes in the reasons, it gets its place back" {
  set_time_limit(5m)
  (address, width, control) = each(
    ("/", wide, Text("Reasons for A.3.1.1")),
    ("/", narrow, Text("Reasons for A.3.1.1")),
    ("/", 360, Text("Reasons for A.3.1.1")),
    ("/?view=read", wide, Text("Reasons for A.3.1.1")),
    ("/?view=read", narrow, Text("Reasons for A.3.1.1")),
    ("/?clause=A.3.1.1", wide, Text("Reasons for A.3.1.1")),
    ("/", wide, css(".question", showing: "7.5 Reset")),
    ("/?view=read", wide, css("article .remark button", text: "13.3.1")),
    ("/?view=read", narrow, css("article .remark button", text: "13.3.1")),
  )
  tab = open_at(address, width)
  for exit in Exit.all {
    tab.press_in(control, if exit is :escape { "enter" } else { "space" })
    expect is_in_reasons(tab)

    // From a clause, this goes to a section, and from a section to a clause.
    for _ in 0..Int(exit) {
      title = tab.texts(css("#reasons h2"))
      tab.press_in(css(".chain .by-start button, .contents > :first-child button"), "enter")
      expect tab.texts(css("#reasons h2")) != title
      expect has_focus_in_sight(tab, css("#reasons h2"))
    }

    leave(tab, exit)
    expect has_focus_in_sight(tab, control)
  }
}

test "if the clause has left the list, the focus goes to the list's start" {
  set_time_limit(120s)
  tab = open_at("/", each(wide, narrow))
  for exit in Exit.all {
    tab.visit("/")
    tab.press_in("Reasons for 13.3.1.1", "enter")
    tab.press_in("Untick “Replaceable battery”", "enter")
    expect tab.count(css("[data-clause='13.3.1.1']")) == 0
    leave(tab, exit)
    expect has_focus_in_sight(tab, "Reasons for 2.1.1")
  }
}

test "if a question has gone but its clause is listed, the focus goes to the clause" {
  set_time_limit(120s)
  tab = open_at("/", wide)
  tab.press_in(css(".question", showing: "7.5 Reset"), "enter")
  tab.click("Read the draft")
  leave(tab, :enter_on_button)
  expect has_focus_in_sight(tab, "Reasons for 7.5.1")
}

test "a list with nothing left in it still takes the focus" {
  tab = open_at("/", wide)
  tab.press_in("Reasons for 2.1.1", "enter")
  tab.type("Search the clauses", "zeppelin")
  leave(tab, :enter_on_button)
  expect has_focus_in_sight(tab, css(".empty"))
}

test "reasons that a link or Back has opened close to their own clause or heading" {
  set_time_limit(120s)
  tab = open_at("/?clause=A.3.1.1", each(wide, narrow))
  tab.press_in("Close the reasons", "escape")
  expect has_focus_in_sight(tab, "Reasons for A.3.1.1")
  tab.press_in("Reasons for 2.1.1", "enter")
  tab.press("escape")
  tab.press_in("Reasons for 2.1.2", "enter")
  tab.back()
  tab.back()
  leave(tab, :enter_on_button)
  expect has_focus_in_sight(tab, "Reasons for 2.1.1")
  tab.visit("/?view=read&clause=7.2")
  leave(tab, :enter_on_button)
  expect has_focus_in_sight(tab, css("article h4", text: "7.2 Keys"))
}

test "a pointer neither sends the focus to the reasons, nor scrolls the page by closing them" {
  tab = open_at("/", wide)
  tab.click("Reasons for 2.1.1")
  expect tab.is_focused("Reasons for 2.1.1") and tab.is_visible("Clause 2.1.1")
  tab.click(css("[data-square='A.3.1.1']"))
  map = tab.bounding_box(css("figure"))
  leave(tab, :click_on_button)
  expect tab.bounding_box(css("figure")) == map
}
