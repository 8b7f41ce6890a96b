import test_tabs { BrowserTab, css, open_tab }

with test_tabs

fn is_in_reasons(tab: BrowserTab) -> Bool {
  tab.count(css("#reasons:focus-within")) == 1 and tab.is_visible("Close the reasons")
}

test "Enter goes to a clause's reasons, and closing them comes back to it" {
  set_time_limit(120s)
  tab = open_tab(each("/", "/?view=read"))
  tab.resize(1440, 900)
  tab.press_in("Reasons for 2.1.1", "enter")
  expect is_in_reasons(tab)
  if each(true, false) { tab.press("escape") } else { tab.click("Close the reasons") }
  expect not tab.is_visible("Close the reasons") and tab.is_focused("Reasons for 2.1.1")
  tab.press("tab")
  expect tab.is_focused("Reasons for 2.1.2")
}

test "open reasons don't take the focus from a tick or from typing" {
  tab = open_tab("/")
  tab.resize(1440, 900)
  tab.press_in("Reasons for 2.1.1", "enter")
  tab.press_in("Mains power", "space")
  expect tab.is_checked("Mains power") and tab.is_focused("Mains power")
  tab.type("Search the clauses", "pairing")
  expect tab.is_focused("Search the clauses") and tab.is_visible("Clause 2.1.1")
}
