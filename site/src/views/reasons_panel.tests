import test_tabs { css, open_tab }

with test_tabs

test "a clause's chain leads back to the tick that brought it in" {
  tab = open_tab("/")
  tab.click("Reasons for 13.3.1.1")
  expect tab.texts(css("#reasons h2, #reasons .verdict")) == ["Clause 13.3.1.1", "Obligation"]
  expect tab.texts(css(".steps li > *")) == [
    "5 Power",
    "It covers every class, and you chose “Simple sensor”.",
    "contains",
    "5.2 Replaceable batteries",
    "You ticked “Replaceable battery”.",
    "contains",
    "5.2.3 A compartment for a coin cell shall resist a child, as required by 13.3.1.",
    "refers to",
    "13.3.1 Small parts",
    "Section 13.3 is written for “Made for children”, but the reference reaches into it.",
    "contains",
    "13.3.1.1, this clause",
  ]
}

test "open reasons follow a change of product" {
  tab = open_tab("/?clause=13.3.1.1")
  tab.click("Replaceable battery")
  expect tab.texts(css(".verdict")) == ["Doesn't apply"] and tab.count(css(".steps")) == 0
  expect tab.texts(css(".obstacles p")) == ["13.3 Children", "It's only for “Made for children”."]
}

test "a reference opens its section, and Back returns to the clause" {
  tab = open_tab("/?clause=6.1.2.2")
  tab.click(css(".quoted button"))
  expect tab.texts(css("#reasons h2, #reasons h3"))
    == ["7.2 Keys", "Clauses that apply here: 3 of 4"]
  tab.back()
  expect tab.is_visible("Clause 6.1.2.2")
  tab.click("Close the reasons")
  expect tab.is_visible("Why does that apply to us?") and tab.is_visible("53 obligations")
}

test "a note that says shall is shown as not binding, and brings nothing in" {
  tab = open_tab("/?clause=3.2.5")
  expect tab.has_text(
    css(".remark"),
    "Note, not binding. Some buyers insist that every product shall",
  )
  tab.click(css(".remark button"))
  expect tab.texts(css("#reasons h3")) == ["Clauses that apply here: 0 of 5"]
}

test "a narrow window has the reasons in a sheet" {
  tab = open_tab("/")
  tab.resize(900, 800)
  tab.click("Reasons for 2.1.1")
  expect tab.texts(css("dialog h2")) == ["Clause 2.1.1"]
  tab.press("escape")
  expect tab.count(css("dialog")) == 0
}
