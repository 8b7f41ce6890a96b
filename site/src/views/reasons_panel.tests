import test_tabs { css, open_tab }
import ../samples { edited, relays_source }
import ../saved_drafts { store_applied }

with test_tabs

test "a clause's chain leads back to the tick that brought it in" {
  tab = open_tab("/")
  tab.click("Reasons for 13.3.1.1")
  expect tab.texts(css("#reasons h2, #reasons .verdict")) == ["Clause 13.3.1.1", "Obligation"]
  expect tab.texts(css(".chain li > *")) == [
    "5 Power",
    "It covers every class, and you chose “Simple sensor”.",
    "contains",
    "5.2 Replaceable batteries",
    "You ticked “Replaceable battery”.",
    "contains",
    "5.2.3 A compartment for a coin cell shall resist a child, as required by 13.3.1.",
    "refers to",
    "13.3.1 Small parts",
    "Section 13.3 is written for “Made for children”, but the reference reaches into it.",
    "contains",
    "13.3.1.1, this clause",
  ]
}

test "open reasons follow a change of product" {
  tab = open_tab("/?clause=13.3.1.1")
  tab.click("Replaceable battery")
  expect tab.texts(css(".verdict")) == ["Doesn't apply"] and tab.count(css(".chain")) == 0
  expect tab.texts(css(".obstacles p")) == ["13.3 Children", "It's only for “Made for children”."]
}

test "the panel blames just what its lever would change, where a reference names the clause" {
  tab = open_tab("/?class=lamp&clause=2.2")
  store_applied(tab, edited(relays_source, "meet [2]", "meet [2.2]"))
  tab.reload()
  expect tab.texts(css(".obstacles p")) == ["2.2, this clause", "It's only for “Mains”."]
  expect tab.texts(css(".lever")) == ["Tick “Mains” to make it an obligation."]
}

test "a reference opens its section, and Back returns to the clause" {
  tab = open_tab("/?clause=6.1.2.2")
  tab.click(css(".quoted button"))
  expect tab.texts(css("#reasons h2, #reasons h3"))
    == ["7.2 Keys", "Clauses that apply here: 3 of 4"]
  tab.back()
  expect tab.is_visible("Clause 6.1.2.2")
  tab.click("Close the reasons")
  expect tab.is_visible("Why does that apply to us?") and tab.is_visible("53 obligations")
}

test "a note that says shall is shown as not binding, and brings nothing in" {
  tab = open_tab("/?clause=3.2.5")
  expect tab.has_text(
    css(".remark"),
    "Note, not binding. Some buyers insist that every product shall",
  )
  tab.click(css(".remark button"))
  expect tab.texts(css("#reasons h3")) == ["Clauses that apply here: 0 of 5"]
}

test "a narrow window has the reasons in a sheet" {
  tab = open_tab("/")
  tab.resize(900, 800)
  tab.click("Reasons for 2.1.1")
  expect tab.texts(css("dialog h2")) == ["Clause 2.1.1"]
  tab.press("escape")
  expect tab.count(css("dialog")) == 0
}

test "the panel opens on the obligations that are the most references away" {
  tab = open_tab("/")
  expect tab.texts(css(".question")) == [
    "How does “Radio link” lead to 9.3 Erasure and export? 3 references away",
    "How does “Radio link” lead to 7.5 Reset? 2 references away",
    "How does “Simple sensor” lead to A.1 Conditions for tests? 2 references away",
    "How does “Radio link” lead to B.1 Making keys? 2 references away",
  ]
  tab.click("How does “Radio link” lead to 7.5 Reset? 2 references away")
  expect tab.is_visible("Clause 7.5.1")
}

test "a clause in a circle is listed once, and shows the circle and its other way in" {
  tab = open_tab("/?clause=7.2.4")
  expect tab.count(css("[data-clause='7.2.4']")) == 1
  expect tab.texts(css("#other-ways")) == ["It's also reached from 7.5.3."]
  expect tab.texts(css("#circle")) == ["7.2.4 → 7.5 › 7.5.3 → 7.2 › 7.2.4"]
}

test "several other ways in are all named" {
  tab = open_tab("/?class=lamp&clause=2.1")
  source = edited(
    relays_source,
    "# 2 Security",
    "1.2 It should meet [2.1].\n1.3 It may meet [2].\n# 2 Security",
  )
  store_applied(tab, source)
  tab.reload()
  expect tab.texts(css("#other-ways")) == ["It's also reached from 1.2, 1.3."]
  expect tab.texts(css("#circle")) == ["2.1 → 2 › 2.1"]
}

test "a lever does what it says" {
  tab = open_tab("/?clause=C.1.1")
  expect tab.texts(css(".lever")) == [
    "Tick “Life-safety alarm” to make it an obligation.",
    "Tick “Made for children” to make it an obligation.",
  ]
  tab.click("Tick “Made for children”")
  expect tab.texts(css(".verdict")) == ["Obligation"] and tab.is_checked("Made for children")
  expect tab.texts(css(".lever")) == ["Untick “Made for children” to make it a recommendation."]
}

test "an alarm's reasons say that its reference reaches into the section on sounds" {
  tab = open_tab("/?clause=11.3.1")
  expect tab.texts(css(".verdict")) == ["Doesn't apply"]
  expect tab.texts(css(".lever")) == ["Tick “Life-safety alarm” to make it an obligation."]
  tab.click("Tick “Life-safety alarm”")
  expect tab.texts(css("[data-clause='11.3.1'] .trail"))
    == ["Life-safety alarm 13 › 13.2 › 13.2.1 → 11.3 › 11.3.1"]
  expect tab.texts(css(".chain .by-reference > *")) == [
    "refers to",
    "11.3 Sounds",
    "Section 11.3 is written for “Appliance” or “Lock or valve”, but the reference reaches into it.",
  ]
}

test "an appliance has the section on sounds by its class, and an alarm is another way in" {
  tab = open_tab("/?class=appliance&with=battery,radio,alarm&clause=11.3.1")
  expect tab.is_visible("92 obligations")
  expect tab.texts(css("[data-clause='11.3.1'] .trail")) == ["Appliance 11 › 11.3 › 11.3.1"]
  expect tab.texts(css("#other-ways")) == ["It's also reached from 13.2.1."]
}

test "a clause that no feature would change says so" {
  tab = open_tab("/?clause=2.1.1")
  expect tab.texts(css("#reasons p")).last() == "No single tick or untick would."
}

test "a heading's reasons say whom it's for, and how many of its clauses apply" {
  tab = open_tab("/?clause=11.3")
  expect tab.texts(css("#reasons .fact, #reasons h3"))
    == ["Only for “Appliance” or “Lock or valve”.", "Clauses that apply here: 0 of 3"]
}
