// The figures for the bundled draft were worked out by a separate program, from the draft's text.
import test_tabs { css, open_tab, wait }
import ./saved_drafts { store_applied }

with test_tabs

test "the page opens on a battery sensor with a radio" {
  tab = open_tab("/")
  expect tab.texts(css(".headline > *")) == [
    "53 obligations in a draft of 334 clauses",
    "Simple sensor + Replaceable battery + Radio link",
  ]
  expect tab.texts(css(".added")).join(" ") == "+10 +19 +6 +18 +29 +15 +14 +6 +24 +23 +9 +22 +10"
}

test "a tick adds and lifts what it said it would, and Back undoes it" {
  tab = open_tab("/")
  tab.click("Untick all")
  expect tab.is_visible("31 obligations") and tab.is_disabled("Untick all")
  expect tab.texts(css("#impact-battery")) == ["lifts 3 +12"]
  tab.click("Replaceable battery")
  expect tab.is_visible("40 obligations") and tab.count(css("#impact-battery *")) == 0
  tab.back()
  expect tab.is_visible("31 obligations") and not tab.is_checked("Replaceable battery")
}

test "another class keeps the features, and a reload keeps both" {
  tab = open_tab("/")
  expect tab.texts(css(".total")) == ["53", "67", "106", "82", "96"]
  tab.click("Hub")
  tab.reload()
  expect tab.is_visible("96 obligations") and tab.is_checked("Hub") and tab.is_checked("Radio link")
}

test "the figures beside the classes are explained without a pointer" {
  tab = open_tab("/")
  expect tab.is_visible("With the obligations that each has, given your ticks")
}

// What the map's tooltips say is all in the lists.
test "no screen has a tooltip that the keyboard can't reach, apart from the map's" {
  screen = each(Screen.all)
  tab = open_tab("/?clause=7.2.4&view={screen.name}")
  wait(1s)
  expect (tab.count(css("figure [data-tip]")) > 0) == (screen is not :products)
  expect tab.count(css("[data-tip]:not(a, button, input, [tabindex='0'])"))
    == tab.count(css("figure [data-tip]"))
}

test "an alarm gets the section on sounds, in the counts and on the map" {
  tab = open_tab("/")
  tab.hover("Life-safety alarm")
  expect tab.count(css(".would-add")) == 22
    and tab.count(css(".would-add[data-square^='11.3.']")) == 2
  tab.click("Life-safety alarm")
  expect tab.texts(css("[role=tab]"))
    == ["Obligations 75", "Recommendations 33", "Permissions 17", "Left out 209"]
  expect tab.texts(css(".total")) == ["75", "89", "116", "92", "118"]
  expect tab.count(css("rect.is-obligation[data-square^='11.3.']")) == 2
  tab.click(css("[data-square='11.3.1']"))
  expect tab.count(css(".traced path")) == 1
}

test "what an address gets wrong is ignored" {
  tab = open_tab("/?class=radio&with=hub,battery,,battery,warp")
  expect tab.is_visible("40 obligations") and tab.is_visible("Simple sensor + Replaceable battery")
}

test "every name has the parts that the draft gives, and no gap or colon for those that it doesn't" {
  set_time_limit(120s)
  (code, title) = (each("", "\u{a0}", "T 1"), each("", "\u{a0}", "Lamps"))
  source = "draft {code} | {title}\nclass lamp | Lamp | It glows.\n# A {title}\nA.1 It shall glow."
  tab = open_tab("/")
  store_applied(tab, source)
  tab.click("Export checklist")
  tab.click("Copy as Markdown")
  (masthead, annex) = (tab.texts(css(".masthead p"))[0], tab.texts(css("[role=tabpanel] h3"))[0])
  checklist = (tab.copied() else "").lines()[0]
  for name in [masthead, annex, Text(checklist)] {
    spaced = "{name} ".replace("\u{a0}", " ")
    expect not spaced.contains("  ") and not spaced.contains(" :") and not spaced.ends_with(": ")
    expect name.contains("Lamps") == (title == "Lamps")
  }

  expect masthead.contains("T 1") == (code == "T 1")
    and checklist.contains("T 1") == (code == "T 1")
}

test "on a phone, the product is chosen in a sheet" {
  tab = open_tab("/")
  tab.resize(360, 740)
  tab.click("Change product")
  tab.click("Camera")
  tab.click("Done: 77 obligations")
  expect tab.is_visible("77 obligations") and tab.count(css("dialog")) == 0
}

test "every screen fits a phone" {
  set_time_limit(120s)
  tab = open_tab("/")
  tab.resize(360, 740)
  for screen in Screen.all {
    tab.click(screen.label)
    expect not tab.overflows_horizontally(css("html"))
  }
}

test "random use never breaks the page" {
  set_time_limit(5m)
  open_tab("/").run_random_steps(60)
}
