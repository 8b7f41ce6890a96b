// The examples in README.md, as they're shown there.
import test_tabs { css, open_tab }
import ./draft/parser
import ./rules/product { Product }
import ./rules/shortlist

test "ticking Outdoor use gives the counts and the checklist that are shown" with test_tabs {
  tab = open_tab("/")
  expect tab.texts(css(".headline h2")) == ["53 obligations in a draft of 334 clauses"]
  expect tab.texts(css("#impact-outdoor")) == ["+9"]
  tab.click("Outdoor use")
  expect tab.texts(css("[role=tab]"))
    == ["Obligations 62", "Recommendations 34", "Permissions 20", "Left out 218"]
  tab.click("Export checklist")
  tab.click("Download as Markdown")
  [file] = tab.downloads() else panic("there should be one file")
  expect file.name == "checklist-sensor-battery-radio-outdoor.md"
  shown = """
    # Checklist for HD 4120: Small electronic devices for the home

    Product: Simple sensor + Replaceable battery + Radio link + Outdoor use
    …
    ## Obligations (62)
    …
    - [ ] **13.1.1** The product shall pass the weather tests of A.4.
      - Outdoor use: 13 › 13.1 › 13.1.1
      - [ ] **A.4.1** The unit shall work after ten minutes of water jets from every side.
        - Outdoor use: 13 › 13.1 › 13.1.1 → A.4 › A.4.1
    """
  checklist = file.text()
  var rest = checklist[..]
  for lines in shown.split_text("…") {
    rest = rest.cut_text(lines).1 else panic("the checklist should have “{lines}” next")
  }
}

test "in the draft that's shown, a hub has two obligations and a lamp has none" {
  standard = parser.parse("""
    draft T 1 | Lamps
    class lamp | Lamp | A short description
    class hub | Hub | A short description
    feature radio | Radio link | Its group in the chooser

    # 1 General
    1.1 The product shall pass [A.1].
      if hub or radio
      unless lamp and radio
    1.2 It should be marked ([see A]).
    NOTE This binds nobody, and nor does an EXAMPLE.
    # A Tests
      only by reference
    A.1 The product shall survive a drop.
    """)

  features: List<Text> = if each(true, false) { ["radio"] } else { [] }
  for (class, expected) in [
    ("hub", "1.1 obligation, 1.2 recommendation, A.1 obligation"),
    ("lamp", "1.2 recommendation"),
  ] {
    found = shortlist.find(standard, Product { class, features })
    expect found.map(it => "{standard.entries[it.at].number} {it.force.name}").join(", ")
      == expected
  }
}
