import test_tabs { css, open_tab }

with test_tabs

test "each tab lists a bare sensor's clauses of one kind, in order" {
  tab = open_tab("/?class=sensor")
  expect tab.texts(css("[role=tab]"))
    == ["Obligations 31", "Recommendations 19", "Permissions 15", "Left out 269"]
  expect tab.texts(css(".numeral")).join(" ")
    == "2.1.1 2.1.2 2.1.3 2.2.1 2.3.1 2.3.2 3.1.1 3.1.2 3.2.1 3.2.2 3.2.5 3.3.1 4.1.1 4.1.2 4.2.1 "
      + "4.4.1 8.1.1 8.1.2 11.1.1 11.1.2 12.1.1 12.1.2 14.1.1 14.1.2 14.1.3 14.3.1 "
      + "A.1.1 A.1.2 A.2.1 A.3.1.1 A.3.1.2"
  tab.click("Permissions 15")
  expect tab.texts(css(".numeral")).join(" ")
    == "2.1.4 2.1.5 2.3.4 3.1.3 3.2.3 4.1.5 4.2.2 4.4.3 8.1.5 11.1.6 12.1.5 14.1.5 A.1.4 A.2.2 C.1.3"
  tab.click("Left out 269")
  expect tab.count(css(".clause")) == 269 and tab.count(css(".clause .trail")) == 0
}

test "every listed clause shows its chain" {
  tab = open_tab("/")
  expect tab.count(css(".clause")) == 53 and tab.count(css(".clause .trail")) == 53
  expect tab.texts(css("[data-clause='13.3.1.1'] .trail"))
    == ["Replaceable battery 5 › 5.2 › 5.2.3 → 13.3.1 › 13.3.1.1"]
  tab.click("Recommendations 32")
  expect tab.texts(css("[data-clause='C.1.1'] .softened"))
    == ["It says “shall”, but is reached through 2.2.2, which only says “should”."]
}

test "a search narrows every tab, and says when it finds nothing" {
  tab = open_tab("/")
  tab.type("Search the clauses", "Pairing")
  expect tab.texts(css("[role=tab] b")) == ["2/53", "1/32", "1/20", "0/229"]
  expect tab.texts(css("[role=tabpanel] h3")) == ["6 Connections"]
  expect tab.texts(css(".numeral")) == ["6.1.2.1", "6.1.2.2"]
  expect tab.texts(css(".words")) == [
    "Pairing shall begin only after a physical action on the product.",
    "Pairing shall establish keys that meet 7.2.",
  ]
  tab.type("Search the clauses", "zeppelin ")
  expect tab.is_visible("Nothing in this list matches “zeppelin”.")
}

test "an annex is found by the name that the list gives it" {
  tab = open_tab("/")
  for search in ["Annex A", "Annex A: Tests"] {
    tab.type("Search the clauses", search)
    expect tab.texts(css("[role=tab] b")) == ["9/53", "6/32", "3/20", "21/229"]
    expect tab.texts(css("[role=tabpanel] h3")) == ["Annex A: Tests"]
  }

  tab.type("Search the clauses", "7 Security")
  expect tab.texts(css("[role=tab] b"))[0] == "5/53"
}

test "a search for an annex also finds the clause that names it" {
  tab = open_tab("/?class=appliance")
  tab.type("Search the clauses", "annex c")
  expect tab.texts(css(".numeral")).join(" ") == "2.2.3 C.1.1 C.1.2 C.2.1 C.3.1 C.3.2 C.3.3"
}
