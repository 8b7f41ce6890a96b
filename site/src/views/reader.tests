import test_tabs { css, open_tab }

with test_tabs

test "the reader has every clause, and keeps the product" {
  tab = open_tab("/?class=sensor")
  tab.click("Read the draft")
  expect tab.count(css("article .clause")) == 334 and tab.count(css(".faded")) == 269
  expect tab.count(css("article .remark")) == 12
  expect tab.is_visible(
    "Only for “Simple sensor”. Not for “Life-safety alarm”. Not for “Outdoor use”."
  )
}

test "the contents count what applies, and scroll to a section" {
  tab = open_tab("/?view=read")
  expect tab.texts(css("[role=treeitem]"))[..3]
    == ["1 Scope", "2 General 11 of 13", "3 Marking 11 of 15"]
  tab.click(css("[role=treeitem]", showing: "3 Marking"))
  box = tab.bounding_box(css("article h3", text: "3 Marking"))
  expect 0 <= box.y < 100
}
