import test_tabs { css, open_tab, wait }

with test_tabs

test "the squares have the colors of the lists" {
  tab = open_tab("/")
  expect tab.count(css("rect.is-obligation")) == 53 and tab.count(css("rect.is-permission")) == 20
  expect tab.count(css("rect.is-recommendation")) == 32
    and tab.count(css("rect.is-excluded")) == 229
}

test "a square opens its clause, and traces the references that lead to it" {
  tab = open_tab("/")
  tab.click(css("[data-square='9.3.1']"))
  expect tab.is_visible("Clause 9.3.1") and tab.count(css(".traced path")) == 3
  tab.click("Radio link")
  expect tab.count(css(".traced path")) == 0
}

test "pointing at an unticked feature shows its effect, until it's ticked" {
  tab = open_tab("/?class=sensor")
  tab.hover("Replaceable battery")
  expect tab.texts(css("figcaption"))
    == ["Ticking “Replaceable battery” would add 12 obligations (solid) and lift 3 (dashed)."]
  expect tab.count(css(".would-add")) == 12 and tab.count(css(".would-lift")) == 3
  expect tab.count(css(".would-lift[data-square^='14.1.']")) == 3
  tab.click("Replaceable battery")
  expect tab.count(css(".previewing")) == 0
  tab.click("Replaceable battery")
  expect tab.count(css(".previewing")) == 0
}

test "the keyboard gets the preview too" {
  tab = open_tab("/")
  tab.focus("Camera")
  expect tab.count(css(".previewing .would-add")) == 24
  tab.focus("Search the clauses")
  expect tab.count(css(".would-add")) == 0
}

test "squares run down in reading order, and each clause that needs a reference has an arc" {
  tab = open_tab("/?class=sensor")
  ninth = css("[data-square='2.2.3']")
  expect tab.attribute(ninth, "x") == "15" and tab.attribute(ninth, "y") == "29"

  // A.1 has four such clauses, C.1 has three, and A.2, A.3.1 and A.9 have two each.
  expect tab.count(css(".arcs path")) == 13
}

test "a square can be clicked through its neighbor's tooltip" {
  tab = open_tab("/")
  below = css("[data-square='7.5.4']")
  tab.hover(css("[data-square='7.5.2']"))
  wait(1s)
  expect tab.bounding_box(css(".tip")).y < tab.bounding_box(below).y
  tab.click(below)
  expect tab.is_visible("Clause 7.5.4")
}
