import ../samples { lamp, lamps, relays }

fn added_and_lifted(product: Product, feature: Str, standard: Standard = lamps()) -> (Text, Text) {
  impact = of_ticking(standard, product, feature)
  (
    impact.added.map(at => standard.entries[at].number).join(" "),
    impact.lifted.map(at => standard.entries[at].number).join(" "),
  )
}

test "a clause that a feature reaches twice is counted once" {
  expect added_and_lifted(lamp(), "radio") == ("2.1 2.2 3.1.1 3.2", "")
}

test "a recommendation that becomes an obligation counts as added" {
  expect added_and_lifted(lamp(), "mains") == ("4.1 A.1", "1.4")
}

test "the impact depends on what's ticked already" {
  expect added_and_lifted(lamp(["radio"]), "mains") == ("3.1.2 4.1 A.1", "1.4")
  expect added_and_lifted(lamp(["radio"]), "battery") == ("", "3.1.1 3.2")
  expect added_and_lifted(lamp(), "battery") == ("", "")
}

test "a section that a reference reaches into counts like any other" {
  expect added_and_lifted(lamp(), "mains", standard: relays()) == ("2.2", "")
  expect added_and_lifted(lamp(), "battery", standard: relays()) == ("", "2.1")
}
