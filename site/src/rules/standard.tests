fn small() -> Standard {
  Standard(Preface {}, [
    Entry { kind: :heading, number: "1" },
    Entry { kind: :clause(:obligation), number: "1.1", parent: 0, references: [3] },
    Entry { kind: :note, parent: 1 },
    Entry { kind: :heading, number: "1.2", parent: 0, is_by_reference: true },
  ])
}

test "an entry leads to its references, and to the children that need no reference" {
  expect small().links == [[1], [3, 2], [], []]
}

expect small().lineage(2) == [0, 1, 2]
expect small().find("1.2") == 3
expect small().find("") is none

test "every condition needs one of its choices, and an exception needs all of its own" {
  lists: List<List<Text>> = [["sensor", "hub"], ["radio"]]
  entry = Entry { kind: :heading, conditions: lists, exceptions: [["hub", "mains"], ["alarm"]] }
  expect entry.covers(Product { class: "hub", features: ["radio"] })
  expect not entry.covers(Product { class: "hub" })
  expect not entry.covers(Product { class: "lamp", features: ["radio"] })
  expect entry.excepts(Product { class: "hub", features: ["mains"] })
  expect entry.excepts(Product { class: "lamp", features: ["alarm"] })
  expect not entry.excepts(Product { class: "lamp", features: ["mains"] })
}
