const start = "class lamp | Lamp | It glows.\nfeature radio | Radio | Links\n# 1 General\n"

test "a draft is read into its preface and its entries" {
  standard = parse("""
    draft X 1 | Lamps
    {start}
      if lamp or radio
      if radio
    1.1 It shall meet [A] and [A] ([see 1]).
      unless lamp and radio
    NOTE It shall be plain.
    # A Tests
      only by reference
    EXAMPLE As in [1.1].
    """)

  expect standard.preface == Preface {
    code: "X 1",
    title: "Lamps",
    classes: [Class { id: "lamp", label: "Lamp", description: "It glows." }],
    features: [Feature { id: "radio", label: "Radio", group: "Links" }],
  }

  expect standard.entries == [
    Entry {
      kind: :heading,
      number: "1",
      text: "General",
      conditions: [["lamp", "radio"], ["radio"]],
    },
    Entry {
      kind: :clause(:obligation),
      number: "1.1",
      text: "It shall meet [A] and [A] ([see 1]).",
      parent: 0,
      exceptions: [["lamp", "radio"]],
      references: [3],
    },
    Entry { kind: :note, text: "It shall be plain.", parent: 1 },
    Entry { kind: :heading, number: "A", text: "Tests", is_by_reference: true },
    Entry { kind: :example, text: "As in [1.1].", parent: 3, references: [1] },
  ]
}

fn complaint(source: Str) -> Text {
  _ = parse(source) catch mistake { return "{mistake.line}: {mistake.message}" }
  "none"
}

test "a mistake is reported with its line" {
  for (lines, expected) in [
    ("1.1 It shall glow.\r\n  if radio\r\n", "none"),
    ("1.1 It glows.", "4: 1.1 needs exactly one of “shall”, “should” and “may”."),
    ("1.1 It shall and may.", "4: 1.1 needs exactly one of “shall”, “should” and “may”."),
    ("1.1 NOTE It shall glow.", "4: A note or an example needs a line of its own, with no number."),
    ("1.1 Example: it shall.", "4: A note or an example needs a line of its own, with no number."),
    ("1.1 It may note the time, for example.", "none"),
    (
      "1.1 It may not glow.",
      "4: “May not” would be listed as a permission. To forbid something, write “shall not”.",
    ),
    ("Note It shall glow.", "4: A line can't begin with “Note”."),
    ("1.1 It shall meet [9].\n# 2 More", "4: There is no 9 to refer to."),
    ("1.1 It shall glow ([see 9]).", "4: There is no 9 to refer to."),
    ("1.1 It shall meet [1.", "4: A square bracket has no partner."),
    ("# 1.1 As in [1]", "4: A heading can't make a reference."),
    ("# 1 Again", "4: There is already a 1."),
    ("# Again", "4: A heading begins with a number such as 5.2 or A.1."),
    ("2 It shall glow.", "4: 2 has to be under a heading."),
    ("2.1 It shall glow.", "4: 2.1 has to be under the heading 2."),
    ("# 10 More\n1.1 It shall glow.", "5: 1.1 has to be under the heading 1."),
    ("1.1 It may.\n1.1.1 It shall.", "5: 1.1.1 has to be under the heading 1.1."),
    ("if wifi", "4: “wifi” isn't a class or a feature."),
    ("if lamp and radio", "4: “lamp and radio” isn't a class or a feature."),
    ("unless", "4: “” isn't a class or a feature."),
    ("only radio", "4: Write this as “only by reference”."),
    ("NOTE Hm.\nif radio", "5: A condition goes before any note or example."),
    ("feature lamp | Lamp | Light", "4: “lamp” is declared twice."),
    ("feature a,b | Both | Light", "4: An id can only have small letters, digits and hyphens."),
    ("class hub", "4: A class needs three parts, with | between them."),
    ("draft X", "4: Write this as “draft code | title”."),
  ] {
    expect complaint(start + lines) == expected
  }
}

expect complaint("") == "1: A draft needs at least one product class."
expect complaint("if x") == "1: A condition has to follow a heading or a clause."
expect complaint("NOTE x") == "1: A note or an example has to follow a heading or a clause."

const fragments = [
  "\n", "\n", " ", "# ", "1", "1.1 ", ".", "shall ", "[", "]", "see ", "if ", "radio", "NOTE ", "|",
  "é",
]

test "any text is either read or refused, with no panic" (picks: List<u8>) {
  source = start + picks.map(pick => Text(fragments[pick % 16])).join("")
  _ = parse(source) catch mistake {
    expect 4 <= mistake.line <= source.lines().size
    return
  }
}
