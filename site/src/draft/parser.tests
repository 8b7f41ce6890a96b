import ../generated { one_of }
import ../samples { edited }
import ./bundled
import ./complaints { complaint, is_invisible, needs_own_line, start }

test "a draft is read into its preface and its entries" {
  standard = parse("""
    draft X 1 | Lamps
    {start}
      if lamp or radio
      if radio
    1.1 It shall meet [A] and [A] ([see 1]).
      unless lamp and radio
    NOTE It shall be plain.
    # A Tests
      only by reference
    EXAMPLE As in [1.1].
    """)

  expect standard.preface == Preface {
    code: "X 1",
    title: "Lamps",
    classes: [Class { id: "lamp", label: "Lamp", description: "It glows." }],
    features: [Feature { id: "radio", label: "Radio", group: "Links" }],
  }

  expect standard.entries == [
    Entry {
      kind: :heading,
      number: "1",
      text: "General",
      conditions: [["lamp", "radio"], ["radio"]],
    },
    Entry {
      kind: :clause(:obligation),
      number: "1.1",
      text: "It shall meet [A] and [A] ([see 1]).",
      parent: 0,
      exceptions: [["lamp", "radio"]],
      references: [3],
    },
    Entry { kind: :note, text: "It shall be plain.", parent: 1 },
    Entry { kind: :heading, number: "A", text: "Tests", is_by_reference: true },
    Entry { kind: :example, text: "As in [1.1].", parent: 3, references: [1] },
  ]
}

test "any outline reads back with its parents, conditions and references" (seed: u32) {
  entries = generated.outline(seed)
  expect parse(generated.source_of(entries)).entries == entries
}

test "a mistake is reported with its line" {
  for (lines, expected) in [
    ("1.1 It shall glow.\r\n  if radio\r\n", "none"),
    ("1.1 It glows.", "4: 1.1 needs exactly one of “shall”, “should” and “may”."),
    ("1.1 It shall and may.", "4: 1.1 needs exactly one of “shall”, “should” and “may”."),
    ("1.1 NOTE It shall glow.", "4: {needs_own_line}"),
    ("1.1 Example: it shall.", "4: {needs_own_line}"),
    ("1.1 It may note the time, for example.", "none"),
    (
      "1.1 It may not glow.",
      "4: “May” with “not” would be listed as a permission. To forbid something, write “shall not”.",
    ),
    (
      "1.1 It must glow, and may beep.",
      "4: “must” would be listed as optional. Give it a clause of its own, with “shall” or “should”.",
    ),
    ("1.1 It may nev\u{ad}er glow.", "4: {is_invisible}"),
    ("Note It shall glow.", "4: A line can't begin with “Note”."),
    ("1.1 It shall meet [9].\n# 2 More", "4: There is no 9 to refer to."),
    ("1.1 It shall glow ([see 9]).", "4: There is no 9 to refer to."),
    ("1.1 It shall meet [1.", "4: A square bracket has no partner."),
    ("# 1.1 As in [1]", "4: A heading can't make a reference."),
    ("# 1 Again", "4: There is already a 1."),
    ("# Again", "4: A heading begins with a number such as 5.2 or A.1."),
    ("2 It shall glow.", "4: 2 has to be under a heading."),
    ("2.1 It shall glow.", "4: 2.1 has to be under the heading 2."),
    ("# 10 More\n1.1 It shall glow.", "5: 1.1 has to be under the heading 1."),
    ("1.1 It may.\n1.1.1 It shall.", "5: 1.1.1 has to be under the heading 1.1."),
    ("if wifi", "4: “wifi” isn't a class or a feature."),
    ("if lamp and radio", "4: “lamp and radio” isn't a class or a feature."),
    ("unless", "4: “” isn't a class or a feature."),
    ("only radio", "4: Write this as “only by reference”."),
    ("NOTE Hm.\nif radio", "5: A condition goes before any note or example."),
    ("feature lamp | Lamp | Light", "4: “lamp” is declared twice."),
    ("feature a,b | Both | Light", "4: An id can only have small letters, digits and hyphens."),
    ("class hub", "4: A class needs three parts, with | between them."),
    ("draft X", "4: Write this as “draft code | title”."),
  ] {
    expect complaint(start + lines) == expected
  }
}

const one_class = "A product has only one class, so each class needs its own “unless” line."

fn keys_unless(ids: Str) -> Text {
  edited(bundled.source, "  unless sensor\n  unless light\n", "  unless {ids}\n")
}

test "an exception can't name two classes" {
  ids = each("sensor and light", "sensor and battery and light")
  expect complaint(keys_unless(ids)) == "215: {one_class}"
  expect complaint(keys_unless("sensor and battery")) == "none"
}

test "an exception is accepted just when it lets some product off" {
  ids: List<Text> = ["lamp", "hub", "radio", "mains"]
  named: List<Text> = [ids[each(0..4)], ids[each(0..4)], ids[each(0..4)]]
  lets_off = generated.products().any(product => named.all(id => product.has(id)))
  for above in ["  unless battery", "1.1 It shall glow."] {
    expect complaint(
      "{generated.source_of([])}# 1 General\n{above}\n  unless {named.join(" and ")}"
    ) == if lets_off { "none" } else { "8: {one_class}" }
  }
}

expect complaint("") == "1: A draft needs at least one product class."
expect complaint("if x") == "1: A condition has to follow a heading or a clause."
expect complaint("NOTE x") == "1: A note or an example has to follow a heading or a clause."

const fragments = [
  "\n", "\n", " ", "# ", "1", "1.1 ", ".", "shall ", "[", "]", "see ", "if ", "radio", "NOTE ", "|",
  "é",
]

test "any text is either read or refused, with no panic" (picks: List<u8>) {
  source = start + picks.map(pick => Text(one_of(fragments, pick))).join("")
  _ = parse(source) catch mistake {
    expect 4 <= mistake.line <= source.lines().size
    return
  }
}
