import unicode
import ./bundled
import ../generated { one_of }
import ../rules/shortlist
import ../samples { edited, lamp, small_source, two_tests_source }

const start = "class lamp | Lamp | It glows.\nfeature radio | Radio | Links\n# 1 General\n"
const needs_verb = "A reference needs “shall”, “should” or “may” in its own part of its sentence, which is cut at each semicolon, “but”, “except” and “need not”. If it isn't meant to bind, make it a pointer, as in [see 5.2]. To let a product off a clause, use “unless”."

test "a draft is read into its preface and its entries" {
  standard = parse("""
    draft X 1 | Lamps
    {start}
      if lamp or radio
      if radio
    1.1 It shall meet [A] and [A] ([see 1]).
      unless lamp and radio
    NOTE It shall be plain.
    # A Tests
      only by reference
    EXAMPLE As in [1.1].
    """)

  expect standard.preface == Preface {
    code: "X 1",
    title: "Lamps",
    classes: [Class { id: "lamp", label: "Lamp", description: "It glows." }],
    features: [Feature { id: "radio", label: "Radio", group: "Links" }],
  }

  expect standard.entries == [
    Entry {
      kind: :heading,
      number: "1",
      text: "General",
      conditions: [["lamp", "radio"], ["radio"]],
    },
    Entry {
      kind: :clause(:obligation),
      number: "1.1",
      text: "It shall meet [A] and [A] ([see 1]).",
      parent: 0,
      exceptions: [["lamp", "radio"]],
      references: [3],
    },
    Entry { kind: :note, text: "It shall be plain.", parent: 1 },
    Entry { kind: :heading, number: "A", text: "Tests", is_by_reference: true },
    Entry { kind: :example, text: "As in [1.1].", parent: 3, references: [1] },
  ]
}

test "any outline reads back with its parents, conditions and references" (seed: u32) {
  entries = generated.outline(seed)
  expect parse(generated.source_of(entries)).entries == entries
}

fn complaint(source: Str) -> Text {
  _ = parse(source) catch mistake { return "{mistake.line}: {mistake.message}" }
  "none"
}

test "a mistake is reported with its line" {
  for (lines, expected) in [
    ("1.1 It shall glow.\r\n  if radio\r\n", "none"),
    ("1.1 It glows.", "4: 1.1 needs exactly one of “shall”, “should” and “may”."),
    ("1.1 It shall and may.", "4: 1.1 needs exactly one of “shall”, “should” and “may”."),
    ("1.1 NOTE It shall glow.", "4: A note or an example needs a line of its own, with no number."),
    ("1.1 Example: it shall.", "4: A note or an example needs a line of its own, with no number."),
    ("1.1 It may note the time, for example.", "none"),
    (
      "1.1 It may not glow.",
      "4: “May” with “not” would be listed as a permission. To forbid something, write “shall not”.",
    ),
    (
      "1.1 It must glow, and may beep.",
      "4: “must” would be listed as optional. Give it a clause of its own, with “shall” or “should”.",
    ),
    (
      "1.1 It may nev\u{ad}er glow.",
      "4: 1.1 has an invisible character, such as a soft hyphen. Type it again.",
    ),
    ("Note It shall glow.", "4: A line can't begin with “Note”."),
    ("1.1 It shall meet [9].\n# 2 More", "4: There is no 9 to refer to."),
    ("1.1 It shall glow ([see 9]).", "4: There is no 9 to refer to."),
    ("1.1 It shall meet [1.", "4: A square bracket has no partner."),
    ("# 1.1 As in [1]", "4: A heading can't make a reference."),
    ("# 1 Again", "4: There is already a 1."),
    ("# Again", "4: A heading begins with a number such as 5.2 or A.1."),
    ("2 It shall glow.", "4: 2 has to be under a heading."),
    ("2.1 It shall glow.", "4: 2.1 has to be under the heading 2."),
    ("# 10 More\n1.1 It shall glow.", "5: 1.1 has to be under the heading 1."),
    ("1.1 It may.\n1.1.1 It shall.", "5: 1.1.1 has to be under the heading 1.1."),
    ("if wifi", "4: “wifi” isn't a class or a feature."),
    ("if lamp and radio", "4: “lamp and radio” isn't a class or a feature."),
    ("unless", "4: “” isn't a class or a feature."),
    ("only radio", "4: Write this as “only by reference”."),
    ("NOTE Hm.\nif radio", "5: A condition goes before any note or example."),
    ("feature lamp | Lamp | Light", "4: “lamp” is declared twice."),
    ("feature a,b | Both | Light", "4: An id can only have small letters, digits and hyphens."),
    ("class hub", "4: A class needs three parts, with | between them."),
    ("draft X", "4: Write this as “draft code | title”."),
  ] {
    expect complaint(start + lines) == expected
  }
}

test "a clause with several mistakes gets the message for just one" {
  expect complaint(two_tests_source("Note: it passes tests such as [A.1] to [A.2]."))
    == "4: A note or an example needs a line of its own, with no number."
  expect complaint(two_tests_source("It passes tests such as [A.1] to [A.2]."))
    == "4: A reference in an example would bind. Make it a pointer, as in [see 5.2], or reword the clause."
  expect complaint(two_tests_source("It passes [A.1] to [A.2]."))
    == "4: 1.1 needs exactly one of “shall”, “should” and “may”."
  expect complaint(two_tests_source("It shall be blue; it passes [A.1] to [A.2]."))
    == "4: {needs_verb}"
}

test "a class or a feature can't have a blank name" {
  expect complaint(edited(bundled.source, "hub | Hub |", "hub | |"))
    == "7: A class needs a name, between its first | and its second."
  expect complaint(edited(bundled.source, "radio | Radio link |", "radio |   |"))
    == "12: A feature needs a name, between its first | and its second."
}

test "a name is accepted just when some of it can be seen" {
  word = each("class", "feature")
  for code in 0..0xe1000 {
    mark = Char.of(u32(code)) else continue
    if unicode.category(mark) is not :space_separator and not unicode.is_default_ignorable(mark) {
      continue
    }

    expect complaint("{start}{word} fan | {mark} {mark} | Air")
      == "4: A {word} needs a name, between its first | and its second."
    expect complaint("{start}{word} fan | {mark}é{mark} |") == "none"
  }
}

const one_class = "A product has only one class, so each class needs its own “unless” line."

fn keys_unless(ids: Str) -> Text {
  edited(bundled.source, "  unless sensor\n  unless light\n", "  unless {ids}\n")
}

test "an exception can't name two classes" {
  ids = each("sensor and light", "sensor and battery and light")
  expect complaint(keys_unless(ids)) == "215: {one_class}"
  expect complaint(keys_unless("sensor and battery")) == "none"
}

test "an exception is accepted just when it lets some product off" {
  ids: List<Text> = ["lamp", "hub", "radio", "mains"]
  named: List<Text> = [ids[each(0..4)], ids[each(0..4)], ids[each(0..4)]]
  lets_off = generated.products().any(product => named.all(id => product.has(id)))
  for above in ["  unless battery", "1.1 It shall glow."] {
    expect complaint(
      "{generated.source_of([])}# 1 General\n{above}\n  unless {named.join(" and ")}"
    ) == if lets_off { "none" } else { "8: {one_class}" }
  }
}

test "a note or an example inside a clause is refused, however it's set off" {
  label = each(
    "Note",
    "NOTE",
    "note",
    "Notes",
    "Example",
    "example",
    "EXAMPLES",
    "Remark",
    "Footnote",
    "N.B.",
  )
  remark = each(
    ". {label}: ",
    " {label} 2:",
    " {label} – ",
    " ({label} ",
    "; {label} – ",
    ".\u{a0}{label}\t",
  )
  for clause in ["It shall be blue{remark}some use [1].", "It is blue{remark}it shall be matt."] {
    expect complaint("{start}1.1 {clause}")
      == "4: A note or an example needs a line of its own, with no number."
  }
}

test "a mark of direction or a joiner can't hide a word" {
  clause = each("It shall be blue, No\u{200c}te: some use [1].", "It may nev\u{200e}er glow.")
  expect complaint("{start}1.1 {clause}")
    == "4: 1.1 has an invisible character, such as a soft hyphen. Type it again."
  expect complaint("{start}1.1 It shall be marked ⚠\u{fe0f}.") == "none"
}

test "a word processor's soft line break can't hide a clause inside a note" {
  expect complaint("{start}NOTE Hm.{each("\u{b}", "\u{2028}")}1.1 It shall glow.")
    == "4: This line has a hidden line break or a control character. Type it again."
}

test "nothing that Unicode calls invisible gets a ban past the parser, wherever it stands" {
  ban = "It may never glow."
  for code in 0..0xe1000 {
    mark = Char.of(u32(code)) else continue
    if not unicode.is_default_ignorable(mark) and unicode.category(mark) is not :control {
      continue
    }

    // These are seen, as a gap.
    if mark is '\t' | '\n' { continue }
    for at in 6..=12 {
      expect complaint("{start}1.1 {ban[..at]}{mark}{ban[at..]}") != "none"
    }
  }
}

test "whatever Unicode breaks a line at, the clause after it is read or the draft is refused" {
  above = each("draft X | Lamps", "# 1.1 Title", "1.1 It shall beep.", "NOTE Hm.", "EXAMPLE Hm.")
  line_break = each("\n", "\r\n", "\r", "\u{b}", "\u{c}", "\u{85}", "\u{2028}", "\u{2029}")
  standard = parse("{start}{above}{line_break}1.2 It shall glow.") catch _ {
    expect not line_break.has('\n')
    return
  }

  expect standard.find("1.2") is not none
}

test "an aside can't hold the clause's verb" {
  clause = each(
    "It is blue. For example, in a kitchen, it shall be matt.",
    "It is blue (for  instance, it shall be matt).",
    "It is blue, e.g. it shall be matt.",
    "It is blue, but note that it shall be matt.",
    "It is blue, and as an example it shall be matt.",
    "It is blue, and it is noted that it shall be matt.",
    "It is blue. NB: it shall be matt.",
    "It is blue (for example, in a kitchen, it shall be matt).",
    "It is blue; for example, in a kitchen, it shall be matt.",
    "It shall be blue (for example, in a kitchen, it shall meet [1]).",
    "It shall pass a test, such as one that shall meet [1].",
    "A kitchen lamp shall, for example, be matt.",
  )
  expect complaint("{start}1.1 {clause}")
    == "4: A note or an example needs a line of its own, with no number."
}

test "an example's verb never binds, wherever the example stands and whatever leads up to the verb" {
  clause = each("It is blue", "It shall be blue")
  lead_in = each("for example,", "for instance", "e.g.,", "as an example,")
  run_up =
    each("it", "in a kitchen, it", "a lid, or a door,", "a lid (if any)", "in May, a lid that")
  example = "{lead_in} {run_up} shall be matt"
  for setting in [" ({example}).", "; {example}.", ": {example}.", ", and {example}."] {
    expect complaint("{start}1.1 {clause}{setting}")
      == "4: A note or an example needs a line of its own, with no number."
  }
}

test "a clause that calls itself an example is neither an obligation nor a recommendation" {
  (verb, aside) = (each("shall", "should"), each("for example", "for instance"))
  for clause in [
    "A lamp, {aside}, {verb} be matt.",
    "A lamp {verb}, {aside}, be matt.",
    "A lamp {verb} {aside} be matt.",
    "A lamp {verb} be matt, {aside}.",
  ] {
    expect complaint("{start}1.1 {clause}")
      == "4: A note or an example needs a line of its own, with no number."
  }
}

test "a reference that's given as an example is refused, and a pointer isn't" {
  lead_in = each("for example", "for instance,", "e.g.", "such as a drop, or", "an example is")
  expect complaint("{start}1.1 It shall pass a test, {lead_in} [see 1].") == "none"
  expect complaint("{start}1.1 It shall pass a test, {lead_in} [see 1] or [1].")
    == "4: A reference in an example would bind. Make it a pointer, as in [see 5.2], or reword the clause."
}

test "a reference is still an example with the words after it, or with a month in between" {
  clause = each(
    "It shall pass a suitable test ([1], for example).",
    "It shall pass a test, and [1] is one example.",
    "It shall pass a test, [1] for instance.",
    "It shall pass a test, e. g. [1].",
    "It shall pass a test such as the May 2026 edition of [1].",
  )
  expect complaint("{start}1.1 {clause}")
    == "4: A reference in an example would bind. Make it a pointer, as in [see 5.2], or reword the clause."
}

test "a reference that's offered as an example never binds, however it's put" {
  offered = each("[1]", "that of [1]", "the May edition of [1]", "[see 1] or [1]")
  before = each("for example", "for instance,", "e.g.", "e. g.", "such as", "one example is")
  after = each(", for example", " for instance", " is an example", ", among other examples")
  for example in ["{before} {offered}", "{offered}{after}"] {
    for setting in [
      ", {example}.",
      " ({example}).",
      " – {example} – each year.",
      ". So {example}.",
    ] {
      expect complaint("{start}1.1 It shall pass a test{setting}") != "none"
    }
  }
}

test "a remark in a sentence of its own can point, and can't refer" {
  remark = each("Some makers use", "Comment: some use", "One way is in")
  expect complaint("{start}1.1 It shall be blue. {remark} [see 1].") == "none"
  expect complaint("{start}1.1 It shall be blue. {remark} [1].") == "4: {needs_verb}"
}

test "a waiver or a remark can't refer, and nor can harmless words that look like one" {
  clause = each(
    "It shall be blue; some makers use [A.1].",
    "It shall be blue and NEED  NOT meet [A.1].",
    "It shall be blue, except that [A.1] does not apply.",
    "[A.1] need not be met, but it shall be blue.",
    "It shall be light but strong enough to pass [A.1].",
  )
  expect complaint(small_source(clause)) == "4: {needs_verb}"
}

fn obligations(source: Str) -> List<Text> {
  standard = parse(source)
  found = shortlist.find(standard, lamp()).filter(it => it.force is :obligation)
  found.map(it => standard.entries[it.at].number)
}

test "a reference binds when its own part of the sentence has the verb" {
  clause = each(
    "It shall be blue; it shall meet [A.1].",
    "All parts except the lid shall meet [A.1].",
    "A part that need not be marked shall meet [A.1].",
    "It shall have a button that meets [A.1].",
    "It shall pass the drop test ([A.1]).",
  )
  expect obligations(small_source(clause)) == ["1.1", "A.1"]
}

const cuts: List<Str> = [
  "; ", ";", ", but ", " BUT ", " (but ", ", except ", " Except\tthat ", " need not ",
  " NEED \t Not ", " need\u{a0}not ", ". It ", "! It ",
]

// Each of these looks a little like a cut, and isn't one.
const joints: List<Str> = [
  " and ", ", ", ": ", " (", ") ", " button ", " debut ", " exception ", " need ", " not ",
  " need nothing ", " kneed not ", " need (not ", " need—not ", " need a not ", " approx. 5 V ",
]

const phrases: List<Str> = ["shall glow", "SHALL meet [1]", "meet [1]", "meet [see 1]", "in May"]

// The clause is put together from its parts, so the answer is known without cutting it up again.
test "a clause is accepted just when each part that refers has the verb" (
  picks: List<(u8, u8, Bool)>,
) {
  var text = "It shall glow", parts: List<Text> = ["It shall glow"]
  for (phrase_pick, link_pick, is_cut) in picks {
    links = if is_cut { cuts } else { joints }
    phrase = one_of(phrases, phrase_pick)
    text.add("{one_of(links, link_pick)}{phrase}")
    if is_cut { parts.push("") }
    parts[parts.size - 1].add(phrase)
    is_sound = parts.all(part => part.lower_ascii().contains("shall") or not part.contains("[1]"))
    expect complaint("{start}1.1 {text}.") == if is_sound { "none" } else { "4: {needs_verb}" }
  }
}

test "each cut parts a reference from a verb on either side of it, and nothing else does" {
  verb = each("shall", "should")
  for link in cuts + joints {
    expected = if cuts.has(link) { "4: {needs_verb}" } else { "none" }
    expect complaint("{start}1.1 It {verb} glow{link}meet [1].") == expected
    expect complaint("{start}1.1 To meet [1]{link}it {verb} glow.") == expected
    expect complaint("{start}1.1 It {verb} glow{link}meet [see 1].") == "none"
  }
}

test "any of Unicode's spaces can stand in “need not”" {
  for code in 0..=0x3000 {
    gap = Char.of(u32(code)) else continue
    if unicode.category(gap) is not :space_separator { continue }
    expect complaint("{start}1.1 It shall glow and need{gap}not meet [1].") == "4: {needs_verb}"
  }
}

test "a waiver can point" {
  expect obligations(small_source("It shall be blue, but need not meet [see A.1].")) == ["1.1"]
}

const is_range =
  "A range would leave out the clauses between its ends. Name each clause, or their heading."

fn alarm_meeting(words: Str) -> Text {
  edited(bundled.source, "[8.4.1], [8.4.2] and [8.4.3]", words)
}

test "a range of clauses is refused" {
  range = each(
    "[8.4.1] to [8.4.3]",
    "[8.4.1]–[8.4.3]",
    "[8.4.1] - [8.4.3]",
    "[8.4.1] THROUGH [8.4.3]",
    "[see 8.4.1] to [8.4.3]",
  )
  expect complaint(alarm_meeting(range)) == "416: {is_range}"
}

test "a range can point, or stand in a note, and “to” can begin other words" {
  harmless = each(
    "[8.4] ([see 8.4.1] to [see 8.4.3])",
    "[8.4.1] to the same level as [8.4.3]",
    "[8.4].\nNOTE That is [8.4.1] to [8.4.3]",
  )
  expect complaint(alarm_meeting(harmless)) == "none"
}

const range_links: List<Str> = ["to", "TO", "Through", "-", "--", "–", "—"]

const list_links: List<Str> = [
  "", ",", "and", "or", "into", "to meet", "- and", "throughout", "t o",
]

const gaps: List<Str> = ["", " ", " \t ", "\u{a0}", "\u{2009}"]

// The clause is put together from its parts, so the answer is known without reading it again.
test "a clause is accepted just when each of its ranges only points" (
  picks: List<(u8, u8, u8, Bool)>,
) {
  var text = "It shall meet [see 1]", did_refer = false
  links = range_links + list_links
  for (before, link_pick, after, refers) in picks {
    link = one_of(links, link_pick)
    end = if refers { "[1]" } else { "[see 1]" }
    longer = "{text}{one_of(gaps, before)}{link}{one_of(gaps, after)}{end}"
    if range_links.has(link) and (did_refer or refers) {
      expect complaint("{start}1.1 {longer} and [1].") == "4: {is_range}"
    } else {
      expect complaint("{start}1.1 {longer}.") == "none"
      (text, did_refer) = (longer, refers)
    }
  }
}

test "any of Unicode's dashes makes a range, with any of its spaces" {
  var dashes: List<Char> = ['−'], spaces = List<Char>()
  for code in 0..0x20000 {
    mark = Char.of(u32(code)) else continue
    if unicode.category(mark) is :dash_punctuation { dashes.push(mark) }
    if unicode.category(mark) is :space_separator { spaces.push(mark) }
  }

  for dash in dashes {
    for gap in spaces {
      expect complaint("{start}1.1 It shall meet [1]{gap}{dash}{gap}[1.1].") == "4: {is_range}"
    }
  }
}

test "NB and “informative” are labels too" {
  remark = each("NB some use", "NB:some use", "informative: some use")
  expect complaint("{start}1.1 It shall be blue ({remark} [1]).")
    == "4: A note or an example needs a line of its own, with no number."
}

test "a requirement can't be dropped by being made a heading" {
  expect complaint("{start}# 1.1 It {each("shall", "SHOULD", "must")} glow.\n1.1.1 It may blink.")
    == "4: A heading is never listed, so what it asks for needs a clause of its own."
  expect complaint("{start}# 1.1 It sh\u{ad}all glow.")
    == "4: 1.1 has an invisible character, such as a soft hyphen. Type it again."
  expect complaint("{start}# 1.1 Parts that may be touched") == "none"
}

test "a section of notes or examples can't have a clause" {
  title = each("Worked examples", "Guidance (informative)", "NOTES", "Explanatory notes", "Remarks")
  section = "{start}1.1 It shall glow.\n# A {title}\n# A.1 A lamp\nEXAMPLE It shall be blue.\n"
  expect complaint(section) == "none"
  expect complaint("{section}{each("A.1.1", "A.2")} It shall be matt.")
    == "8: The title of A says that it's informative, so begin this line with NOTE or EXAMPLE, or change that title."
  expect complaint("{section}# B Release notes\nB.1 They shall be dated.") == "none"
}

test "a clause can still speak of notes and examples" {
  clause = each(
    "The maker shall note the result of [1].",
    "Release notes shall give 2 examples.",
    "A part, for example a lid, shall meet [1].",
    "A part (e.g. a lid) shall meet [1].",
    "Parts such as lids shall meet [1].",
    "An instance of the app shall meet [1].",
    "A notebook shall denote [1].",
    "If a part, e.g. a lid, is wet, it shall meet [1].",
    "It shall resist liquids such as water, and its lid shall meet [1].",
    "It shall resist liquids (such as water). It shall meet [1].",
    "It shall resist liquids (water, for example).",
    "It shall meet [1] under any load, for example a lamp.",
    "It shall meet [1] under any load (e.g. a lamp), such as it is.",
    "It is tested first. It shall then, at approx. 5 V, meet [1]. That takes a day.",
    "An NB-IoT radio shall meet [1], and be informative.",
  )
  expect complaint("{start}1.1 {clause}") == "none"
}

expect complaint("") == "1: A draft needs at least one product class."
expect complaint("if x") == "1: A condition has to follow a heading or a clause."
expect complaint("NOTE x") == "1: A note or an example has to follow a heading or a clause."

const fragments = [
  "\n", "\n", " ", "# ", "1", "1.1 ", ".", "shall ", "[", "]", "see ", "if ", "radio", "NOTE ", "|",
  "é",
]

test "any text is either read or refused, with no panic" (picks: List<u8>) {
  source = start + picks.map(pick => Text(one_of(fragments, pick))).join("")
  _ = parse(source) catch mistake {
    expect 4 <= mistake.line <= source.lines().size
    return
  }
}

const vocabulary = [
  "shall", "SHOULD", "may", "May", "must", "no", "not", "only", "if", "that", "and", "for",
  "example", "e.g.", "note", "such", "as", "[1]", "[see 1]", ",", ".", ":", "(", ")", "-", "–", "é",
  "instance", ";", "which", "is", "the", "cannot", "NB", "\u{fe0f}", " ", " ", " ", " ", " ",
  "but", "except", "need",
]

test "any wording is either read whole or refused, with no panic" (picks: List<u8>) {
  text = picks.map(pick => Text(one_of(vocabulary, pick))).join(each("", " "))
  standard = parse("{start}1.1 {text}") catch mistake {
    expect mistake.line == 4
    return
  }

  expect standard.entries[1].text == text.trim()
}
