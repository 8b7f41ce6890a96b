import ../complaints { complaint, example_would_bind, needs_own_line, start }

test "a note or an example inside a clause is refused, however it's set off" {
  label = each(
    "Note",
    "NOTE",
    "note",
    "Notes",
    "Example",
    "example",
    "EXAMPLES",
    "Remark",
    "Footnote",
    "N.B.",
  )
  remark = each(
    ". {label}: ",
    " {label} 2:",
    " {label} – ",
    " ({label} ",
    "; {label} – ",
    ".\u{a0}{label}\t",
  )
  for clause in ["It shall be blue{remark}some use [1].", "It is blue{remark}it shall be matt."] {
    expect complaint("{start}1.1 {clause}") == "4: {needs_own_line}"
  }
}

test "NB and “informative” are labels too" {
  remark = each("NB some use", "NB:some use", "informative: some use")
  expect complaint("{start}1.1 It shall be blue ({remark} [1]).") == "4: {needs_own_line}"
}

test "an aside can't hold the clause's verb" {
  clause = each(
    "It is blue. For example, in a kitchen, it shall be matt.",
    "It is blue (for  instance, it shall be matt).",
    "It is blue, e.g. it shall be matt.",
    "It is blue, but note that it shall be matt.",
    "It is blue, and as an example it shall be matt.",
    "It is blue, and it is noted that it shall be matt.",
    "It is blue. NB: it shall be matt.",
    "It is blue (for example, in a kitchen, it shall be matt).",
    "It is blue; for example, in a kitchen, it shall be matt.",
    "It shall be blue (for example, in a kitchen, it shall meet [1]).",
    "It shall pass a test, such as one that shall meet [1].",
    "A kitchen lamp shall, for example, be matt.",
  )
  expect complaint("{start}1.1 {clause}") == "4: {needs_own_line}"
}

test "an example's verb never binds, wherever the example stands and whatever leads up to the verb" {
  clause = each("It is blue", "It shall be blue")
  lead_in = each("for example,", "for instance", "e.g.,", "as an example,")
  run_up =
    each("it", "in a kitchen, it", "a lid, or a door,", "a lid (if any)", "in May, a lid that")
  example = "{lead_in} {run_up} shall be matt"
  for setting in [" ({example}).", "; {example}.", ": {example}.", ", and {example}."] {
    expect complaint("{start}1.1 {clause}{setting}") == "4: {needs_own_line}"
  }
}

test "a clause that calls itself an example is neither an obligation nor a recommendation" {
  (verb, aside) = (each("shall", "should"), each("for example", "for instance"))
  for clause in [
    "A lamp, {aside}, {verb} be matt.",
    "A lamp {verb}, {aside}, be matt.",
    "A lamp {verb} {aside} be matt.",
    "A lamp {verb} be matt, {aside}.",
  ] {
    expect complaint("{start}1.1 {clause}") == "4: {needs_own_line}"
  }
}

test "a reference that's given as an example is refused, and a pointer isn't" {
  lead_in = each("for example", "for instance,", "e.g.", "such as a drop, or", "an example is")
  expect complaint("{start}1.1 It shall pass a test, {lead_in} [see 1].") == "none"
  expect complaint("{start}1.1 It shall pass a test, {lead_in} [see 1] or [1].")
    == "4: {example_would_bind}"
}

test "a reference is still an example with the words after it, or with a month in between" {
  clause = each(
    "It shall pass a suitable test ([1], for example).",
    "It shall pass a test, and [1] is one example.",
    "It shall pass a test, [1] for instance.",
    "It shall pass a test, e. g. [1].",
    "It shall pass a test such as the May 2026 edition of [1].",
  )
  expect complaint("{start}1.1 {clause}") == "4: {example_would_bind}"
}

test "a reference that's offered as an example never binds, however it's put" {
  offered = each("[1]", "that of [1]", "the May edition of [1]", "[see 1] or [1]")
  before = each("for example", "for instance,", "e.g.", "e. g.", "such as", "one example is")
  after = each(", for example", " for instance", " is an example", ", among other examples")
  for example in ["{before} {offered}", "{offered}{after}"] {
    for setting in [
      ", {example}.",
      " ({example}).",
      " – {example} – each year.",
      ". So {example}.",
    ] {
      expect complaint("{start}1.1 It shall pass a test{setting}") != "none"
    }
  }
}

test "a clause can still speak of notes and examples" {
  clause = each(
    "The maker shall note the result of [1].",
    "Release notes shall give 2 examples.",
    "A part, for example a lid, shall meet [1].",
    "A part (e.g. a lid) shall meet [1].",
    "Parts such as lids shall meet [1].",
    "An instance of the app shall meet [1].",
    "A notebook shall denote [1].",
    "If a part, e.g. a lid, is wet, it shall meet [1].",
    "It shall resist liquids such as water, and its lid shall meet [1].",
    "It shall resist liquids (such as water). It shall meet [1].",
    "It shall resist liquids (water, for example).",
    "It shall meet [1] under any load, for example a lamp.",
    "It shall meet [1] under any load (e.g. a lamp), such as it is.",
    "It is tested first. It shall then, at approx. 5 V, meet [1]. That takes a day.",
    "An NB-IoT radio shall meet [1], and be informative.",
  )
  expect complaint("{start}1.1 {clause}") == "none"
}
