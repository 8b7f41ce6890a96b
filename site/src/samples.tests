// Drafts for other tests to use.
import ./draft/bundled
import ./draft/parser
import ./rules/product { Product }
import ./rules/standard { Entry, Kind, Preface, Standard }

// It's small enough to work out by hand, and has one of each twist.
pub const lamps_source = """
  draft T 1 | Lamps
  class lamp | Lamp | It glows.
  class hub | Hub | It relays.
  feature radio | Radio | Links
  feature mains | Mains | Power
  feature battery | Battery | Power
  # 1 General
  1.1 It shall be marked ([see B]).
  NOTE Marks shall meet [B].
  1.2 It should pass [A.1].
  1.3 It may be blue.
  1.4 It shall sleep.
    unless mains
  # 2 Radio
    if radio
  2.1 It shall meet [3.1].
  2.2 Its keys shall meet [3.1.1].
  EXAMPLE A key shall be long.
  # 3 Security
    if hub
    unless lamp and battery
  # 3.1 Keys
  3.1.1 Keys shall be unique, and erased as in [3.2].
  3.1.2 Keys shall survive a power cut.
    if mains
  3.2 A reset shall renew the keys of [3.1].
  3.3 It shall keep a log.
  # 4 Mains
    if mains
  4.1 It shall pass [A.1].
  # A Tests
    only by reference
  A.1 It shall survive a "hard" drop.
  # B Marks
    only by reference
  B.1 Marks shall last, as in [B.2].
  B.2 Ink shall last, as in [B.1].
  """

pub fn lamps() -> Standard { parser.parse(lamps_source) }

// A lamp is sent to a top section that's written for hubs, and that refers to itself.
pub const relays_source = """
  class lamp | Lamp | A light
  class hub | Hub | A relay
  feature mains | Mains | Power
  feature battery | Battery | Power
  # 1 General
  1.1 It shall meet [2].
  # 2 Security
    if hub
    unless battery
  2.1 It shall have a key, as in [2].
  2.2 It shall keep a log.
    if mains
  # 2.3 Relaying
    if hub
  2.3.1 It shall relay alarms.
  """

pub fn relays() -> Standard { parser.parse(relays_source) }

// A.1 applies only if these words, which are on line 4, refer to it.
pub fn small_source(clause: Str) -> Text {
  """
    draft T 1 | Lamps
    class lamp | Lamp | Gives light
    # 1 General
    1.1 {clause}
    # A Tests
      only by reference
    A.1 The product shall survive a drop.
    """
}

// The same with two tests, so that the words can name a range of them.
pub fn two_tests_source(clause: Str) -> Text {
  """
    draft T 1 | Lamps
    class lamp | Lamp | Gives light
    # 1 General
    1.1 {clause}
    # A Tests
      only by reference
    A.1 It shall be dropped.
    A.2 It shall be rubbed.
    """
}

// It has no class in common with HD 4120, and a loose end of each kind.
pub const fans_source = """
  draft T 1 | Lamps
  class lamp | Lamp | Gives light
  class fan | Fan | Moves air
  feature radio | Radio link | Extras
  feature dim | Dimmer | Extras
  # 1 General
  1.1 It shall meet [2].
    if radio or dim
  1.2 It may be tested as in [A.1].
  1.3 It should meet [2.2].
  # 2 Noise
    if fan
    unless lamp and dim
  2.1 It shall be quiet, as all of [2] says.
  2.2 It shall not hum.
    if radio
  # A Tests
    only by reference
  A.1 It shall survive a drop.
  A.2 It shall pass [A.3].
  A.3 It shall pass [A.2].
  """

// Its tests have steps, and one of those has a step of its own.
pub const drops_source = """
  draft T 2 | Lamps
  class lamp | Lamp | Gives light
  feature outdoor | Outdoor use | Use
  feature radio | Radio link | Use
  # 1 General
  1.1 It shall pass [A.3] and [A.1].
  1.2 It shall meet [2.1], and be marked ([see A.1]).
  1.3 It should pass [A.2].
    if radio
  1.4 It shall be packed.
  # 2 Noise
    if radio
  2.1 It shall be quiet.
  # A Tests
    only by reference
  # A.1 Drop
  A.1.1 It shall be dropped on the floor of [A.4].
  A.1.2 It shall be dropped wet.
    if outdoor
  A.1.3 Afterward, it shall work.
  A.1.4 It may be scratched.
  # A.2 Range
  A.2.1 It shall be heard at 10 m.
  A.3 It shall be rubbed.
  A.4 The floor shall be concrete.
  """

// No condition names these features.
pub fn with_spare_features(source: Str, count: Int) -> Text {
  source + List.filled_by(count, i => "\nfeature spare-{i} | Spare {i} | Spares").join("")
}

// A draft with one piece of its text changed. That piece has to be in it just once.
pub fn edited(source: Str, old_text: Str, new_text: Str) -> Text {
  expect source.count(old_text) == 1
  source.replace(old_text, new_text)
}

pub fn with_pointer() -> Text {
  edited(
    bundled.source,
    "a home as personal data, under [9.1]",
    "a home as personal data, under [see 9.1]",
  )
}

pub fn without_displays() -> Text {
  (_, rest) = bundled.source.cut_text("# 11.2 ")
  section = "# 11.2 {(rest else "").cut_text("# 11.3 ").0}"
  var source = edited(bundled.source, "feature display | Display | Functions\n", "")
  source = edited(source, "3.1.6 Marks may be repeated on the display.\n  if display\n", "")
  edited(source, section, "")
}

pub fn position(standard: Standard, number: Str) -> Size {
  standard.find(number) else panic("the test names a number that isn't in the draft")
}

pub fn lamp(take features: List<Text> = []) -> Product { Product { class: "lamp", features } }

// There are few choices, so that conditions often name the same ones.
pub type Choice = lamp | radio | mains

pub data Sketch {
  kind: Kind,
  is_heading: Bool,
  parent: u8?,
  condition: (Choice, Choice)?,
  exception: (Choice, Choice, Choice)?,
  by_reference: u8,
  references: (u8?, u8?),
}

// Any sketches make a standard, whose references go anywhere, including to themselves.
pub fn tangle(sketches: [Sketch]) -> Standard {
  entries = List.filled_by(sketches.size, at => {
    sketch = sketches[at]
    Entry {
      kind: if sketch.is_heading and at % 3 == 0 { :heading } else { sketch.kind },
      number: "{at}",
      parent: if at > 0 { sketch.parent.map(pick => Size(Int(pick) % at)) } else { none },
      conditions: if sketch.condition is some((a, b)) { [[a.name, b.name]] } else { [] },
      exceptions: if sketch.exception is some((a, b, c)) { [[a.name, b.name, c.name]] } else { [] },
      is_by_reference: sketch.by_reference % 4 == 3,
      references: [sketch.references.0, sketch.references.1].filter_map(
        pick => Size(Int(try pick) % sketches.size)
      ),
    }
  })

  Standard(Preface {}, entries)
}
