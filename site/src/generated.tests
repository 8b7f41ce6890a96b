// Random drafts that the parser accepts, for other tests to use. They're small and crowded, so that
// references often reach into sections for other products, and go in circles.
import random
import ./draft/parser
import ./rules/product { Product }
import ./rules/standard { Entry, Force, Preface, Standard }

// Each label is its id in capitals.
const preface = """
  class lamp | LAMP | A light
  class hub | HUB | A relay
  feature radio | RADIO | Links
  feature mains | MAINS | Power
  feature battery | BATTERY | Power

  """

const ids: List<Text> = ["lamp", "hub", "radio", "mains", "battery"]

pub fn draft(seed: u32) -> Standard { parser.parse(source_of(outline(seed))) }

// The same draft with a few clauses changed, or at times with a new outline. Its choices come in
// another order, one may be dropped for a new one, and a class may become a feature or the reverse.
pub fn amendment(seed: u32, edits: u32) -> Standard {
  var rng = random.new(edits)
  var entries = outline(if rng.below(4) == 0 { edits } else { seed })
  for edit entry in entries {
    if entry.is_informative() or rng.below(8) > 0 { continue }
    entry = with_scope(edit rng, Entry { ..entry, conditions: [], exceptions: [] })
    if rng.below(2) == 0 { entry.text = entry.text.replace("shall", "should") }
  }

  var order = copy ids, choices = "", classes = List<Text>()
  rng.shuffle(edit order)
  for id in order {
    is_class = ids[..2].has(id) != (rng.below(6) == 0)
    if is_class { classes.push(id) }
    choices.add("{if is_class { "class" } else { "feature" }} {id} | {id.upper_ascii()} | New\n")
  }

  drop_void_exceptions(edit entries, classes)
  source = source_of(entries).replace(preface, "{choices}class fan | FAN | New\n")
  parser.parse(if rng.below(3) == 0 { source.replace(order[0], "solar") } else { source })
}

// Every class, with every set of features.
pub fn products() -> List<Product> {
  var all = List<Product>()
  for class in ids[..2] {
    for ticks in 0..8 {
      features = [0, 1, 2].filter(i => (ticks >> i) % 2 == 1).map(i => ids[2 + i])
      all.push(Product { class, features })
    }
  }

  all
}

pub fn product(pick: u8) -> Product { one_of(products(), pick) }

// Any generated byte picks an item.
pub fn one_of<T: Copy>(items: [T], pick: u8) -> T { items[Int(pick) % items.size] }

// A slow model of the lineup, which makes every product and then sorts the simplest to the front.
pub fn products_of(offer: Preface) -> List<Product> {
  var sets: List<List<Size>> = [[]]
  for i in 0..offer.features.size { sets += sets.map(set => set + [Size(i)]) }
  var keys = List<(Size, Size, List<Size>)>()
  for class in 0..offer.classes.size {
    for set in sets { keys.push((set.size, class, set)) }
  }

  keys.sorted().map(((_, class, set)) => Product {
    class: offer.classes[class].id,
    features: set.map(i => offer.features[i].id),
  })
}

pub fn outline(seed: u32) -> List<Entry> {
  var rng = random.new(seed), entries = List<Entry>()
  for number in ["1", "2", "10", "A"] { add_section(edit rng, edit entries, number, none) }
  numbered = List.filled_by(entries.size, at => Size(at)).filter(at => entries[at].number != "")
  for at in 0..entries.size {
    if entries[at].kind is :heading { continue }
    for _ in 0..rng.below(3) {
      target = numbered[rng.below(numbered.size)]
      if rng.below(5) == 0 {
        entries[at].text += " [see {entries[target].number}]"
      } else {
        entries[at].text += " [{entries[target].number}]"
        if not entries[at].references.has(target) { entries[at].references.push(target) }
      }
    }
  }

  drop_void_exceptions(edit entries, ids[..2])
  entries
}

// The parser refuses an exception that names two classes.
fn drop_void_exceptions(edit entries: List<Entry>, classes: [Text]) {
  for edit entry in entries {
    entry.exceptions.retain(all_of => all_of.count(id => classes.has(id)) <= 1)
  }
}

fn add_section(edit rng: random.Rng, edit entries: List<Entry>, number: Str, parent: Size?) {
  heading = entries.size
  entries.push(with_scope(edit rng, Entry { kind: :heading, number, text: "Title", parent }))
  for child in 1..=1 + rng.below(3) {
    if number.count(".") < 2 and rng.below(3) == 0 {
      add_section(edit rng, edit entries, "{number}.{child}", heading)
      continue
    }

    force = Force.all[max(rng.below(5) - 2, 0)]
    clause = Entry {
      kind: :clause(force),
      number: "{number}.{child}",
      text: "It {force.verb}",
      parent: heading,
    }

    entries.push(with_scope(edit rng, clause))
    if rng.below(5) == 0 {
      entries.push(Entry {
        kind: if rng.below(2) == 0 { :note } else { :example },
        text: "It shall",
        parent: entries.size - 1,
      })
    }
  }
}

fn with_scope(edit rng: random.Rng, take entry: Entry) -> Entry {
  while rng.below(4) == 0 { entry.conditions.push(some_ids(edit rng)) }
  while rng.below(8) == 0 { entry.exceptions.push(some_ids(edit rng)) }
  entry.is_by_reference = rng.below(7) == 0
  entry
}

fn some_ids(edit rng: random.Rng) -> List<Text> {
  var picks = copy ids
  rng.shuffle(edit picks)
  picks.truncate(1 + rng.below(2))
  picks
}

pub fn source_of(entries: [Entry]) -> Text {
  var source = Text(preface)
  for entry in entries {
    start = match entry.kind {
      :heading => "# {entry.number}"
      :clause(_) => entry.number
      :note => "NOTE"
      :example => "EXAMPLE"
    }

    source.add("{start} {entry.text}\n")
    for any_of in entry.conditions { source.add("  if {any_of.join(" or ")}\n") }
    for all_of in entry.exceptions { source.add("  unless {all_of.join(" and ")}\n") }
    if entry.is_by_reference { source.add("  only by reference\n") }
  }

  source
}
