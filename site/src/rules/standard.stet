// A standard is a list of entries in reading order, which name one another by their positions.
import unicode
import ./meaning { is_within }
import ./product { Product }

// How firmly a clause binds. A higher rank is firmer.
pub table Force  | rank: Int | verb: Str {
  obligation     | 3         | "shall"
  recommendation | 2         | "should"
  permission     | 1         | "may"
}

pub type Kind = heading | clause(Force) | note | example

pub data Entry {
  kind: Kind,
  number: Text = "",  // Notes and examples have no number.
  text: Text = "",
  parent: Size? = none,
  // The product needs at least one choice from each of these lists.
  conditions: List<List<Text>> = [],
  // The product is let off if it has all the choices in any one of these lists.
  exceptions: List<List<Text>> = [],
  // Such an entry doesn't come with its parent, so only a reference can bring it in.
  is_by_reference: Bool = false,
  references: List<Size> = [],
}

pub fn Entry.is_clause(self) -> Bool { @kind is :clause(_) }

pub fn Entry.is_informative(self) -> Bool { @kind is :note | :example }

pub fn Entry.is_annex(self) -> Bool { @number.bytes is ['A'..='Z'] }

// A heading as it's printed, such as "5.2 Batteries" or "Annex A: Tests".
pub fn Entry.title(self) -> Text {
  if @is_annex() { titled("Annex {@number}", @text) } else { "{@number} {@text}" }
}

fn titled(name: Str, title: Str) -> Text {
  if is_given(title) { "{name}: {title}" } else { name }
}

// Pasted text can have a no-break space where it seems to have nothing.
fn is_given(text: Str) -> Bool { not unicode.trim(text).is_empty() }

pub fn Entry.covers(self, product: Product) -> Bool {
  @conditions.all(ids => ids.any(id => product.has(id)))
}

pub fn Entry.excepts(self, product: Product) -> Bool {
  @exceptions.any(ids => ids.all(id => product.has(id)))
}

pub data Class { key id: Text, label: Text, description: Text }
pub data Feature { key id: Text, label: Text, group: Text }

// What a draft says before its first section.
pub data Preface {
  code: Text = "",
  title: Text = "",
  classes: List<Class> = [],
  features: List<Feature> = [],
}

// The draft's name as a heading, such as "Draft T 1: Lamps".
pub fn Preface.heading(self) -> Text {
  if is_given(@code) { return titled("Draft {@code}", @title) }
  if is_given(@title) { "Draft: {@title}" } else { "Untitled draft" }
}

// Its name within a sentence, such as "T 1 (amended): Lamps".
pub fn Preface.name(self, is_amended: Bool) -> Text {
  version = if is_amended { " (amended)" } else { "" }
  if is_given(@code) { return titled("{@code}{version}", @title) }
  if is_given(@title) { "{@title}{version}" } else { "an untitled draft{version}" }
}

// The name of a class or a feature, as people read it.
pub fn Preface.label(self, id: Str) -> Text? {
  if @classes.first_where(class => class.id == id) is some(class) { return class.label }
  (try @features.first_where(feature => feature.id == id)).label
}

// A parent comes before its children, and no reference dangles. References may go in circles.
pub fn is_well_formed(entries: [Entry]) -> Bool {
  claim result == every at in 0..entries.size {
    (if entries[at].parent is some(parent) { parent < at })
      and (every target in entries[at].references { target < entries.size })
  }

  for at, entry in entries {
    if entry.parent is some(parent) and parent >= at { return false }
    if entry.references.any(target => target >= entries.size) { return false }
  }

  true
}

// Only notes and examples stand under anything but a heading.
pub spec fn is_outline(entries: [Entry]) -> Bool {
  every entry in entries {
    if entry.parent is some(parent) and entry.kind is not :note | :example {
      parent < entries.size and entries[parent].kind is :heading
    }
  }
}

// Whether one entry brings in another, as its parent or by a reference.
pub spec fn leads_to(entries: [Entry], from: Size, to: Size) -> Bool {
  from < entries.size
    and to < entries.size
    and (entries[from].references.has(to)
      or (entries[to].parent == some(from) and not entries[to].is_by_reference))
}

pub type Standard {
  pub readonly preface: Preface,
  pub readonly entries: List<Entry>,
  pub readonly links: List<List<Size>>,  // For each entry, those that it leads to.
}
  claim is_well_formed(@entries) and @links.size == @entries.size
  claim every from in 0..@entries.size {
    every to: Size { @links[from].has(to) == leads_to(@entries, from, to) }
  }

pub fn Standard.new(take preface: Preface, take entries: List<Entry>) -> Standard {
  require is_well_formed(entries)

  var links = entries.map(entry => entry.references)
  for at, entry in entries {
    invariant every from in 0..entries.size {
      every to: Size {
        links[from].has(to)
          == (if to < at { leads_to(entries, from, to) } else { entries[from].references.has(to) })
      }
    }

    if entry.parent is some(parent) and not entry.is_by_reference { links[parent].push(at) }
  }

  Standard { preface, entries, links }
}

// An entry and all that it stands under, from the top section down.
pub fn Standard.lineage(self, at: Size) -> List<Size> {
  require at < @entries.size
  claim every above: Size { result.has(above) == is_within(self, at, above) }

  var line: List<Size> = [at], current = at
  while @entries[current].parent is some(parent) {
    invariant current < @entries.size and line.has(current)
    invariant every above: Size {
      is_within(self, at, above) == (line.has(above) or is_within(self, current, above))
    }

    line.push(parent)
    current = parent
  }

  line.reversed()
}

pub fn Standard.clauses(self) -> List<Size> {
  var clauses = List<Size>()
  for at, entry in @entries {
    if entry.is_clause() { clauses.push(at) }
  }

  clauses
}

pub fn Standard.clauses_under(self, heading: Size) -> List<Size> {
  @clauses().filter(at => @lineage(at).has(heading))
}

// The headings that are directly under another, or else the top sections.
pub fn Standard.headings_in(self, parent: Size?) -> List<Size> {
  var headings = List<Size>()
  for at, entry in @entries {
    if entry.kind is :heading and entry.parent == parent { headings.push(at) }
  }

  headings
}

pub fn Standard.find(self, number: Str) -> Size? {
  @entries.find_where(entry => not entry.is_informative() and entry.number == number)
}
