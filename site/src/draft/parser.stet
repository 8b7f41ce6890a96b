// Reads a draft from plain text, in the notation that README.md describes. It refuses whatever it
// would have to guess at, since a wrong guess would drop a requirement without anyone noticing.
import ../rules/standard { Class, Entry, Feature, Kind, Preface, Standard, is_outline }
import ./brackets
import ./characters
import ./specification {
  can_hold, could_be_number, has_clause_for, is_fairly_worded, is_in_informative_section,
  is_numbered, is_read_from, refers_as_written,
}
import ./wording/checks
import ./wording/titles

pub data Mistake { line: Int, message: Text }

type Parser {
  preface: Preface = Preface {},
  entries: List<Entry> = [],
  entry_lines: List<Int> = [],
  positions: Map<Text, Size> = Map(),  // Where each number is among the entries.
  current: Size? = none,               // The latest heading or clause.
  line: Int = 1,
}
  claim every entry in @entries { is_fairly_worded(entry.kind, entry.text) }
  claim every entry in @entries {
    every ids in entry.exceptions { can_hold(@preface, ids) }
  }
  claim is_outline(@entries)
  claim every number, at in @positions {
    could_be_number(number)
      and at < @entries.size
      and not @entries[at].is_informative()
      and @entries[at].number == number
  }
  claim every at, entry in @entries { entry.is_informative() or @positions.get(entry.number) == at }

pub fn parse(source: Str) -> Standard {
  // No clause is filed as weaker than its words, and none has a note, an example or a range in it.
  claim if succeeds {
    every entry in result.entries { is_fairly_worded(entry.kind, entry.text) }
  }

  // Each entry is of the kind that its line says, so a note's line never becomes a clause.
  claim if succeeds {
    every entry in result.entries {
      any line in source.lines() {
        is_read_from(line.trim(), entry.kind, entry.number, entry.text)
      }
    }
  }

  // Nothing in a section of notes or examples becomes a clause either.
  claim if succeeds {
    every at, entry in result.entries {
      if entry.kind is :clause(_) { not is_in_informative_section(result, at) }
    }
  }

  claim if succeeds { is_outline(result.entries) }

  // Each exception lets some product off.
  claim if succeeds {
    every entry in result.entries {
      every ids in entry.exceptions { can_hold(result.preface, ids) }
    }
  }

  // No clause is dropped.
  claim if succeeds {
    every line in source.lines() {
      if is_numbered(line.trim()) { has_clause_for(result.entries, line.trim()) }
    }
  }

  // No reference is missed or made up, and a pointer is never one.
  claim if succeeds {
    every entry in result.entries {
      refers_as_written(result.entries, entry.text, entry.references)
    }
  }

  // No two headings or clauses share a number, so a clause that's listed once is seen once.
  claim if succeeds {
    every at, entry in result.entries {
      entry.kind is :note | :example or result.find(entry.number) == at
    }
  }

  var parser = Parser {}
  for index, line in source.lines() {
    // The prover can do without this one, but only by a long search.
    invariant every entry in parser.entries {
      any done in source.lines() {
        is_read_from(done.trim(), entry.kind, entry.number, entry.text)
      }
    }

    invariant every done in source.lines()[..index] {
      if is_numbered(done.trim()) { has_clause_for(parser.entries, done.trim()) }
    }

    parser.line = index + 1
    if not line.is_blank() { parser.read_line(line.trim()) }
  }

  if parser.preface.classes.is_empty() {
    fail Mistake { line: 1, message: "A draft needs at least one product class." }
  }

  // References can point forward, so they wait until every number is known.
  spec unlinked = parser.entries
  for at in 0..parser.entries.size {
    invariant parser.entries.size == unlinked.size and keeps_words(unlinked, parser.entries)
    invariant every done in 0..at {
      refers_as_written(unlinked, unlinked[done].text, parser.entries[done].references)
    }

    parser.line = parser.entry_lines[at]
    parser.entries[at].references = parser.references_in(parser.entries[at])
  }

  standard = Standard(parser.preface, parser.entries)
  check_sections(standard, parser.entry_lines)
  standard
}

fn check_sections(standard: Standard, lines: [Int]) {
  claim if succeeds {
    every at, entry in standard.entries {
      if entry.kind is :clause(_) { not is_in_informative_section(standard, at) }
    }
  }

  is_informative =
    standard.entries.map(entry => entry.kind is :heading and titles.is_informative(entry.text))
  for at, entry in standard.entries {
    if entry.is_clause()
        and standard.lineage(at).first_where(it => is_informative[it]) is some(above) {
      fail Mistake {
        line: lines[at],
        message: "The title of {standard.entries[above].number} says that it's informative, so begin this line with NOTE or EXAMPLE, or change that title.",
      }
    }
  }
}

spec fn keeps_words(before: [Entry], after: [Entry]) -> Bool {
  before.size <= after.size and every at, entry in before {
    after[at].kind == entry.kind
      and after[at].number == entry.number
      and after[at].text == entry.text
  }
}

fn Parser.mistake(self, message: Str) -> Mistake { Mistake { line: @line, message } }

fn Parser.read_line(edit self, line: Str) {
  claim keeps_words(old @entries, @entries)
  claim every entry in @entries[old @entries.size..] {
    is_read_from(line, entry.kind, entry.number, entry.text)
  }

  claim if succeeds and is_numbered(line) { has_clause_for(@entries, line) }

  if characters.has_control(line) {
    fail @mistake("This line has a hidden line break or a control character. Type it again.")
  }

  (word, rest) = first_word(line)
  match word {
    "draft" | "class" | "feature" => @read_preface(word, split_trimmed(rest, "|"))
    "if" | "unless" | "only" => @read_condition(word, rest)
    "NOTE" => @add_remark(:note, rest)
    "EXAMPLE" => @add_remark(:example, rest)
    "#" => @read_heading(rest)
    else => @read_clause(word, rest)
  }
}

fn Parser.read_heading(edit self, rest: Str) {
  (number, title) = first_word(rest)
  checks.check_title(title) catch flaw { fail @mistake(flaw.message(number)) }
  @add_numbered(:heading, number, title)
}

fn Parser.read_clause(edit self, number: Str, text: Str) {
  if not is_number(number) { fail @mistake("A line can't begin with “{number}”.") }
  force = checks.check_clause(text) catch flaw { fail @mistake(flaw.message(number)) }
  @add_numbered(:clause(force), number, text)
}

fn Parser.read_preface(edit self, word: Str, fields: [Text]) {
  if word == "draft" {
    [code, title] = fields else fail @mistake("Write this as “draft code | title”.")
    (@preface.code, @preface.title) = (code, title)
    return
  }

  [id, label, detail] =
    fields else fail @mistake("A {word} needs three parts, with | between them.")
  if not is_id(id) {
    fail @mistake("An id can only have small letters, digits and hyphens.")
  }

  if @preface.label(id) is not none { fail @mistake("“{id}” is declared twice.") }
  if characters.looks_blank(label) {
    fail @mistake("A {word} needs a name, between its first | and its second.")
  }

  if word == "class" {
    @preface.classes.push(Class { id, label, description: detail })
  } else {
    @preface.features.push(Feature { id, label, group: detail })
  }
}

fn Parser.read_condition(edit self, word: Str, rest: Str) {
  at = @current else fail @mistake("A condition has to follow a heading or a clause.")
  if at != @entries.size - 1 {
    fail @mistake("A condition goes before any note or example.")
  }

  match word {
    "if" => {
      ids = @read_ids(rest, " or ")
      @entries[at].conditions.push(ids)
    }
    "unless" => {
      ids = @read_ids(rest, " and ")
      if @preface.classes.count(class => ids.has(class.id)) > 1 {
        fail @mistake("A product has only one class, so each class needs its own “unless” line.")
      }

      @entries[at].exceptions.push(ids)
    }
    else => {
      if rest != "by reference" { fail @mistake("Write this as “only by reference”.") }
      @entries[at].is_by_reference = true
    }
  }
}

fn Parser.read_ids(self, text: Str, separator: Str) -> List<Text> {
  ids = split_trimmed(text, separator)
  if ids.first_where(id => @preface.label(id) is none) is some(unknown) {
    fail @mistake("“{unknown}” isn't a class or a feature.")
  }

  ids
}

fn Parser.add_remark(edit self, kind: Kind, text: Str) {
  proved require kind is :note | :example

  if @current is none {
    fail @mistake("A note or an example has to follow a heading or a clause.")
  }

  @add(Entry { kind, text, parent: @current })
}

fn Parser.add_numbered(edit self, kind: Kind, number: Str, text: Str) {
  proved require is_fairly_worded(kind, text)

  if not is_number(number) {
    fail @mistake("A heading begins with a number such as 5.2 or A.1.")
  }

  if @positions.has(number) { fail @mistake("There is already a {number}.") }
  parent = @parent_of(number)
  if parent is none and kind is not :heading {
    fail @mistake("{number} has to be under a heading.")
  }

  @current = @entries.size
  @add(Entry { kind, number, text, parent })
}

// 5.2.1 belongs to the heading 5.2, and has to be written within that section.
fn Parser.parent_of(self, number: Str) -> Size? {
  (section, some(_)) = number.cut_last('.') else return none
  if @positions.get(section) is some(parent)
      and @entries[parent].kind is :heading
      and @current is some(current)
      and "{@entries[current].number}.".starts_with("{section}.") {
    return parent
  }

  fail @mistake("{number} has to be under the heading {section}.")
}

fn Parser.add(edit self, take entry: Entry) {
  proved require is_fairly_worded(entry.kind, entry.text) and entry.exceptions.is_empty()
  proved require entry.is_informative()
    or (if entry.parent is some(parent) {
      parent < @entries.size and @entries[parent].kind is :heading
    })

  proved require entry.is_informative()
    or (could_be_number(entry.number) and not @positions.has(entry.number))

  if not entry.is_informative() { @positions[entry.number] = @entries.size }
  @entries.push(entry)
  @entry_lines.push(@line)
}

fn Parser.references_in(self, entry: Entry) -> List<Size> {
  claim if succeeds { refers_as_written(@entries, entry.text, result) }

  var targets = List<Size>()
  pieces = brackets.pieces(entry.text)
  for i, piece in pieces {
    invariant every done in pieces[..i] {
      (if done is :reference(number) {
        @positions.get(number) is some(target) and targets.has(target)
      }) and (if done is :reference(number) | :pointer(number) { could_be_number(number) })
    }

    match piece {
      :words(plain) => if plain.has('[') or plain.has(']') {
        fail @mistake("A square bracket has no partner.")
      }
      :pointer(number) => _ = @position_of(number)
      :reference(number) => {
        if entry.kind is :heading { fail @mistake("A heading can't make a reference.") }
        target = @position_of(number)
        if not targets.has(target) { targets.push(target) }
      }
    }
  }

  targets
}

fn Parser.position_of(self, number: Str) -> Size {
  @positions.get(number) else fail @mistake("There is no {number} to refer to.")
}

fn first_word(line: Str) -> (Str, Str) {
  (word, rest) = line.cut(' ')
  (word, (rest else "").trim())
}

fn split_trimmed(text: Str, separator: Str) -> List<Text> {
  text.split_text(separator).map(part => Text(part.trim()))
}

fn is_id(word: Str) -> Bool {
  not word.is_empty() and word.bytes.all(byte => byte is 'a'..='z' | '0'..='9' | '-')
}

// Each part of a number is some digits, or the one capital letter of an annex.
fn is_number(word: Str) -> Bool {
  claim if result { could_be_number(word) }

  word.split('.').all(
    part => part.bytes is ['A'..='Z']
      or (not part.is_empty() and part.bytes.all(byte => byte.is_digit()))
  )
}
