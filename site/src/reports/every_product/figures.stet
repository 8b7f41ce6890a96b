// What a draft and its amendment do to every product, in words. The screen and the report both show
// this, so they can't differ.
import fields
import unicode
import ../../draft/brackets
import ../../draft/parser
import ../../rules/batch { Tally }
import ../../rules/lineup
import ../../rules/product { Product }
import ../../rules/standard { Preface, Standard }
import ../listing { Verdict }
import ../reasons
import ./comparison { ClauseChange }
import ./loose_ends { DeadReference, WeakClause }

pub data Simplest { product: Product, name: Text }
pub data Fact { text: Text, simplest: Simplest? = none }

// A clause that has been reworded has its earlier words too.
pub data Item {
  number: Text,
  mark: Text? = none,
  earlier_words: Text? = none,
  words: Text,
  facts: List<Fact>,
}

pub data ClauseList { title: Text, items: List<Item>, if_empty: Text }

pub data ClassRow { id: Text, class: Text, gaining: Text, losing: Text }
pub ClassRow is fields.Fields

pub data Part {
  title: Text,
  lead: Text,
  remark: Text? = none,
  classes: List<ClassRow> = [],
  lists: List<ClauseList> = [],
}

pub data Figures { draft_name: Text, parts: List<Part> }

pub const explanation = "A product is one class with any set of features. The simplest has the fewest features, then the earliest class, then the earliest features."

const too_many = "There are too many products to go through: over a million."

// This runs as Wasm, which is ten times faster on sets of lanes but can't be passed a Standard.
export fn of_texts(original: Text, amendment: Text?) -> Figures {
  of(parser.parse(original), amendment.map(text => parser.parse(text))) catch _ {
    panic("the page only uses texts that it has read")
  }
}

fn of(original: Standard, amendment: Standard?) -> Figures {
  amended = amendment else return Figures {
    draft_name: original.preface.name(false),
    parts: [loose_ends_of(original, none)],
  }

  is_comparable = not lineup.shared_by(original.preface, amended.preface).classes.is_empty()
  Figures {
    draft_name: amended.preface.name(true),
    parts: [
      changes_between(original, amended),
      loose_ends_of(amended, if is_comparable { some(original) } else { none }),
    ],
  }
}

fn changes_between(original: Standard, amended: Standard) -> Part {
  (title, remark) = ("What the amendment changes", not_compared(original.preface, amended.preface))
  found = comparison.between(original, amended) else return Part { title, lead: too_many, remark }
  if found.classes.is_empty() {
    return Part { title, lead: "With no class in common, there's nothing to compare.", remark }
  }

  // Neither text need have all of a product's features, so they're named from both.
  names = lineup.shared_by(original.preface, amended.preface)
  Part {
    title,
    lead: "Verdicts change for {found.changed.with_commas()} of {in_words(found.products)}.",
    remark,
    classes: found.classes.map(it => ClassRow {
      id: it.class.id,
      class: it.class.label,
      gaining: it.gaining.with_commas(),
      losing: it.losing.with_commas(),
    }),
    lists: [
      ClauseList {
        title: "Changed clauses",
        items: found.clauses.map(change => changed_item(names, change)),
        if_empty: "No clause is reworded or changes its verdict.",
      },
    ],
  }
}

fn not_compared(original: Preface, amended: Preface) -> Text? {
  names = classes_only_in(amended, original).map(name => "{name} (added)")
    + classes_only_in(original, amended).map(name => "{name} (dropped)")
  if names.is_empty() { none } else { "Not compared: {names.join(", ")}." }
}

fn classes_only_in(one: Preface, other: Preface) -> List<Text> {
  one.classes.filter(class => other.classes.all(it => it.id != class.id)).map(it => it.label)
}

fn changed_item(names: Preface, change: ClauseChange) -> Item {
  words = change.after else change.before else panic("a clause is in one text or both")
  var item = Item { number: change.number, words: brackets.plain(words), facts: [] }
  if change.before is none { item.mark = "Added" }
  if change.after is none { item.mark = "Deleted" }
  if change.reworded is some(products) and change.before is some(earlier) {
    item.earlier_words = brackets.plain(earlier)
    item.facts.push(counted(names, "Reworded", products))

    // If only the brackets differ, they have to be seen.
    if unicode.words(brackets.plain(earlier)) == unicode.words(item.words) {
      (item.earlier_words, item.words) = (earlier, words)
    }
  }

  for shift in change.shifts {
    what = "{verdict_name(shift.from)} to {verdict_name(shift.to).lower_ascii()}"
    item.facts.push(counted(names, what, shift.products))
  }

  item
}

fn verdict_name(verdict: Verdict) -> Str {
  if verdict is :excluded { verdict.title } else { verdict.label }
}

fn loose_ends_of(standard: Standard, original: read Standard?) -> Part {
  title = "Loose ends"
  var found = loose_ends.find(standard) else return Part { title, lead: too_many }
  if original is some(earlier) and loose_ends.find(earlier) is some(known) { found.mark_new(known) }
  Part {
    title,
    lead: "These cover {in_words(found.products)}.",
    lists: [
      ClauseList {
        title: "Clauses that never have their full force",
        items: found.weak_clauses.map(weak_item),
        if_empty: "There are none. Each clause has its full force for some product.",
      },
      ClauseList {
        title: "References that lead nowhere",
        items: found.dead_references.map(reference => dead_item(standard.preface, reference)),
        if_empty: "There are none. Whenever a clause applies, its references bring in their targets.",
      },
    ],
  }
}

fn weak_item(clause: WeakClause) -> Item {
  text = match clause.firmest {
    some(force) => "At most a {force.name}."
    none => "Applies to nobody."
  }

  Item {
    number: clause.number,
    mark: mark_for(clause.is_new),
    words: brackets.plain(clause.words),
    facts: [Fact { text }],
  }
}

fn dead_item(names: Preface, reference: DeadReference) -> Item {
  what = "Its reference to {reference.target} leads nowhere"
  Item {
    number: reference.number,
    mark: mark_for(reference.is_new),
    words: brackets.plain(reference.words),
    facts: [counted(names, what, reference.products)],
  }
}

fn mark_for(is_new: Bool) -> Text? {
  if is_new { "New" } else { none }
}

fn counted(names: Preface, what: Str, products: Tally) -> Fact {
  Fact {
    text: "{what}, for {in_words(products.count)}.",
    simplest: products.simplest.map(product => Simplest {
      product,
      name: reasons.describe(names, product),
    }),
  }
}

fn in_words(products: Int) -> Text { products.with_noun("product", "products") }
