import ../../draft/parser
import ../../generated
import ../../rules/product { Product }
import ../../rules/standard { Preface }
import ../../samples { edited, lamp, relays, relays_source, small_source }
import ../one_product_comparison

// One product's shortlist, as the page shows it once the features that the text lacks are unticked.
fn shortlist_of(standard: Standard, product: Product) -> Map<Text, Verdict> {
  features = standard.preface.features.map(it => it.id).filter(id => product.features.has(id))
  one_product_comparison.outcome(standard, Product { class: product.class, features })
}

fn words_of(standard: Standard, number: Str) -> Text? {
  (try standard.entries.first_where(it => it.is_clause() and it.number == number)).text
}

fn tally_of(products: [Product]) -> Tally {
  Tally { count: products.size, simplest: products.first() }
}

data Visit { product: Product, was: Map<Text, Verdict>, now: Map<Text, Verdict> }

fn has_other_obligation(these: Map<Text, Verdict>, those: Map<Text, Verdict>) -> Bool {
  these.any((number, verdict) => verdict is :obligation and those.get(number) != verdict)
}

// A slow model, which chooses each product in turn and reads its two shortlists.
pub fn model(original: Standard, amended: Standard) -> Comparison {
  var offer = Preface { features: amended.preface.features }
  for class in amended.preface.classes {
    if original.preface.classes.map(it => it.id).has(class.id) { offer.classes.push(class) }
  }

  for feature in original.preface.features {
    if not offer.features.map(it => it.id).has(feature.id) { offer.features.push(feature) }
  }

  visits = generated.products_of(offer).map(product => Visit {
    product,
    was: shortlist_of(original, product),
    now: shortlist_of(amended, product),
  })

  var expected = Comparison { products: visits.size, changed: visits.count(it => it.was != it.now) }
  for class in offer.classes {
    own = visits.filter(it => it.product.class == class.id)
    expected.classes.push(ClassChange {
      class,
      gaining: own.count(it => has_other_obligation(it.now, it.was)),
      losing: own.count(it => has_other_obligation(it.was, it.now)),
    })
  }

  clauses = (amended.entries + original.entries).filter(it => it.is_clause())
  for number in Set.of(clauses.map(it => it.number)) {
    var change = ClauseChange {
      number,
      before: words_of(original, number),
      after: words_of(amended, number),
    }

    if change.before is some(was) and change.after is some(now) and was != now {
      applying = visits.filter(it => it.was.has(number) or it.now.has(number))
      change.reworded = tally_of(applying.map(it => it.product))
    }

    for from in Verdict.all {
      for to in Verdict.all {
        hit = visits.filter(
          it => (it.was.get(number) else Verdict.excluded) == from
            and (it.now.get(number) else Verdict.excluded) == to
        )
        if from != to and not hit.is_empty() {
          change.shifts.push(Shift { from, to, products: tally_of(hit.map(it => it.product)) })
        }
      }
    }

    if change.reworded is not none or not change.shifts.is_empty() { expected.clauses.push(change) }
  }

  expected
}

test "any amendment changes what the two texts' shortlists show" (seed: u32, edits: u32) {
  (original, amended) = (generated.draft(seed), generated.amendment(seed, edits))
  expect between(original, amended) == model(original, amended)
  expect between(amended, original) == model(amended, original)
}

fn compared(original: Standard, amended: Standard) -> Comparison {
  between(original, amended) else panic("there are few products")
}

test "a product can both gain and lose an obligation, and is changed once" {
  found = compared(relays(), parser.parse(edited(relays_source, "1.1 It", "1.2 It")))
  expect found.changed == 8 and found.classes.map(it => (it.gaining, it.losing)) == [(4, 4), (4, 4)]
  expect found.clauses.map(it => it.number) == ["1.2", "1.1"]
}

fn is_reworded(words: Str) -> Bool {
  original = parser.parse(small_source("It shall draw 0.5 W, as in [A.1]."))
  compared(original, parser.parse(small_source(words))).clauses.any(it => it.reworded is not none)
}

test "spaces of any kind and number aren't a rewording, but joined words and lost brackets are" {
  expect not is_reworded(
    "It shall draw 0.5{each("  ", "\t", "\u{a0}", " \u{2009}")}W, as in [A.1]."
  )
  expect is_reworded("It shall draw 0.5W, as in [A.1].")
  expect is_reworded("It shall draw 0.5 W, as in A.1.")
}

test "a clause that applies to nobody is listed if it's reworded, but not if it's added or deleted" {
  source = small_source("It shall glow.")
  (short, long) = (parser.parse(source), parser.parse("{source}\nA.2 It shall float."))
  expect compared(short, long).clauses.is_empty() and compared(long, short).clauses.is_empty()
  found = compared(short, parser.parse(source.replace("a drop", "a fall")))
  expect found.changed == 0 and found.clauses.map(it => it.reworded) == [some(Tally {})]
}

test "a clause whose number is now a heading's has been deleted" {
  source = small_source("It shall glow.")
  found = compared(parser.parse(source), parser.parse(source.replace("1.1 It shall", "# 1.1 A")))
  shift = Shift { from: :obligation, to: :excluded, products: Tally { count: 1, simplest: lamp() } }
  expect found.clauses
    == [ClauseChange { number: "1.1", before: "It shall glow.", after: none, shifts: [shift] }]
}
