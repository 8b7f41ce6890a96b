// What an amendment changes, over every product that it can be compared for.
import bitset { BitSet }
import unicode
import ../../rules/batch { Batch, Tally }
import ../../rules/lineup
import ../../rules/standard { Class, Standard }
import ../../rules/sweep { Sweep }
import ../listing { Verdict }

// The products for which a clause goes from one verdict to another.
pub data Shift { from: Verdict, to: Verdict, products: Tally = Tally {} }

pub data ClauseChange {
  number: Text,
  before: Text?,  // Its words in each text that has it.
  after: Text?,
  reworded: Tally? = none,  // If those differ, the products to which it applies in either text.
  shifts: List<Shift> = [],
}

// How many of a class's products gain an obligation, and how many lose one.
pub data ClassChange { class: Class, gaining: Int = 0, losing: Int = 0 }

pub data Comparison {
  products: Int,
  changed: Int = 0,  // How many have any verdict changed.
  classes: List<ClassChange> = [],
  clauses: List<ClauseChange> = [],
}

// It gives none if there are too many products.
pub fn between(original: Standard, amended: Standard) -> Comparison? {
  shared = lineup.shared_by(original.preface, amended.preface)
  var found = Comparison { products: try lineup.size(shared) }
  var classes = Map.of(shared.classes, class => (class.id, ClassChange { class }))
  pairs = pair_clauses(original, amended)
  var clauses = pairs.map(pair => untallied(original, amended, pair))
  for batch in lineup.batches(shared) {
    (before, after) = (Sweep(original, batch), Sweep(amended, batch))
    var changed = BitSet(), gaining = BitSet(), losing = BitSet()
    for i, pair in pairs {
      (was, now) = (by_verdict(before, batch, pair.before), by_verdict(after, batch, pair.after))
      if edit clauses[i].reworded is some(tally) {
        var applying = batch.all()
        applying.remove_all(shifting(was, now, :excluded, :excluded))
        tally.add(batch, applying)
      }

      for edit shift in clauses[i].shifts {
        lanes = shifting(was, now, shift.from, shift.to)
        shift.products.add(batch, lanes)
        changed.add_all(lanes)
        if shift.to is :obligation { gaining.add_all(lanes) }
        if shift.from is :obligation { losing.add_all(lanes) }
      }
    }

    found.changed += changed.count()
    classes[batch.class].gaining += gaining.count()
    classes[batch.class].losing += losing.count()
  }

  for edit clause in clauses { clause.shifts.retain(shift => shift.products.count > 0) }
  found.clauses = clauses.filter(it => it.reworded is not none or not it.shifts.is_empty())
  found.classes = classes.values()
  found
}

// Where a clause is in each text that has it.
data Pair { number: Text, before: Size?, after: Size? }

// They're in the amended text's order, and then come those that it has deleted.
fn pair_clauses(original: Standard, amended: Standard) -> List<Pair> {
  (before, after) = (clauses_by_number(original), clauses_by_number(amended))
  numbers = after.keys() + before.keys().filter(number => not after.has(number))
  numbers.map(number => Pair { number, before: before.get(number), after: after.get(number) })
}

fn clauses_by_number(standard: Standard) -> Map<Text, Size> {
  Map.of(standard.clauses(), at => (standard.entries[at].number, at))
}

// A clause with every shift that it could make, and no product counted yet.
fn untallied(original: Standard, amended: Standard, pair: Pair) -> ClauseChange {
  var change = ClauseChange {
    number: pair.number,
    before: pair.before.map(at => original.entries[at].text),
    after: pair.after.map(at => amended.entries[at].text),
  }

  if change.before is some(was) and change.after is some(now) {
    if unicode.words(was) != unicode.words(now) { change.reworded = Tally {} }
  }

  for from in Verdict.all {
    for to in Verdict.all {
      if to != from { change.shifts.push(Shift { from, to }) }
    }
  }

  change
}

// The lanes that have each verdict on a clause. One that the text lacks is left out for them all.
fn by_verdict(swept: Sweep, batch: Batch, clause: Size?) -> List<BitSet> {
  Verdict.all.map(verdict => match clause {
    some(at) => swept.listing(at, verdict.force)
    none => if verdict is :excluded { batch.all() } else { BitSet() }
  })
}

fn shifting(was: [BitSet], now: [BitSet], from: Verdict, to: Verdict) -> BitSet {
  var lanes = copy was[Int(from)]
  lanes.retain_all(now[Int(to)])
  lanes
}
