// Works out what applies to a whole batch of products at once. It finds where their chains lead,
// and not the chains themselves.
import bitset { BitSet }
import ./batch { Batch }
import ./standard { Entry, Force, Standard }

// Each list has a set of lanes for each entry.
pub type Sweep {
  standard: read Standard,
  batch: Batch,
  unfit: List<BitSet>,          // The product doesn't meet the entry's own conditions.
  excepted: List<BitSet>,       // It meets an exception on the entry, or over it.
  reached: List<List<BitSet>>,  // For each force, it has a chain of that force to the entry.
}

// The draft ignores any feature that it lacks.
pub fn Sweep.new(standard: Standard, products: Batch) -> Sweep {
  batch = products.limited_to(standard.preface)
  unfit = standard.entries.map(entry => unfit_for(entry, batch))
  excepted = excepted_lanes(standard, batch)
  reached = Force.all.map(force => reach(standard, batch, unfit, excepted, force))
  Sweep { standard, batch, unfit, excepted, reached }
}

// The products whose shortlists have a clause with just this force, or for none, leave it out.
pub fn Sweep.listing(self, at: Size, force: Force?) -> BitSet {
  require at < @standard.entries.size and @standard.entries[at].is_clause()

  match force {
    some(:obligation) => @reaching(at, :obligation)
    some(:recommendation) => without(@reaching(at, :recommendation), @reaching(at, :obligation))
    some(:permission) => without(@reaching(at, :permission), @reaching(at, :recommendation))
    none => without(@batch.all(), @reaching(at, :permission))
  }
}

// The products to which a clause applies, but which an exception keeps from its target, or the
// target's own condition does if that's a clause.
pub fn Sweep.stopped(self, from: Size, target: Size) -> BitSet {
  require from < @standard.entries.size and @standard.entries[from].is_clause()
  require target < @standard.entries.size

  var lanes = copy @excepted[target]
  if @standard.entries[target].is_clause() { lanes.add_all(@unfit[target]) }
  lanes.retain_all(@reaching(from, :permission))
  lanes
}

fn Sweep.reaching(self, at: Size, force: Force) -> read BitSet { @reached[Int(force)][at] }

fn without(take lanes: BitSet, others: BitSet) -> BitSet {
  lanes.remove_all(others)
  lanes
}

fn unfit_for(entry: Entry, batch: Batch) -> BitSet {
  var unfit = BitSet()
  for ids in entry.conditions {
    var having_none = batch.all()
    for id in ids { having_none.remove_all(batch.having(id)) }
    unfit.add_all(having_none)
  }

  unfit
}

fn let_off_by(entry: Entry, batch: Batch) -> BitSet {
  var let_off = BitSet()
  for ids in entry.exceptions {
    var having_all = batch.all()
    for id in ids { having_all.retain_all(batch.having(id)) }
    let_off.add_all(having_all)
  }

  let_off
}

fn excepted_lanes(standard: Standard, batch: Batch) -> List<BitSet> {
  var excepted = List<BitSet>()
  for entry in standard.entries {
    var lanes = let_off_by(entry, batch)
    if entry.parent is some(parent) { lanes.add_all(excepted[parent]) }
    excepted.push(lanes)
  }

  excepted
}

// Spreads products from the top sections along the links, until no entry gains any.
fn reach(
  standard: Standard,
  batch: Batch,
  unfit: [BitSet],
  excepted: [BitSet],
  force: Force,
) -> List<BitSet> {
  entries = standard.entries
  var reached = List.filled(entries.size, BitSet()), grown = Set<Size>()
  for at, entry in entries {
    if entry.parent is none and not entry.is_by_reference and passes_on(entry, force) {
      reached[at] = without(without(batch.all(), unfit[at]), excepted[at])
      grown.add(at)
    }
  }

  while not grown.is_empty() {
    for from in replace(edit grown, Set()) {
      for to in standard.links[from] {
        if not passes_on(entries[to], force) { continue }
        var arriving = without(reached[from], excepted[to])
        is_passed = entries[to].kind is :heading and entries[from].references.has(to)
        if not is_passed { arriving.remove_all(unfit[to]) }
        if not reached[to].has_all(arriving) {
          reached[to].add_all(arriving)
          grown.add(to)
        }
      }
    }
  }

  reached
}

fn passes_on(entry: Entry, force: Force) -> Bool {
  match entry.kind {
    :heading => true
    :clause(own) => own.rank >= force.rank
    :note | :example => false
  }
}
