// Works out what applies to a whole batch of products at once. It finds where their chains lead,
// and not the chains themselves.
import bitset { BitSet }
import ./batch { Batch }
import ./meaning {
  carries, is_chain, is_chosen, is_excepted, is_open_link, meets_conditions, meets_exception,
}
import ./product { Product }
import ./shortlist { files_as }
import ./standard { Entry, Force, Standard }

part proofs/sweep

spec fn has_chain(standard: Standard, product: Product, force: Force, at: Size) -> Bool {
  any chain: List<Size> {
    is_chain(standard, product, force, chain) and chain.last() == some(at)
  }
}

// Each of these three says what's in a list that has a set of lanes for each entry.
spec fn are_unfit(standard: Standard, batch: Batch, sets: [BitSet]) -> Bool {
  sets.size == standard.entries.size and every at in 0..sets.size {
    every lane in 0..batch.size {
      sets[at].has(lane) == not meets_conditions(batch.product(lane), standard.entries[at])
    }
  }
}

spec fn are_excepted(standard: Standard, batch: Batch, sets: [BitSet]) -> Bool {
  sets.size == standard.entries.size and every at in 0..sets.size {
    every lane in 0..batch.size {
      sets[at].has(lane) == is_excepted(standard, batch.product(lane), at)
    }
  }
}

spec fn are_reached(standard: Standard, batch: Batch, force: Force, sets: [BitSet]) -> Bool {
  sets.size == standard.entries.size and every at in 0..sets.size {
    every lane: Size {
      sets[at].has(lane)
        == (lane < batch.size and has_chain(standard, batch.product(lane), force, at))
    }
  }
}

pub type Sweep {
  standard: read Standard,
  batch: Batch,
  unfit: List<BitSet>,
  excepted: List<BitSet>,
  obliged: List<BitSet>,
  recommended: List<BitSet>,
  permitted: List<BitSet>,
}
  claim are_unfit(@standard, @batch, @unfit) and are_excepted(@standard, @batch, @excepted)
  claim are_reached(@standard, @batch, :obligation, @obliged)
  claim are_reached(@standard, @batch, :recommendation, @recommended)
  claim are_reached(@standard, @batch, :permission, @permitted)

// The draft ignores any feature that it lacks.
pub fn Sweep.new(standard: Standard, products: Batch) -> Sweep {
  // Circular references never hang it.
  claim terminates
  claim identical(result.standard, standard)
  claim identical(result.batch, products.limited_to(standard.preface))

  batch = products.limited_to(standard.preface)
  (unfit, excepted) = (unfit_lanes(standard, batch), excepted_lanes(standard, batch))
  obliged = reach(standard, batch, unfit, excepted, :obligation)
  recommended = reach(standard, batch, unfit, excepted, :recommendation)
  permitted = reach(standard, batch, unfit, excepted, :permission)
  Sweep { standard, batch, unfit, excepted, obliged, recommended, permitted }
}

// The products that have a clause with just this force, or for none, don't have it.
pub fn Sweep.listing(self, at: Size, force: Force?) -> BitSet {
  require at < @standard.entries.size and @standard.entries[at].is_clause()

  // They're exactly the ones whose own shortlists say so.
  claim every lane: Size {
    result.has(lane)
      == (lane < @batch.size
        and files_as(shortlist.find(@standard, @batch.product(lane)), at, force))
  }

  match force {
    some(:obligation) => @obliged[at]
    some(:recommendation) => without(@recommended[at], @obliged[at])
    some(:permission) => without(@permitted[at], @recommended[at])
    none => without(@batch.all(), @permitted[at])
  }
}

// The products for which a reference leads nowhere.
pub fn Sweep.stopped(self, from: Size, target: Size) -> BitSet {
  require from < @standard.entries.size and @standard.entries[from].is_clause()
  require target < @standard.entries.size

  // The clause applies, but an exception keeps its target out, or a clause's own condition does.
  claim every lane: Size {
    product = @batch.product(lane)
    entry = @standard.entries[target]
    result.has(lane)
      == (lane < @batch.size
        and not files_as(shortlist.find(@standard, product), from, none)
        and (is_excepted(@standard, product, target)
          or (entry.kind is :clause(_) and not meets_conditions(product, entry))))
  }

  // Nobody is told that a reference leads nowhere, and then finds its target on the shortlist.
  claim every lane: Size {
    if result.has(lane) {
      files_as(shortlist.find(@standard, @batch.product(lane)), target, none)
    }
  }

  var lanes = copy @excepted[target]
  if @standard.entries[target].is_clause() { lanes.add_all(@unfit[target]) }
  lanes.retain_all(@permitted[from])
  lanes
}

fn without(take lanes: BitSet, others: BitSet) -> BitSet {
  lanes.remove_all(others)
  lanes
}

fn unfit_for(entry: Entry, batch: Batch) -> BitSet {
  claim every lane in 0..batch.size {
    result.has(lane) == not meets_conditions(batch.product(lane), entry)
  }

  var unfit = BitSet()
  for ids in entry.conditions {
    var having_none = batch.all()
    for j, id in ids {
      invariant every lane in 0..batch.size {
        having_none.has(lane) == every done in ids[..j] { not is_chosen(batch.product(lane), done) }
      }

      having_none.remove_all(batch.having(id))
    }

    unfit.add_all(having_none)
  }

  unfit
}

fn let_off_by(entry: Entry, batch: Batch) -> BitSet {
  claim every lane in 0..batch.size {
    result.has(lane) == meets_exception(batch.product(lane), entry)
  }

  var let_off = BitSet()
  for ids in entry.exceptions {
    var having_all = batch.all()
    for j, id in ids {
      invariant every lane in 0..batch.size {
        having_all.has(lane) == every done in ids[..j] { is_chosen(batch.product(lane), done) }
      }

      having_all.retain_all(batch.having(id))
    }

    let_off.add_all(having_all)
  }

  let_off
}

fn unfit_lanes(standard: Standard, batch: Batch) -> List<BitSet> {
  claim are_unfit(standard, batch, result)

  standard.entries.map(entry => unfit_for(entry, batch))
}

fn excepted_lanes(standard: Standard, batch: Batch) -> List<BitSet> {
  claim are_excepted(standard, batch, result)

  var excepted = List<BitSet>()
  for entry in standard.entries {
    var lanes = let_off_by(entry, batch)
    if entry.parent is some(parent) { lanes.add_all(excepted[parent]) }
    excepted.push(lanes)
  }

  excepted
}

// Spreads products from the top sections along the links, until no entry gains any.
fn reach(
  standard: Standard,
  batch: Batch,
  unfit: [BitSet],
  excepted: [BitSet],
  force: Force,
) -> List<BitSet> {
  proved require are_unfit(standard, batch, unfit) and are_excepted(standard, batch, excepted)
  claim terminates
  claim are_reached(standard, batch, force, result)

  var reached = starts(standard, batch, unfit, excepted, force), grown = Set<Size>()
  for at, entry in standard.entries {
    invariant every done: Size {
      grown.has(done) == (done < at and standard.entries[done].parent is none)
    }

    if entry.parent is none { grown.add(at) }
  }

  while not grown.is_empty() {
    invariant are_justified(standard, batch, force, reached)
      and has_starts(standard, batch, force, reached)
    invariant every at in grown { at < reached.size }
    invariant every at in 0..reached.size {
      grown.has(at) or is_spread(standard, batch, force, reached, at)
    }

    // An entry comes round again only if it has gained a lane, so no circle can keep this going.
    decreases room(reached, batch.size) + grown.size

    spec room_before = room(reached, batch.size)
    round = replace(edit grown, Set()).keys()
    for i, from in round {
      invariant every at in grown { at < reached.size }
      invariant every at in 0..reached.size {
        grown.has(at) or round[i..].has(at) or is_spread(standard, batch, force, reached, at)
      }

      invariant room(reached, batch.size) + grown.size <= room_before

      spread(standard, batch, unfit, excepted, force, from, edit reached, edit grown)
    }
  }

  proof is_complete(standard, batch, force, reached)
  reached
}

fn starts(
  standard: Standard,
  batch: Batch,
  unfit: [BitSet],
  excepted: [BitSet],
  force: Force,
) -> List<BitSet> {
  proved require are_unfit(standard, batch, unfit) and are_excepted(standard, batch, excepted)
  claim result.size == standard.entries.size
  claim every at in 0..result.size {
    every lane: Size {
      result[at].has(lane)
        == (lane < batch.size and is_start(standard, batch.product(lane), force, at))
    }
  }

  List.filled_by(standard.entries.size, at => {
    entry = standard.entries[at]
    if entry.parent is none and not entry.is_by_reference and passes_on(entry, force) {
      without(without(batch.all(), unfit[at]), excepted[at])
    } else {
      BitSet()
    }
  })
}

// Takes an entry's lanes along each of its links.
fn spread(
  standard: Standard,
  batch: Batch,
  unfit: [BitSet],
  excepted: [BitSet],
  force: Force,
  from: Size,
  edit reached: List<BitSet>,
  edit grown: Set<Size>,
) {
  proved require are_unfit(standard, batch, unfit) and are_excepted(standard, batch, excepted)
  proved require are_justified(standard, batch, force, reached) and from < reached.size
  claim are_justified(standard, batch, force, reached)
  claim is_growth(old reached, reached, old grown, grown, batch.size)
  claim grown.has(from) or is_spread(standard, batch, force, reached, from)

  for i, to in standard.links[from] {
    invariant are_justified(standard, batch, force, reached)
    invariant is_growth(old reached, reached, old grown, grown, batch.size)
    invariant every done in standard.links[from][..i] {
      every lane in 0..batch.size {
        if (old reached)[from].has(lane)
            and may_go(standard, batch.product(lane), force, from, done) {
          reached[done].has(lane)
        }
      }
    }

    if not passes_on(standard.entries[to], force) { continue }
    var arriving = without(reached[from], excepted[to])
    is_passed = standard.entries[to].kind is :heading and standard.entries[from].references.has(to)
    if not is_passed { arriving.remove_all(unfit[to]) }
    prove every lane: Size {
      arriving.has(lane)
        == (reached[from].has(lane) and may_go(standard, batch.product(lane), force, from, to))
    }

    if not reached[to].has_all(arriving) {
      spec before = reached[to]
      reached[to].add_all(arriving)
      grown.add(to)
      proof room_shrinks(before, reached[to], batch.size)
    }
  }
}

fn passes_on(entry: Entry, force: Force) -> Bool {
  match entry.kind {
    :heading => true
    :clause(own) => own.rank >= force.rank
    :note | :example => false
  }
}
