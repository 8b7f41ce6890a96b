// Why spreading finds just the lanes that have a chain, and why it ends.
part of sweep

// Every lane in these sets has a chain to its entry.
spec fn are_justified(standard: Standard, batch: Batch, force: Force, sets: [BitSet]) -> Bool {
  sets.size == standard.entries.size and every at in 0..sets.size {
    every lane: Size {
      if sets[at].has(lane) {
        lane < batch.size and has_chain(standard, batch.product(lane), force, at)
      }
    }
  }
}

spec fn is_open(standard: Standard, product: Product, force: Force, at: Size) -> Bool {
  at < standard.entries.size
    and carries(standard.entries[at], force)
    and not is_excepted(standard, product, at)
}

spec fn is_start(standard: Standard, product: Product, force: Force, at: Size) -> Bool {
  is_open(standard, product, force, at)
    and standard.entries[at].parent is none
    and not standard.entries[at].is_by_reference
    and meets_conditions(product, standard.entries[at])
}

spec fn may_go(standard: Standard, product: Product, force: Force, from: Size, to: Size) -> Bool {
  is_open_link(standard, product, from, to) and is_open(standard, product, force, to)
}

// Each lane that has reached this entry has gone on to wherever it may.
spec fn is_spread(
  standard: Standard,
  batch: Batch,
  force: Force,
  sets: [BitSet],
  from: Size,
) -> Bool {
  require from < sets.size and sets.size == standard.entries.size

  every to in 0..sets.size {
    every lane in 0..batch.size {
      if sets[from].has(lane) and may_go(standard, batch.product(lane), force, from, to) {
        sets[to].has(lane)
      }
    }
  }
}

spec fn has_starts(standard: Standard, batch: Batch, force: Force, sets: [BitSet]) -> Bool {
  every at in 0..sets.size {
    every lane in 0..batch.size {
      if is_start(standard, batch.product(lane), force, at) { sets[at].has(lane) }
    }
  }
}

spec fn room_in(lanes: BitSet, size: Int) -> Int {
  decreases size
  claim result >= 0

  if size <= 0 { 0 } else { room_in(lanes, size - 1) + Int(not lanes.has(size - 1)) }
}

spec fn room(sets: [BitSet], size: Int) -> Int { sets.sum(lanes => room_in(lanes, size)) }

proof fn room_shrinks(before: BitSet, after: BitSet, size: Int) {
  require every lane: Size {
    if before.has(lane) { after.has(lane) }
  }

  decreases size
  claim room_in(after, size) <= room_in(before, size)
  claim if (any lane in 0..size { after.has(lane) and not before.has(lane) }) {
    room_in(after, size) < room_in(before, size)
  }

  if size > 0 { room_shrinks(before, after, size - 1) }
}

proof fn chain_starts(standard: Standard, product: Product, force: Force, at: Size) {
  require is_start(standard, product, force, at)

  about is_start(standard, product, force, at)
  claim has_chain(standard, product, force, at)

  prove is_chain(standard, product, force, [at])
}

proof fn chain_goes_on(standard: Standard, product: Product, force: Force, from: Size, to: Size) {
  require has_chain(standard, product, force, from) and may_go(standard, product, force, from, to)

  about may_go(standard, product, force, from, to)
  claim has_chain(standard, product, force, to)

  prove every chain: List<Size> {
    if is_chain(standard, product, force, chain) and chain.last() == some(from) {
      has_chain(standard, product, force, to)
    }
  } by {
    chain_fits(standard, product, force, chain + [to])
  }
}

// One link more could make a chain too long for a list, but then it has a circle to cut out.
proof fn chain_fits(standard: Standard, product: Product, force: Force, chain: [Size]) {
  require is_chain(standard, product, force, chain)
  decreases chain.size
  claim has_chain(standard, product, force, chain[chain.size - 1])

  if chain.all_distinct(at => Int(at)) {
    pigeonhole_in_range(chain, at => Int(at), 0, standard.entries.size)
  } else {
    prove every later in 0..chain.size {
      every earlier in 0..later {
        if chain[earlier] == chain[later] {
          has_chain(standard, product, force, chain[chain.size - 1])
        }
      }
    } by {
      chain_fits(standard, product, force, chain[..earlier] + chain[later..])
    }
  }
}

proof fn chain_is_followed(
  standard: Standard,
  batch: Batch,
  force: Force,
  sets: [BitSet],
  lane: Size,
  chain: [Size],
) {
  require sets.size == standard.entries.size and has_starts(standard, batch, force, sets)
  require every from in 0..sets.size { is_spread(standard, batch, force, sets, from) }
  require lane < batch.size and is_chain(standard, batch.product(lane), force, chain)
  claim sets[chain[chain.size - 1]].has(lane)

  prove every i in 0..chain.size { sets[chain[i]].has(lane) }
}

// No set has lost a lane, each that has gained one is marked, and each new mark has used up room.
spec fn is_growth(
  before: [BitSet],
  after: [BitSet],
  marked: Set<Size>,
  grown: Set<Size>,
  size: Int,
) -> Bool {
  after.size == before.size
    and (every at in 0..after.size {
      every lane: Size {
        if before[at].has(lane) {
          after[at].has(lane)
        } else {
          grown.has(at) or not after[at].has(lane)
        }
      }
    })
    and (every at in marked { grown.has(at) })
    and (every at in grown { marked.has(at) or at < after.size })
    and room(after, size) + grown.size <= room(before, size) + marked.size
}

proof fn is_complete(standard: Standard, batch: Batch, force: Force, sets: [BitSet]) {
  require are_justified(standard, batch, force, sets) and has_starts(standard, batch, force, sets)
  require every from in 0..sets.size { is_spread(standard, batch, force, sets, from) }
  claim are_reached(standard, batch, force, sets)

  prove every lane in 0..batch.size {
    every chain: List<Size> {
      if is_chain(standard, batch.product(lane), force, chain) {
        sets[chain[chain.size - 1]].has(lane)
      }
    }
  } by {
    chain_is_followed(standard, batch, force, sets, lane, chain)
  }
}
