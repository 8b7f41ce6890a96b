// Every product that a preface offers, which is each class with each set of features.
import bitset { BitSet }
import ./batch { Batch }
import ./standard { Feature, Preface }

const max_products = 1_000_000

// A set of this many lanes takes a kilobyte, and a batch needs a few for each entry of a draft.
pub const batch_size = 8192

// The classes that both texts have, and the features that either has.
pub fn shared_by(original: Preface, amended: Preface) -> Preface {
  dropped = original.features.filter(it => amended.features.all(kept => kept.id != it.id))
  Preface {
    classes: amended.classes.filter(it => original.classes.any(other => other.id == it.id)),
    features: amended.features + dropped,
  }
}

// How many products there are, or none if that's too many.
pub fn size(preface: Preface) -> Int? {
  spec total = preface.classes.size * Int(2).power(preface.features.size)
  claim if result is some(count) {
    count == total and count <= 1_000_000
  } else {
    total > 1_000_000
  }

  var count: Int = preface.classes.size
  for done in 0..preface.features.size {
    invariant count == preface.classes.size * Int(2).power(done)

    if count > max_products { return none }
    count *= 2
  }

  if count > max_products { none } else { count }
}

// Each product is in one lane of one batch. They come from the simplest on: by their number of
// features, then by class, and then by their earliest features.
pub fn batches(preface: Preface, max_size: Size = batch_size) -> List<Batch> {
  require size(preface) is not none and max_size > 0

  if preface.classes.is_empty() { return [] }

  // A set of features is a number whose top bit is the first feature, so a higher one is earlier.
  features = preface.features
  var sets_by_size = List.filled(features.size + 1, List<Int>())
  for set in reverse 0..(1 << features.size) { sets_by_size[set.count_ones()].push(set) }

  var found = List<Batch>()
  for sets in sets_by_size {
    var parts = List<(Size, Map<Text, BitSet>)>()
    for part in sets.chunks(max_size) { parts.push((part.size, ticks_of(features, part))) }
    for class in preface.classes {
      for (lanes, ticks) in parts { found.push(Batch { class: class.id, size: lanes, ticks }) }
    }
  }

  found
}

fn ticks_of(features: [Feature], sets: [Int]) -> Map<Text, BitSet> {
  var ticks = Map<Text, BitSet>()
  for i, feature in features {
    bit = 1 << (features.size - 1 - i)
    var lanes = BitSet()
    for lane, set in sets {
      if set & bit != 0 { lanes.add(lane) }
    }

    ticks[feature.id] = lanes
  }

  ticks
}
