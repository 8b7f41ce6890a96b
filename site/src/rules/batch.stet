// Products of one class that are judged together. Each has a lane, which is its position in the
// batch, so any set of them is a set of lanes.
import bitset { BitSet }
import ./meaning { is_chosen }
import ./product { Product }
import ./standard { Preface }

pub data Batch {
  class: Text,
  size: Size,
  ticks: Map<Text, BitSet>,  // For each feature, the lanes whose products have it.
}

pub fn Batch.product(self, lane: Size) -> Product {
  claim result.class == @class
  claim every id: Text {
    result.features.has(id) == (@ticks.get(id) is some(lanes) and lanes.has(lane))
  }

  var features = List<Text>()
  for id, lanes in @ticks {
    if lanes.has(lane) { features.push(id) }
  }

  Product { class: @class, features }
}

pub fn Batch.all(self) -> BitSet {
  claim every lane: Size { result.has(lane) == (lane < @size) }

  BitSet().complement(@size)
}

// The lanes whose products have this class or feature.
pub fn Batch.having(self, id: Text) -> BitSet {
  claim every lane in 0..@size { result.has(lane) == is_chosen(@product(lane), id) }

  if id == @class { @all() } else { @ticks.get(id) else BitSet() }
}

// The same products, less the features that a draft lacks. It may have a class with such an id.
pub fn Batch.limited_to(self, preface: Preface) -> Batch {
  claim result.class == @class and result.size == @size
  claim every lane in 0..@size {
    every id: Text {
      result.product(lane).features.has(id)
        == (@product(lane).features.has(id)
          and any feature in preface.features { feature.id == id })
    }
  }

  var ticks = copy @ticks
  ticks.retain((id, _) => preface.features.any(feature => feature.id == id))
  Batch { class: @class, size: @size, ticks }
}

// How many products something is true of, and the first of them.
pub data Tally { count: Int = 0, simplest: Product? = none }

// The batches have to come from the simplest on.
pub fn Tally.add(edit self, batch: Batch, lanes: BitSet) {
  first = lanes.first_from(0) else return
  @count += lanes.count()
  if @simplest is none { @simplest = batch.product(first) }
}
