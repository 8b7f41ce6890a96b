import ../generated
import ./batch { Tally }
import ./product { Product }
import ./standard { Class }

fn offering(classes: [Text], features: [Text]) -> Preface {
  Preface {
    classes: classes.map(id => Class { id, label: id, description: "" }),
    features: features.map(id => Feature { id, label: id, group: "" }),
  }
}

fn numbered(classes: Size, features: Size) -> Preface {
  offering(List.filled_by(classes, i => "c{i}"), List.filled_by(features, i => "f{i}"))
}

fn unpacked(all: [Batch]) -> List<Product> {
  all.flat_map(batch => List.filled_by(batch.size, lane => batch.product(lane)))
}

test "fewer features come first, then an earlier class, and then earlier features" {
  products = unpacked(batches(offering(["y", "x"], ["d", "c", "b", "a"])))
  expect products[..18].map(it => it.class + it.features.join("")).join(" ")
    == "y x yd yc yb ya xd xc xb xa ydc ydb yda ycb yca yba xdc xdb"
}

test "each product comes once, in order, however the batches are cut" {
  preface = numbered(each(1, 3), each(0..11))
  expected = generated.products_of(preface)
  expect unpacked(batches(preface, max_size: each(1, 64, batch_size))) == expected
  expect size(preface) == some(Int(expected.size))
}

test "a million products are allowed, and no more" {
  expect size(numbered(15_625, 6)) == 1_000_000 and size(numbered(1, 19)) == 524_288
  expect size(numbered(15_626, 6)) is none and size(numbered(1, each(20, 63, 64, 70))) is none
}

test "with no class there are no products, whatever the features" {
  expect size(numbered(0, 70)) == 0 and batches(numbered(0, 70)).is_empty()
}

test "two texts share the amended one's order, with dropped features last" {
  shared =
    shared_by(offering(["x", "y", "z"], ["a", "b", "c"]), offering(["z", "w", "x"], ["d", "b"]))
  expect shared == offering(["z", "x"], ["d", "b", "a", "c"])
}

test "a tally counts through the batches, and keeps the first product" {
  var tally = Tally {}
  for batch in batches(offering(["x", "y"], ["a", "b", "c"])) {
    tally.add(batch, batch.having("b"))
  }

  expect tally == Tally { count: 8, simplest: Product { class: "x", features: ["b"] } }
}
