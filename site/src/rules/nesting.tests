// Each item is a group by itself here, so a list of targets is just what its item calls for.
fn nested(targets: [List<Size>]) -> List<Line> {
  members: List<List<Size>> = List.filled_by(targets.size, item => [Size(item)])
  Calls { targets, members }.nest()
}

// Each dot is one level down.
fn outline(targets: [List<Size>]) -> Text {
  nested(targets).map(line => "{".".repeat(line.depth)}{line.item}").join(" ")
}

test "what's called for leaves its place, and follows its caller in the list's order" {
  expect outline([]) == ""
  expect outline([[], [4, 0], [], [], [2]]) == "1 .0 .4 ..2 3"
  expect nested([[], [4, 0], [], [], [2]]).map(line => line.caller) == [none, 0, 0, 2, none]
}

test "an item with several callers goes under the one that's listed first" {
  expect outline([[2], [2], []]) == "0 .2 1"
  expect outline([[3], [2], [], [2]]) == "0 .3 ..2 1"
  expect outline([[1, 2, 3], [3], [], []]) == "0 .1 .2 .3"
}

test "a circle goes under a caller from outside, or else under its own first item" {
  expect outline([[1], [0], [1]]) == "2 .1 ..0"
  expect outline([[], [3], [], [1]]) == "0 1 .3 2"
  expect outline([[0], []]) == "0 1"
}

test "what a circle calls for goes under it, even from earlier in the list" {
  expect outline([[], [2], [0, 1]]) == "1 .2 ..0"
  expect outline([[1], [0], [3], [1, 2]]) == "2 .3 ..1 ...0"
}

test "a very long run of calls is followed to its end" {
  lines = nested(List.filled_by(50_000, item => [Size((item + 1) % 50_000)]))
  expect lines.size == 50_000
  expect lines.last() == Line { item: 49_999, depth: 49_999, caller: 49_998 }
}

test "a large group that every item calls for is gone through once" {
  members: List<List<Size>> = [List.filled_by(50_000, item => Size(item))]
  targets: List<List<Size>> = List.filled(50_000, [Size(0)])
  expect Calls { targets, members }.nest().count(line => line.caller == 0) == 49_999
}

// A slow model, which finds the tops by trying every pair of items.
fn model(targets: [List<Size>]) -> List<Line> {
  var lines = List<Line>()
  for item in 0..targets.size {
    is_top = List.filled_by(targets.size, other => Size(other)).all(other => {
      not reached(targets, other).has(item) or (other >= item and reached(targets, item).has(other))
    })

    if is_top { add_with_called(targets, Line { item }, edit lines) }
  }

  lines
}

fn reached(targets: [List<Size>], from: Size) -> List<Size> {
  var found: List<Size> = [from]
  for _ in targets {
    for item in found.flat_map(it => targets[it]) { found.push_unique(item) }
  }

  found
}

fn add_with_called(targets: [List<Size>], line: Line, edit lines: List<Line>) {
  caller = lines.size
  lines.push(line)
  for item in 0..targets.size {
    first = lines.find_where(it => targets[it.item].has(item))
    if first == caller and not lines.any(it => it.item == item) {
      add_with_called(targets, Line { item, depth: line.depth + 1, caller }, edit lines)
    }
  }
}

test "every way for four items to call for one another is nested as the model has it" {
  items: List<Size> = [0, 1, 2, 3]
  for bits in 0..(1 << 16) {
    targets = items.map(from => items.filter(to => (bits >> (4 * from + to)) % 2 == 1))
    expect nested(targets) == model(targets)
  }
}
