// Why the walks give each item just one line.
part of nesting

spec fn Calls.is_closed(self, lines: [Line]) -> Bool {
  every line in lines {
    every item in 0..@targets.size {
      if @has(line.item, item) { count_in(lines, item) > 0 }
    }
  }
}

// A walk that has another's tops has all of its items.
proof fn follows_its_top(calls: Calls, first: [Line], second: [Line], at: Size) {
  require at < first.size and calls.is_closed(second)
  require every i, line in first { calls.fits(first, line, i) }
  require every line in first {
    if line.caller is none { count_in(second, line.item) > 0 }
  }

  decreases at
  claim count_in(second, first[at].item) > 0

  if first[at].caller is some(caller) { follows_its_top(calls, first, second, caller) }
}

proof fn counted_once(lines: [Line], items: Size) {
  require every line in lines { line.item < items }
  require every item in 0..items { count_in(lines, item) == 1 }
  claim has_each_once(lines, items)

  prove every later in 0..lines.size {
    every earlier in 0..later { lines[earlier].item != lines[later].item }
  } by {
    counted_twice(lines, earlier, later, lines[later].item)
  }
}

proof fn counted_twice(lines: [Line], earlier: Size, later: Size, item: Size) {
  require earlier < later < lines.size
  claim if lines[earlier].item == item and lines[later].item == item { count_in(lines, item) > 1 }

  prove count_in(lines, item) == count_in(lines[..later], item) + count_in(lines[later..], item)
  prove if lines[earlier].item == item { count_in(lines[..later], item) > 0 }
  prove if lines[later].item == item { count_in(lines[later..], item) > 0 }
}
