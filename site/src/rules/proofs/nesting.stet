// Why the second and third walks lose nothing that the first one found.
part of nesting

spec fn Calls.is_closed(self, lines: [Line]) -> Bool {
  every line in lines {
    every item in 0..@targets.size {
      if @has(line.item, item) { count_in(lines, item) > 0 }
    }
  }
}

// A walk that has another's tops has all of its items.
proof fn follows_its_top(calls: Calls, first: [Line], second: [Line], at: Size) {
  require at < first.size and calls.is_closed(second)
  require every i, line in first { calls.fits(first, line, i) }
  require every line in first {
    if line.caller is none { count_in(second, line.item) > 0 }
  }

  decreases at
  claim count_in(second, first[at].item) > 0

  if first[at].caller is some(caller) { follows_its_top(calls, first, second, caller) }
}
