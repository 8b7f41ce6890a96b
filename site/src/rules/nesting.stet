// Puts each item of a list under the first that calls for it. It knows nothing about standards.

part proofs/nesting

// An item is a position in `targets`, and calls for all the members of each group that it has
// there. Many items may call for one large group, so the pairs are never written out.
pub data Calls { targets: [List<Size>], members: [List<Size>] }

// The caller is the position of the line that this one is under.
pub data Line { item: Size, depth: Int = 0, caller: Size? = none }

pub spec fn Calls.is_valid(self) -> Bool {
  (every groups in @targets {
    every group in groups { group < @members.size }
  })
    and (every items in @members {
      every item in items { item < @targets.size }
    })
}

pub spec fn Calls.has(self, caller: Size, item: Size) -> Bool {
  caller < @targets.size
    and any group in @targets[caller] { group < @members.size and @members[group].has(item) }
}

spec fn count_in(lines: [Line], item: Size) -> Int { lines.count(line => line.item == item) }

pub spec fn has_each_once(lines: [Line], items: Size) -> Bool {
  (every line in lines { line.item < items })
    and (every item in 0..items {
      any line in lines { line.item == item }
    })
    and every later in 0..lines.size {
      every earlier in 0..later { lines[earlier].item != lines[later].item }
    }
}

// Whether a line may come at this position. Its caller is the first line that calls for it, and the
// nearest above it that's less deep. With no caller, nothing above it calls for it.
pub spec fn Calls.fits(self, lines: [Line], line: Line, position: Size) -> Bool {
  line.item < @targets.size
    and position <= lines.size
    and if line.caller is some(caller) {
      caller < position
        and @has(lines[caller].item, line.item)
        and line.depth == lines[caller].depth + 1
        and (every i in 0..caller { not @has(lines[i].item, line.item) })
        and (every i in caller + 1..position { lines[i].depth >= line.depth })
    } else {
      line.depth == 0 and every i in 0..position { not @has(lines[i].item, line.item) }
    }
}

// Whether the lines that are under one caller, or under none, are in their items' order.
pub spec fn are_in_order(lines: [Line], caller: Size?) -> Bool {
  every later in 0..lines.size {
    every earlier in 0..later {
      if lines[earlier].caller == caller and lines[later].caller == caller {
        lines[earlier].item < lines[later].item
      }
    }
  }
}

// Whether the lines at these positions are in their items' order.
pub spec fn are_by_item(lines: [Line], named: [Size]) -> Bool {
  (every at in named { at < lines.size }) and every later in 0..named.size {
    every earlier in 0..later { lines[named[earlier]].item < lines[named[later]].item }
  }
}

spec fn is_rising(items: [Size]) -> Bool {
  every later in 0..items.size {
    every earlier in 0..later { items[earlier] <= items[later] }
  }
}

// Gives each item one line. Of a circle that no other item calls into, the first item is on top.
pub fn Calls.nest(self) -> List<Line> {
  proved require @is_valid()
  claim terminates
  claim has_each_once(result, @targets.size)
  claim every i, line in result { @fits(result, line, i) }
  claim every caller: Size? { are_in_order(result, caller) }

  // The first walk may start from an item that a later start leads to. Walking back drops those.
  forward = @walk(List.filled_by(@targets.size, item => Size(item)))
  back = @walk(tops(forward).reversed())
  lines = @walk(tops(back).sorted())
  prove every i in 0..forward.size { count_in(back, forward[i].item) > 0 } by {
    follows_its_top(self, forward, back, i)
  }

  prove every i in 0..back.size { count_in(lines, back[i].item) > 0 } by {
    follows_its_top(self, back, lines, i)
  }

  lines
}

// For each line, the other lines that it calls for and that aren't straight under it. They come in
// their items' order.
pub fn Calls.elsewhere(self, lines: [Line]) -> List<List<Size>> {
  proved require @is_valid() and has_each_once(lines, @targets.size)
  claim result.size == lines.size
  claim every i, line in lines {
    every other: Size {
      result[i].has(other)
        == (other < lines.size
          and other != i
          and lines[other].caller != i
          and @has(line.item, lines[other].item))
    }
  }

  claim every others in result { are_by_item(lines, others) }

  position = positions(lines, @targets.size)
  var found = List<List<Size>>()
  for i, line in lines {
    called = @called_by(line.item).map(item => position[item])
    prove every other: Size {
      called.has(other) == (other < lines.size and @has(line.item, lines[other].item))
    }

    prove are_by_item(lines, called)
    others = called.filter(other => other != i and lines[other].caller != i)
    prove are_by_item(lines, others)
    found.push(others)
  }

  found
}

// All that an item calls for, in order. Its groups may overlap, so repeats are dropped.
fn Calls.called_by(self, caller: Size) -> List<Size> {
  proved require @is_valid() and caller < @targets.size
  claim every item: Size { result.has(item) == @has(caller, item) }
  claim every later in 0..result.size {
    every earlier in 0..later { result[earlier] < result[later] }
  }

  Set.of(@targets[caller].flat_map(group => @members[group])).keys().sorted()
}

// For each item, where its line is.
fn positions(lines: [Line], items: Size) -> List<Size> {
  proved require has_each_once(lines, items)
  claim result.size == items
  claim every item, at in result { at < lines.size and lines[at].item == item }
  claim every at, line in lines { result[line.item] == at }

  var found = List.filled(items, Size(0))
  for at, line in lines {
    invariant every done in 0..at { found[lines[done].item] == done }

    found[line.item] = at
  }

  found
}

fn tops(lines: [Line]) -> List<Size> {
  lines.filter(line => line.caller is none).map(line => line.item)
}

// Lists each start that has no place yet, and under it all that it leads to. It keeps its own
// stack, since a draft sets the depth.
fn Calls.walk(self, starts: [Size]) -> List<Line> {
  proved require @is_valid() and every start in starts { start < @targets.size }
  claim terminates
  claim every item in 0..@targets.size { count_in(result, item) <= 1 }
  claim every start in starts { count_in(result, start) > 0 }
  claim @is_closed(result)
  claim every i, line in result { @fits(result, line, i) }
  claim every caller: Size { are_in_order(result, caller) }
  claim if is_rising(starts) { are_in_order(result, none) }

  var is_placed = List.filled(@targets.size, false), is_spent = List.filled(@members.size, false)
  var lines = List<Line>()
  for turn, start in starts {
    invariant every i in 0..turn { is_placed[starts[i]] }
    invariant every done in lines {
      if done.caller is none {
        any i in 0..turn { starts[i] == done.item }
      }
    }

    invariant every item in 0..@targets.size {
      count_in(lines, item) == if is_placed[item] { 1 } else { 0 }
    }

    if is_placed[start] { continue }
    is_placed[start] = true
    var waiting: List<Line> = [Line { item: start }]
    while waiting.pop() is some(line) {
      // An item is placed exactly when it's listed or waiting, and is there just once.
      invariant every i in 0..=turn { is_placed[starts[i]] }
      invariant every item in 0..@targets.size {
        count_in(lines, item) + count_in(waiting, item) == if is_placed[item] { 1 } else { 0 }
      }

      // Any line that's waiting could come next, and the deepest does.
      invariant every i, done in lines { @fits(lines, done, i) }
      invariant every next in waiting { @fits(lines, next, lines.size) }
      invariant waiting.size == 1 or every next in waiting { next.caller is not none }
      invariant every later in 0..waiting.size {
        every earlier in 0..later { waiting[earlier].depth <= waiting[later].depth }
      }

      invariant every done in lines {
        every item in 0..@targets.size {
          if @has(done.item, item) { is_placed[item] }
        }
      }

      // The tops come in the order of the starts, and one caller's items in their own order.
      invariant every done in lines {
        if done.caller is none {
          any i in 0..=turn { starts[i] == done.item }
        }
      }

      invariant every next in waiting {
        if next.caller is none { next.item == start }
      }

      invariant every done in lines {
        every next in waiting {
          if done.caller == next.caller and (next.caller is not none or is_rising(starts)) {
            done.item < next.item
          }
        }
      }

      invariant every later in 0..waiting.size {
        every earlier in 0..later {
          if waiting[earlier].caller == waiting[later].caller {
            waiting[earlier].item > waiting[later].item
          }
        }
      }

      decreases waiting.size + is_placed.count(it => not it)

      called = @place_called(line.item, edit is_placed, edit is_spent)
      below =
        called.reversed().map(item => Line { item, depth: line.depth + 1, caller: lines.size })
      prove every item in 0..@targets.size { count_in(below, item) == called.count_of(item) }
      lines.push(line)
      prove every next in waiting { @fits(lines, next, lines.size) }
      prove every next in below { @fits(lines, next, lines.size) }
      waiting.append(below)
    }
  }

  lines
}

// Gives, in order, all that an item calls for and that had no place. They're placed together, so
// none is drawn out of its turn by another of them. A group is spent once its members are placed.
fn Calls.place_called(
  self,
  caller: Size,
  edit is_placed: List<Bool>,
  edit is_spent: List<Bool>,
) -> List<Size> {
  proved require @is_valid() and caller < @targets.size and @are_spent(is_spent, is_placed)
  claim @are_spent(is_spent, is_placed)
  claim every item in 0..@targets.size {
    is_placed[item] == ((old is_placed)[item] or @has(caller, item))
  }

  claim every item: Size {
    result.count_of(item)
      == if item < @targets.size and is_placed[item] and not (old is_placed)[item] { 1 } else { 0 }
  }

  claim every later in 0..result.size {
    every earlier in 0..later { result[earlier] < result[later] }
  }

  claim result.size + is_placed.count(it => not it) == old is_placed.count(it => not it)

  var called = List<Size>()
  for group in @targets[caller] {
    if is_spent[group] { continue }
    for item in @members[group] {
      if not is_placed[item] { called.push(item) }
      is_placed[item] = true
    }

    is_spent[group] = true
  }

  called.sorted()
}

spec fn Calls.are_spent(self, is_spent: [Bool], is_placed: [Bool]) -> Bool {
  is_spent.size == @members.size
    and is_placed.size == @targets.size
    and every group, items in @members {
      if is_spent[group] {
        every item in items { item < is_placed.size and is_placed[item] }
      }
    }
}
