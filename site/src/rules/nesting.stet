// Puts each item of a list under the first that calls for it. It knows nothing about standards.

// An item is a position in `targets`, and calls for all the members of each group that it has
// there. Many items may call for one large group, so the pairs are never written out.
pub data Calls { targets: [List<Size>], members: [List<Size>] }

// The caller is the position of the line that this one is under.
pub data Line { item: Size, depth: Int = 0, caller: Size? = none }

// Gives each item one line. Of a circle that no other item calls into, the first item is on top.
pub fn Calls.nest(self) -> List<Line> {
  // The first walk may start from an item that a later start leads to. Walking back drops those.
  starts = tops(@walk(List.filled_by(@targets.size, item => Size(item))))
  @walk(tops(@walk(starts.reversed())).reversed())
}

fn tops(lines: [Line]) -> List<Size> {
  lines.filter(line => line.caller is none).map(line => line.item)
}

// Lists each start that has no place yet, and under it all that it leads to. It keeps its own
// stack, since a draft sets the depth.
fn Calls.walk(self, starts: [Size]) -> List<Line> {
  var is_placed = List.filled(@targets.size, false), is_spent = List.filled(@members.size, false)
  var lines = List<Line>()
  for start in starts {
    if is_placed[start] { continue }
    is_placed[start] = true
    var waiting: List<Line> = [Line { item: start }]
    while waiting.pop() is some(line) {
      for item in reverse @place_called(line.item, edit is_placed, edit is_spent) {
        waiting.push(Line { item, depth: line.depth + 1, caller: lines.size })
      }

      lines.push(line)
    }
  }

  lines
}

// Gives, in order, all that an item calls for and that had no place. They're placed together, so
// none is drawn out of its turn by another of them. A group is spent once its members are placed.
fn Calls.place_called(
  self,
  caller: Size,
  edit is_placed: List<Bool>,
  edit is_spent: List<Bool>,
) -> List<Size> {
  var called = List<Size>()
  for group in @targets[caller] {
    if is_spent[group] { continue }
    for item in @members[group] {
      if not is_placed[item] { called.push(item) }
      is_placed[item] = true
    }

    is_spent[group] = true
  }

  called.sorted()
}
