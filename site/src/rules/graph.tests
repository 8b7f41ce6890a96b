fn paths_from_first(links: List<List<Size>>, closed: [Size] = []) -> List<List<Size>> {
  is_open = List.filled_by(links.size, node => not closed.has(node))
  Graph { links, is_open, starts: [0] }.paths()
}

test "a circle is followed once" {
  expect paths_from_first([[1], [2], [0, 1, 2]]) == [[0], [0, 1], [0, 1, 2]]
}

test "a circle that nothing leads into isn't reached" {
  expect paths_from_first([[], [2], [1]]) == [[0], [], []]
}

test "the shorter of two paths is kept" {
  expect paths_from_first([[1, 3], [2], [4], [4], []])[4] == [0, 3, 4]
  expect paths_from_first([[3, 1], [2], [4], [4], []])[4] == [0, 3, 4]
}

test "a path goes round a closed node" {
  expect paths_from_first([[1, 3], [2], [4], [4], []], closed: [3])[4] == [0, 1, 2, 4]
}

test "a closed start leads nowhere" { expect paths_from_first([[1], []], closed: [0]) == [[], []] }
