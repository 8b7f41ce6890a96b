// A breadth-first search of a graph that may have circles. It knows nothing about standards.

// A node is a position in `links`. A search may only enter the nodes that are open.
pub data Graph { links: [List<Size>], is_open: [Bool], starts: [Size] }

pub spec fn Graph.is_valid(self) -> Bool {
  @is_open.size == @links.size
    and (every start in @starts { start < @links.size })
    and (every from in 0..@links.size {
      every to in @links[from] { to < @links.size }
    })
}

// A path begins at a start, follows links, and stays on open nodes.
pub spec fn Graph.is_path(self, path: [Size]) -> Bool {
  path.size > 0
    and @starts.has(path[0])
    and (every i in 0..path.size { path[i] < @links.size and @is_open[path[i]] })
    and (every i in 1..path.size { @links[path[i - 1]].has(path[i]) })
}

spec fn Graph.are_paths(self, paths: [List<Size>]) -> Bool {
  paths.size == @links.size and every node in 0..paths.size {
    paths[node].is_empty() or (@is_path(paths[node]) and paths[node].last() == some(node))
  }
}

// Whether each of these nodes has a path, unless it's closed.
spec fn Graph.has_entered(self, nodes: [Size], paths: [List<Size>]) -> Bool {
  every node in nodes {
    if @is_open[node] { not paths[node].is_empty() }
  }
}

// The queue has exactly the nodes that have a path.
spec fn is_queue_of(queue: [Size], paths: [List<Size>]) -> Bool {
  every node: Size {
    queue.has(node) == (node < paths.size and not paths[node].is_empty())
  }
}

spec fn count_unreached(paths: [List<Size>]) -> Int { paths.count(path => path.is_empty()) }

// Gives a shortest path to each node, or an empty one if the node can't be reached.
pub fn Graph.paths(self) -> List<List<Size>> {
  proved require @is_valid()
  claim terminates
  claim @are_paths(result)
  claim every path: List<Size> {
    if @is_path(path) { not result[path[path.size - 1]].is_empty() }
  }

  // Whatever is reached has had its links followed.
  claim every from in 0..result.size {
    if not result[from].is_empty() { @has_entered(@links[from], result) }
  }

  var paths = List.filled(@links.size, List<Size>()), queue = List<Size>(), done: Size = 0
  @enter(@starts, [], edit paths, edit queue)
  while done < queue.size {
    invariant every i in 0..done { @has_entered(@links[queue[i]], paths) }

    // A node joins the queue only when it first gets a path, so no circle can keep this going.
    decreases queue.size - done + count_unreached(paths)

    from = queue[done]
    @enter(@links[from], copy paths[from], edit paths, edit queue)
    done += 1
  }

  // No link leads anywhere new, so every path stays among the nodes that were reached.
  prove every path: List<Size> {
    if @is_path(path) { not paths[path[path.size - 1]].is_empty() }
  }

  paths
}

// Continues a path to each of the next nodes that's open and hasn't been reached yet.
fn Graph.enter(
  self,
  next: [Size],
  so_far: [Size],
  edit paths: List<List<Size>>,
  edit queue: List<Size>,
) {
  proved require @is_valid() and @are_paths(paths) and is_queue_of(queue, paths)
  proved require if so_far.last() is some(from) {
    @is_path(so_far) and next == @links[from]
  } else {
    next == @starts
  }

  claim @are_paths(paths) and is_queue_of(queue, paths) and @has_entered(next, paths)
  claim queue.size >= old queue.size and queue[..old queue.size] == old queue
  claim every node in 0..paths.size {
    if paths[node].is_empty() { (old paths)[node].is_empty() }
  }

  claim queue.size + count_unreached(paths) == old (queue.size + count_unreached(paths))

  for node in next {
    if @is_open[node] and paths[node].is_empty() {
      paths[node] = so_far + [node]
      queue.push(node)
    }
  }
}
