// Strongly connected components, by Gabow's path-based search. The `graph` library has them too,
// but would need a second copy of the edges, and stops at 2^30 of them.
import ./adjacency { Adjacency }

// Two nodes share a component if each leads to the other. Components are numbered so that no edge
// leads to a higher number. Component c is nodes[first[c]..first[c + 1]].
pub type Components {
  nodes: List<Size> = [],
  first: List<Size> = [0],
  // Each node's place in the order that the depth-first search left them.
  postorder: List<Int>,
}
  claim @first.size > 0 and @first[0] == 0 and @first[@first.size - 1] == @nodes.size
  claim every i in 0..@first.size - 1 { @first[i] <= @first[i + 1] <= @nodes.size }

// An open node has been entered, but its component isn't complete. It has its place in `open`.
type Mark = unseen | open(Size) | closed

// The search keeps its own stack, since a path may be millions of nodes long.
data Frame { node: Size, exits_taken: Size }

type Explorer {
  marks: List<Mark>,
  path: List<Frame> = [],
  open: List<Size> = [],
  // The places in `open` where a component may begin. A loop merges the runs that it passes
  // through.
  boundaries: List<Size> = [],
  found: Components,
}

internal fn Components.new(node_count: Size, adjacency: Adjacency) -> Components {
  proved require adjacency.node_count() == node_count
  claim never panics
  claim terminates
  claim result.cover(node_count)

  var explorer = Explorer {
    marks: List.filled(node_count, Mark.unseen),
    found: Components { postorder: List.filled(node_count, 0) },
  }

  for node in 0..node_count { explorer.explore(adjacency, node) }
  explorer.found
}

pub fn Components.count(self) -> Size { @first.size - 1 }

pub fn Components.members(self, component: Size) -> [Size] {
  @nodes[@first[component]..@first[component + 1]]
}

// Puts nodes in an order in which every edge leads forward, except for some that close a loop.
pub fn Components.in_forward_order(self, nodes: [Size]) -> List<Size> {
  require every node in nodes { node < @postorder.size }
  claim never panics
  claim terminates
  claim every node in result { node < @postorder.size }

  var ordered = copy nodes
  ordered.sort_by_int(node => @postorder[node])
  ordered.reverse()
  ordered
}

fn Explorer.explore(edit self, adjacency: Adjacency, start: Size) {
  proved require start < @marks.size, @marks.size == adjacency.node_count()
  proved require @is_valid([]), @path.is_empty()
  claim never panics
  claim terminates
  claim @is_valid([]), @path.is_empty(), @has_seen_all_of(old self), @marks[start] is not :unseen

  @arrive(start)
  while @path.last() is some(Frame { node, exits_taken }) {
    invariant @is_valid(@path), @has_seen_all_of(old self), @marks[start] is not :unseen

    // Each pass enters a node, leaves one or takes an exit. The last part counts down from the most
    // that `exits_taken` could be, so that it's never negative.
    decreases (
      @unseen_count(),
      @path.size,
      if @path.last() is some(top) { Size.largest() - top.exits_taken } else { 0 },
    )

    if adjacency.exits_of(node).get(exits_taken) is some(exit) {
      @path[@path.size - 1].exits_taken += 1
      @arrive(exit.to)
    } else {
      _ = @path.pop()

      // A node has been left if it has been entered, and is no longer on the path.
      @found.postorder[node] = @found.nodes.size + @open.size - @path.size
      @leave(node)
    }
  }
}

fn Explorer.arrive(edit self, node: Size) {
  proved require node < @marks.size, @is_valid(@path)
  claim never panics
  claim terminates
  claim @is_valid(@path), @has_seen_all_of(old self), @marks[node] is not :unseen
  claim @unseen_count() < (old self).unseen_count() or (@marks == old @marks and @path == old @path)

  match @marks[node] {
    :unseen => {
      @marks[node] = :open(@open.size)
      @boundaries.push(@open.size)
      @open.push(node)
      @path.push(Frame { node, exits_taken: 0 })
    }
    :open(place) => while @boundaries.last() is some(last) and last > place {
      _ = @boundaries.pop()
    }
    :closed => {}
  }
}

// If nothing led back past this node, it and the open nodes after it are a whole component.
fn Explorer.leave(edit self, node: Size) {
  proved require @is_valid(@path + [Frame { node, exits_taken: 0 }])
  claim never panics
  claim @is_valid(@path), @has_seen_all_of(old self), @unseen_count() <= (old self).unseen_count()

  boundary = @boundaries.last() else panic("a node on the path is open")
  if @open[boundary] != node { return }

  for done, member in @open[boundary..] {
    invariant every other, mark in old @marks {
      @marks[other]
        == if mark is :open(place) and boundary <= place < boundary + done { :closed } else { mark }
    }

    @marks[member] = :closed
  }

  @found.nodes.extend(@open[boundary..])
  @found.first.push(@found.nodes.size)
  @open.truncate(boundary)
  _ = @boundaries.pop()
}

// Whether the components hold every node of a graph, and nothing else.
pub spec fn Components.cover(self, node_count: Int) -> Bool {
  @postorder.size == node_count
    and (every node in @nodes { node < node_count })
    and every node in 0..node_count {
      any member in @nodes { member == node }
    }
}

// Whether a node is in a component with a lower number than this.
pub spec fn Components.has_below(self, component: Int, node: Int) -> Bool {
  require 0 <= component <= @count()

  any at in 0..@first[component] { @nodes.get(at) == node }
}

// Whether the marks and the stacks agree with each other, given the path.
spec fn Explorer.is_valid(self, path: [Frame]) -> Bool {
  @marks_are_true() and @is_open_path(path) and @boundaries_lie_on(path)
}

spec fn Explorer.marks_are_true(self) -> Bool {
  @found.postorder.size == @marks.size
    and (every place, node in @open { @place(node) == place })
    and (every node in @found.nodes { node < @marks.size })
    and every node, mark in @marks {
      match mark {
        :unseen => true
        :open(place) => place < @open.size and @open[place] == node
        :closed => @found.nodes.has(node)
      }
    }
}

spec fn Explorer.is_open_path(self, path: [Frame]) -> Bool {
  every j, frame in path {
    @place(frame.node) >= 0 and every i in 0..j { @place(path[i].node) < @place(frame.node) }
  }
}

spec fn Explorer.boundaries_lie_on(self, path: [Frame]) -> Bool {
  (@open.is_empty() or @boundaries.first() == 0)
    and (every j, boundary in @boundaries {
      every i in 0..j { @boundaries[i] < boundary }
    })
    and every boundary in @boundaries {
      any frame in path { @place(frame.node) == boundary }
    }
}

// A node's place in `open`, or -1 if it isn't open.
spec fn Explorer.place(self, node: Int) -> Int {
  if @marks.get(node) is some(:open(place)) { place } else { -1 }
}

spec fn Explorer.unseen_count(self) -> Int { @marks.count(mark => mark is :unseen) }

spec fn Explorer.has_seen_all_of(self, earlier: Explorer) -> Bool {
  @marks.size == earlier.marks.size and every node, mark in @marks {
    if mark is :unseen { earlier.marks[node] is :unseen }
  }
}
