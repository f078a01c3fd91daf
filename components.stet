// Strongly connected components, by Gabow's path-based search. The `graph` library has them too,
// but would need a second copy of the edges, and stops at 2^30 of them.
import ./adjacency { Adjacency }

// Two nodes share a component if each leads to the other. Components are numbered so that no edge
// leads to a higher number. Component c is nodes[first[c]..first[c + 1]].
pub type Components { nodes: List<Size> = [], first: List<Size> = [0] }

// An open node has been entered, but its component isn't complete. It has its place in `open`.
type Mark = unseen | open(Size) | closed

// The search keeps its own stack, since a path may be millions of nodes long.
data Frame { node: Size, exits_taken: Size }

type Explorer {
  marks: List<Mark>,
  path: List<Frame> = [],
  open: List<Size> = [],
  // The places in `open` where a component may begin. A loop merges the runs that it passes
  // through.
  boundaries: List<Size> = [],
  found: Components = Components {},
}

pub fn Components.new(node_count: Size, adjacency: Adjacency) -> Components {
  var explorer = Explorer { marks: List.filled(node_count, Mark.unseen) }
  for node in 0..node_count { explorer.explore(adjacency, node) }
  explorer.found
}

pub fn Components.count(self) -> Size { @first.size - 1 }

pub fn Components.members(self, component: Size) -> [Size] {
  @nodes[@first[component]..@first[component + 1]]
}

fn Explorer.explore(edit self, adjacency: Adjacency, start: Size) {
  @arrive(start)
  while @path.last() is some(Frame { node, exits_taken }) {
    if adjacency.exits_of(node).get(exits_taken) is some(exit) {
      @path[@path.size - 1].exits_taken += 1
      @arrive(exit.to)
    } else {
      _ = @path.pop()
      @leave(node)
    }
  }
}

fn Explorer.arrive(edit self, node: Size) {
  match @marks[node] {
    :unseen => {
      @marks[node] = :open(@open.size)
      @boundaries.push(@open.size)
      @open.push(node)
      @path.push(Frame { node, exits_taken: 0 })
    }
    :open(place) => while @boundaries.last() is some(last) and last > place {
      _ = @boundaries.pop()
    }
    :closed => {}
  }
}

// If nothing led back past this node, it and the open nodes after it are a whole component.
fn Explorer.leave(edit self, node: Size) {
  boundary = @boundaries.last() else panic("a node on the path is open")
  if @open[boundary] != node { return }

  for member in @open[boundary..] { @marks[member] = :closed }
  @found.nodes.extend(@open[boundary..])
  @found.first.push(@found.nodes.size)
  @open.truncate(boundary)
  _ = @boundaries.pop()
}
