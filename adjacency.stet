// An index of the edges that leave each node.
import ./graph { Edge }

// An edge, as it's seen from the node that it leaves.
pub data Exit { id: Size, to: Size, cost: Int }

// A node's exits are side by side in memory, at exits[first[node]..first[node + 1]].
pub type Adjacency { first: List<Size>, exits: List<Exit> }
  claim every node in 0..@first.size - 1 { @first[node] <= @first[node + 1] <= @exits.size }
  claim every exit in @exits { exit.to < @first.size - 1 }

// Each node's exits keep the order of their ids.
internal fn Adjacency.new(node_count: Size, edges: [Edge]) -> Adjacency {
  proved require every edge in edges { 0 <= edge.from < node_count and 0 <= edge.to < node_count }
  claim never panics
  claim terminates
  claim result.node_count() == node_count
  claim result.indexes(edges)

  // This is a counting sort. Each node's position begins at the end of its run, and moves back to
  // the start as the run is filled in.
  var first = List<Size>.filled(node_count + 1, 0)
  for id, edge in edges {
    invariant every node in 0..=node_count { first[node] == degree(edges[..id], node) }

    first[edge.from] += 1
  }

  for node in 0..node_count {
    invariant every i in 0..=node { first[i] == run_start(edges, i + 1) }
    invariant every i in node + 1..=node_count { first[i] == degree(edges, i) }

    first[node + 1] += first[node]
  }

  var exits = List.filled(edges.size, Exit { id: 0, to: 0, cost: 0 })
  for id, edge in reverse edges {
    invariant every node in 0..=node_count {
      first[node] == run_start(edges, node) + degree(edges[..id], node)
    }

    invariant every node in 0..node_count {
      every at in first[node]..run_start(edges, node + 1) { exits[at].leaves(edges, node) }
    }

    invariant every done in id..edges.size { exits[slot(edges, done)].id == done }

    first[edge.from] -= 1
    prove first[edge.from] == slot(edges, id)
    exits[first[edge.from]] = Exit { id, to: edge.to, cost: edge.cost }
  }

  Adjacency { first, exits }
}

pub fn Adjacency.exits_of(self, node: Size) -> [Exit] { @exits[@first[node]..@first[node + 1]] }

pub spec fn Adjacency.node_count(self) -> Int { @first.size - 1 }

// Whether this is a true copy of an edge that leaves the node.
pub spec fn Exit.leaves(self, edges: [Edge], node: Int) -> Bool {
  @id < edges.size and edges[@id].from == node and edges[@id].to == @to and edges[@id].cost == @cost
}

// Whether these are all of the edges that leave a node, and no others.
pub spec fn are_exits(exits: [Exit], edges: [Edge], node: Int) -> Bool {
  (every exit in exits { exit.leaves(edges, node) }) and every id, edge in edges {
    if edge.from == node {
      any exit in exits { exit.id == id }
    }
  }
}

pub spec fn Adjacency.indexes(self, edges: [Edge]) -> Bool {
  opaque
  @exits.size == edges.size
    and (every node, start in @first { start == run_start(edges, node) })
    and (every id, edge in edges { edge.from >= 0 and @exits[slot(edges, id)].id == id })
    and every node in 0..@node_count() {
      every at in @first[node]..@first[node + 1] { @exits[at].leaves(edges, node) }
    }
}

pub proof fn exits_are_exact(adjacency: Adjacency, edges: [Edge], node: Size) {
  require adjacency.indexes(edges), node < adjacency.node_count()
  claim are_exits(adjacency.exits_of(node), edges, node)

  // None is missing, since each edge's slot is inside the run of the node that it leaves.
  prove every id, edge in edges {
    if edge.from == node {
      adjacency.exits_of(node)[slot(edges, id) - adjacency.first[node]].id == id
    }
  }
}

spec fn degree(edges: [Edge], node: Int) -> Int { edges.count(edge => edge.from == node) }

// Where a node's exits begin, once the edges are sorted.
spec fn run_start(edges: [Edge], node: Int) -> Int {
  claim result == edges.count(edge => 0 <= edge.from < node)
  claim 0 <= result <= edges.size

  if node <= 0 { 0 } else { run_start(edges, node - 1) + degree(edges, node - 1) }
}

proof fn runs_are_in_order(edges: [Edge], low: Int, high: Int) {
  about run_start(edges, low), run_start(edges, high)
  claim if low <= high { run_start(edges, low) <= run_start(edges, high) }
}

// Where an edge goes, once the edges are sorted.
spec fn slot(edges: [Edge], id: Int) -> Int {
  require 0 <= id < edges.size, edges[id].from >= 0
  claim run_start(edges, edges[id].from) <= result < run_start(edges, edges[id].from + 1)

  run_start(edges, edges[id].from) + degree(edges[..id], edges[id].from)
}
