// An index of the edges that leave each node.
import ./graph { Edge }

// An edge, as it's seen from the node that it leaves.
pub data Exit { id: Size, to: Size, cost: Int }

// A node's exits are side by side in memory, at exits[first[node]..first[node + 1]].
pub type Adjacency { first: List<Size>, exits: List<Exit> }

// Every edge has to join two of the nodes. Each node's exits keep the order of their ids.
pub fn Adjacency.new(node_count: Size, edges: [Edge]) -> Adjacency {
  // This is a counting sort. Each node's position begins at the end of its run, and moves back to
  // the start as the run is filled in.
  var first = List<Size>.filled(node_count + 1, 0)
  for edge in edges { first[edge.from] += 1 }
  for node in 0..node_count { first[node + 1] += first[node] }

  var exits = List.filled(edges.size, Exit { id: 0, to: 0, cost: 0 })
  for id, edge in reverse edges {
    first[edge.from] -= 1
    exits[first[edge.from]] = Exit { id, to: edge.to, cost: edge.cost }
  }

  Adjacency { first, exits }
}

pub fn Adjacency.exits_of(self, node: Size) -> [Exit] { @exits[@first[node]..@first[node + 1]] }
