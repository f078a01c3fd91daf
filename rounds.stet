// Bellman-Ford in strict rounds, each of which allows a walk one more edge.
//
// A round only scans the nodes whose costs fell in the one before, and the search stops once none
// has. Only the falls are kept, so a limit that's never needed takes no time or memory. No round
// depends on the limit, so a smaller limit's search is the beginning of a larger one's.
import ./forest { Branch, root }
import ./graph { Graph, Walk }
import ./history { History }

// The histories are indexed by node.
pub data Rounds { histories: List<History> }

internal fn Rounds.new(graph: Graph, starts: [Int], limit: Size) -> Rounds {
  var rounds = Rounds { histories: List.filled(graph.node_count, History()) }
  var fallen = List<Size>()
  for start in starts {
    if rounds.histories[start].consider(root) { fallen.push(start) }
  }

  for depth in 0..limit {
    if fallen.is_empty() { break }
    fallen = rounds.extend(graph, fallen, depth)
  }

  rounds
}

// Adds an edge to each best walk of this depth, which end at these nodes. Returns the nodes whose
// costs fall as a result.
fn Rounds.extend(edit self, graph: Graph, nodes: [Size], depth: Size) -> List<Size> {
  // The costs are read first, since a saving that's made in this round has used up its edge.
  costs = nodes.map(node => @histories[node].lowest_cost())
  var fallen = List<Size>()
  for i, node in nodes {
    for exit in graph.exits_of(node) {
      offer = Branch { cost: costs[i] + exit.cost, depth: depth + 1, via: exit.id }
      if @histories[exit.to].consider(offer) { fallen.push(exit.to) }
    }
  }

  fallen
}

// Returns a cheapest walk to a node within a limit, or none if there's no walk that short.
internal fn Rounds.walk_to(self, graph: Graph, node: Size, limit: Size) -> Walk? {
  last = try @histories[node].best_within(limit)
  var nodes = List<Size>.filled(last.depth + 1, node), edges = List<Size>.filled(last.depth, 0)
  for step in reverse 0..last.depth {
    id = @histories[nodes[step + 1]].best_within(step + 1)?.via else never
    edges[step] = id
    nodes[step] = graph.edges[id].from
  }

  Walk { nodes, edges, cost: last.cost }
}
