// Bellman-Ford in strict rounds, each of which allows a walk one more edge.
//
// A round only scans the nodes whose costs fell in the one before, and the search stops once none
// has. Only the falls are kept, so a limit that's never needed takes no time or memory. No round
// depends on the limit, so a smaller limit's search is the beginning of a larger one's.
part proofs/rounds

import ./graph { Graph, Walk, could_total }
import ./history { Fall, History, staying_put }

// The histories are indexed by node.
pub data Rounds { histories: List<History> }

internal fn Rounds.new(graph: Graph, starts: [Int], limit: Size) -> Rounds {
  proved require every start in starts { graph.has_node(start) }
  claim never panics
  claim terminates
  claim result.fits(graph, limit), result.misses_no_edge(graph, limit)
  claim every node in 0..graph.node_count { result.starts_at(node) == starts.has(node) }

  var rounds = Rounds { histories: List.filled(graph.node_count, History()) }
  var fallen = List<Size>()
  for done, start in starts {
    invariant rounds.histories.size == graph.node_count, rounds.fell_at(fallen, 0)
    invariant every node, history in rounds.histories {
      history.falls.size == (if starts[..done].has(node) { 1 } else { 0 })
        and every fall in history.falls { fall == staying_put }
    }

    if rounds.histories[start].consider(staying_put) { fallen.push(start) }
  }

  for edge_count in 0..limit {
    invariant rounds.fits(graph, edge_count), rounds.misses_no_edge(graph, edge_count)
    invariant rounds.fell_at(fallen, edge_count)
    invariant every node in 0..graph.node_count { rounds.starts_at(node) == starts.has(node) }

    if fallen.is_empty() { break }
    fallen = rounds.extend(graph, fallen, edge_count)
  }

  rounds
}

// Adds an edge to each best walk of this many edges, which end at these nodes. Returns the nodes
// whose costs fall as a result.
fn Rounds.extend(edit self, graph: Graph, nodes: [Size], edge_count: Size) -> List<Size> {
  spec before = old self
  proved require @fits(graph, edge_count), @misses_no_edge(graph, edge_count)
  proved require @fell_at(nodes, edge_count)
  proved require edge_count < Size.largest()  // So that one more is still a Size.
  claim never panics
  claim terminates
  claim @fits(graph, edge_count + 1), @misses_no_edge(graph, edge_count + 1)
  claim @fell_at(result, edge_count + 1)
  claim every node in 0..graph.node_count { @starts_at(node) == before.starts_at(node) }

  // The costs are read first, since a saving that's made in this round has used up its edge.
  costs = nodes.map(node => @histories[node].lowest_cost())
  var fallen = List<Size>()
  for i, node in nodes {
    invariant @is_in_round(graph, before, edge_count + 1), @fell_at(fallen, edge_count + 1)
    invariant every j in 0..i { @has_offered(graph, nodes[j], costs[j]) }

    exits = graph.exits_of(node)
    for done, exit in exits {
      invariant @is_in_round(graph, before, edge_count + 1), @fell_at(fallen, edge_count + 1)
      invariant every j in 0..i { @has_offered(graph, nodes[j], costs[j]) }
      invariant every j in 0..done {
        @histories[exits[j].to].costs_at_most(costs[i] + exits[j].cost)
      }

      prove could_total(costs[i], edge_count)
      offer = Fall { cost: costs[i] + exit.cost, edge_count: edge_count + 1, via: exit.id }
      if @histories[exit.to].consider(offer) { fallen.push(exit.to) }
    }
  }

  fallen
}

// Returns a cheapest walk to a node within a limit, or none if there's no walk that short.
internal fn Rounds.walk_to(self, graph: Graph, node: Size, limit: Size) -> Walk? {
  proved require @is_traced(graph), graph.has_node(node)
  claim never panics
  claim terminates
  claim (result is not none) == (@histories[node].best_within(limit) is not none)
  claim if result is some(walk) {
    graph.has_walk(walk) and @starts_at(walk.start()) and walk.end() == node
  }

  claim if result is some(walk) and @histories[node].best_within(limit) is some(best) {
    walk.cost == best.cost and walk.edges.size == best.edge_count
  }

  last = try @histories[node].best_within(limit)
  var nodes = List<Size>.filled(last.edge_count + 1, node)
  var edges = List<Size>.filled(last.edge_count, 0)
  for step in reverse 0..last.edge_count {
    invariant nodes[last.edge_count] == node
    invariant every i in step..last.edge_count { graph.joins(edges[i], nodes[i], nodes[i + 1]) }
    invariant graph.has_node(nodes[step])
    invariant @histories[nodes[step]].holds(step, last.cost - graph.total(edges[step..]))

    id = @histories[nodes[step + 1]].best_within(step + 1)?.via else never
    edges[step] = id
    nodes[step] = graph.edges[id].from
  }

  Walk { nodes, edges, cost: last.cost }
}
