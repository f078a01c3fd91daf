// Makes the adjusted graphs of large graphs, checks them and prints the times.
import bellman { Edge, Graph, Offsets, Paths }
import random
import ./support/timing { timed }

const million = 1_000_000

// Making one should take a fraction of this. In quadratic time it would take many minutes.
const max_time = 10s

fn run_chain() {
  last = million - 1
  graph = Graph(million, List.filled_by(last, from => Edge { from, to: from + 1, cost: -1 }))
  offsets = Offsets(graph)
  adjusted = timed("chain", max_time, () => offsets.adjusted_graph())
  if adjusted.edges.size != last or adjusted.edges.any(edge => edge.cost != 0) {
    panic("wrong edges for the chain")
  }

  if Paths(adjusted, [0]).label(last) != :finite(0) or offsets.original_cost(0, last, 0) != -last {
    panic("wrong cost for the end of the chain")
  }
}

// Differences in height make many costs negative, but cancel out around a loop.
fn run_scattered() {
  node_count = 200_000
  var rng = random.new(1)
  heights = List.filled_by(node_count, _ => rng.below(10_000))
  graph = Graph(node_count, List.filled_by(5 * node_count, id => {
    (from, to) = (id / 5, rng.below(node_count))
    Edge { from, to, cost: rng.below(1000) + heights[to] - heights[from] }
  }))

  offsets = Offsets(graph)
  adjusted = timed("scattered", max_time, () => offsets.adjusted_graph())
  for id, edge in graph.edges {
    if adjusted.edges[id] != (Edge { ..edge, cost: Int(offsets.adjusted_cost(id)) }) {
      panic("edge {id} is wrong")
    }
  }
}

fn main() {
  run_chain()
  run_scattered()
}
