// Makes the adjusted graphs of large graphs, checks them and prints the times.
import bellman { Edge, Offsets, Paths }
import ./support/shapes { chain_graph, scattered_graph }
import ./support/timing { timed }

const million = 1_000_000

// Making one should take a fraction of this. In quadratic time it would take many minutes.
const max_time = 10s

fn run_chain() {
  last = million - 1
  offsets = Offsets(chain_graph(million))
  adjusted = timed("chain", max_time, () => offsets.adjusted_graph())
  if adjusted.edges.size != last or adjusted.edges.any(edge => edge.cost != 0) {
    panic("wrong edges for the chain")
  }

  if Paths(adjusted, [0]).label(last) != :finite(0) or offsets.original_cost(0, last, 0) != -last {
    panic("wrong cost for the end of the chain")
  }
}

fn run_scattered() {
  graph = scattered_graph(200_000)
  offsets = Offsets(graph)
  adjusted = timed("scattered", max_time, () => offsets.adjusted_graph())
  for id, edge in graph.edges {
    if adjusted.edges[id] != (Edge { ..edge, cost: Int(offsets.adjusted_cost(id)) }) {
      panic("edge {id} is wrong")
    }
  }
}

fn main() {
  run_chain()
  run_scattered()
}
