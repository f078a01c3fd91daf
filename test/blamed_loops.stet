// Lists the loops that large searches blame, checks them and prints the times.
import bellman { Edge, Graph, Paths, Walk }
import ./support/timing { timed }

const node_count = 50_000

// Searching and listing should take a small fraction of this. Quadratic time is many times as long.
const max_time = 1s

fn list_loops(name: Str, take edges: List<Edge>) -> List<Walk> {
  graph = Graph(node_count, edges)
  timed(name, max_time, () => Paths(graph, [0]).blamed_loops())
}

// One loop is behind every node.
fn run_ring() {
  edges = List.filled_by(node_count, from => Edge { from, to: (from + 1) % node_count, cost: -1 })
  loops = list_loops("ring", edges)
  if loops.size != 1 or loops[0].edges.size != node_count or loops[0].cost != -node_count {
    panic("wrong loops for the ring")
  }
}

// The even nodes make a long chain. Each odd one hangs off it, with a loop of its own.
fn run_comb() {
  var edges = List<Edge>()
  for from in 0..node_count by 2 {
    edges.push(Edge { from, to: from + 1, cost: 0 })
    edges.push(Edge { from: from + 1, to: from + 1, cost: -1 })
    if from + 2 < node_count { edges.push(Edge { from, to: from + 2, cost: 0 }) }
  }

  beginnings = list_loops("comb", edges).map(cycle => Int(cycle.start()))
  if beginnings != List.filled_by(node_count / 2, i => 2 * i + 1) {
    panic("wrong loops for the comb")
  }
}

fn main() {
  run_ring()
  run_comb()
}
