// Runs large graphs through the search with a limit, checks the answers and prints the times.
import bellman { Edge, Graph, LimitedWalks, Paths }
import ./support/shapes { chain_graph, scattered_graph }
import ./support/timing { timed }

const million = 1_000_000

// Each search should take a fraction of this. One that took the limit times the nodes would take
// hours.
const max_time = 10s

fn search(name: Str, graph: Graph, limit: Size) -> LimitedWalks {
  timed("{name}, limit {limit}", max_time, () => LimitedWalks(graph, [0], limit))
}

// Every round is needed, but only one cost falls in each.
fn run_chain() {
  last = million - 1
  graph = chain_graph(million)
  long = search("chain", graph, million)
  if long.label(last) != :within(-last) or long.walk_to(last)?.edges.size != last {
    panic("wrong answer for the end of the chain")
  }

  short = search("chain", graph, 10)
  if short.label(last) != :too_far(last) or not short.trade_off(last).is_empty() {
    panic("the end of the chain isn't too far")
  }
}

// One cost falls in every round, while all the others were settled in the first.
fn run_star_with_loop() {
  spokes = List.filled_by(million - 1, i => Edge { from: 0, to: i + 1, cost: 0 })
  graph = Graph(million, spokes + [Edge { from: 1, to: 1, cost: -1 }])
  walks = search("star with a loop", graph, million)
  if walks.label(1) != :within(1 - million) or walks.trade_off(2) != [(1, 0)] {
    panic("wrong answer for the star")
  }
}

// Costs stop falling after a few dozen rounds.
fn run_scattered() {
  graph = scattered_graph(200_000)
  walks = search("scattered", graph, million)
  paths = Paths(graph, [0])
  for node in 0..graph.node_count {
    if walks.walk_to(node)?.cost != paths.path_to(node)?.cost { panic("wrong cost for {node}") }
  }
}

fn main() {
  run_chain()
  run_star_with_loop()
  run_scattered()
}
