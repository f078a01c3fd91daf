// Runs large graphs through the search with a limit, checks the answers and prints the times.
import bellman { Edge, Graph, LimitedWalks, Paths }
import random
import ./support/timing { timed }

const million = 1_000_000

// Each search should take a fraction of this. One that took the limit times the nodes would take
// hours.
const max_time = 10s

fn search(name: Str, graph: Graph, limit: Size) -> LimitedWalks {
  timed("{name}, limit {limit}", max_time, () => LimitedWalks(graph, [0], limit))
}

// Every round is needed, but only one cost falls in each.
fn run_chain() {
  last = million - 1
  graph = Graph(million, List.filled_by(last, from => Edge { from, to: from + 1, cost: -1 }))
  long = search("chain", graph, million)
  if long.label(last) != :within(-last) or long.walk_to(last)?.edges.size != last {
    panic("wrong answer for the end of the chain")
  }

  short = search("chain", graph, 10)
  if short.label(last) != :too_far(last) or not short.trade_off(last).is_empty() {
    panic("the end of the chain isn't too far")
  }
}

// One cost falls in every round, while all the others were settled in the first.
fn run_star_with_loop() {
  spokes = List.filled_by(million - 1, i => Edge { from: 0, to: i + 1, cost: 0 })
  graph = Graph(million, spokes + [Edge { from: 1, to: 1, cost: -1 }])
  walks = search("star with a loop", graph, million)
  if walks.label(1) != :within(1 - million) or walks.trade_off(2) != [(1, 0)] {
    panic("wrong answer for the star")
  }
}

// Costs stop falling after a few dozen rounds. Differences in height make many of them negative.
fn run_scattered() {
  node_count = 200_000
  var rng = random.new(1)
  heights = List.filled_by(node_count, _ => rng.below(10_000))
  graph = Graph(node_count, List.filled_by(5 * node_count, id => {
    (from, to) = (id / 5, rng.below(node_count))
    Edge { from, to, cost: rng.below(1000) + heights[to] - heights[from] }
  }))

  walks = search("scattered", graph, million)
  paths = Paths(graph, [0])
  for node in 0..node_count {
    if walks.walk_to(node)?.cost != paths.path_to(node)?.cost { panic("wrong cost for {node}") }
  }
}

fn main() {
  run_chain()
  run_star_with_loop()
  run_scattered()
}
