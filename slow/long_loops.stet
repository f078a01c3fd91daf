// Shows what a large limit costs when a negative loop is in reach. Each of 30 currencies can be
// traded for every other, at a profit, so every cost falls in every round.
import bellman { Edge, Graph, LimitedWalks }
import /test/support/timing { timed }

const currency_count = 30

fn main() {
  var edges = List<Edge>()
  for from in 0..currency_count {
    for to in 0..currency_count {
      if from != to { edges.push(Edge { from, to, cost: -1 }) }
    }
  }

  graph = Graph(currency_count, edges)
  for limit in [1000, 1_000_000] {
    walks = timed("limit {limit}", max_time: none, () => LimitedWalks(graph, [0], limit))
    if walks.label(0) != :within(-limit) { panic("wrong label") }
  }
}
