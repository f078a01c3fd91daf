import ./model { plain_best, plain_costs }
import ./samples { SmallEdges, SmallNode, graph_of, small_graph }

test "a saving travels just one edge in a round, whatever order the nodes are scanned in" {
  graph = graph_of(3, [(0, 1, -3), (1, 2, 1)])
  starts: List<Int> = if each(true, false) { [0, 1] } else { [1, 0] }
  expect Rounds(graph, starts, 1).histories[2].falls == [Fall { cost: 1, edge_count: 1, via: 1 }]
}

test "a node keeps only the best offer of each round" {
  graph = graph_of(2, [(0, 1, 5), (0, 1, 3), (0, 1, 3), (0, 1, 4)])
  expect Rounds(graph, [0], 9).histories[1].falls == [Fall { cost: 3, edge_count: 1, via: 1 }]
}

test "the search stops once no cost falls" {
  graph = graph_of(2, [(0, 1, -5), (1, 0, 5)])
  expect Rounds(graph, [0], 1 << 50).histories.map(history => history.falls.size) == [1, 1]
}

test "each limit gets the textbook's cost" (edges: SmallEdges, starts: List<SmallNode>) {
  (graph, limit) = (small_graph(edges), 12)
  rows = plain_costs(graph, starts, limit)
  for node, history in Rounds(graph, starts, limit).histories {
    for smaller in 0..=limit {
      best = history.best_within(smaller).map(fall => (fall.edge_count, fall.cost))
      expect best == plain_best(rows, node, smaller)
    }
  }
}
