import runtime
import sim
import tasks
import ./limited { LimitedWalks }
import ./model { plain_labels, plain_offsets }
import ./samples {
  ExtremeEdges, SmallEdges, extreme_graph, graph_of, panics, small_graph, steep_graph,
  winding_graph,
}

test "offsets lift the negative costs, and can be undone" {
  offsets = Offsets(graph_of(4, [(0, 1, 2), (0, 2, 5), (2, 1, -4), (1, 3, 1)]))
  expect List.filled_by(4, node => offsets.at(node)) == [0, -4, 0, -3]
  expect List.filled_by(4, id => offsets.adjusted_cost(id)) == [6, 5, 0, 0]
  expect offsets.original_cost(0, 3, 5) == 2
}

test "a negative loop anywhere rules out offsets" {
  refusal = NoOffsets { cycle: Walk { nodes: [2, 2], edges: [1], cost: -1 } }
  expect Offsets(graph_of(3, [(0, 1, 3), (2, 2, -1)])) fails refusal
  expect "{refusal}" == "no offsets exist, since a loop through node 2 costs -1"
}

test "a negative loop that a search doesn't reach still rules out offsets" {
  graph = graph_of(3, [(0, 0, -1), (0, 1, 5), (1, 2, 5)])
  paths = Paths(graph, [1])
  expect List.filled_by(3, node => paths.label(node)) == [:unreachable, :finite(0), :finite(5)]
  expect paths.blamed_loops().is_empty()
  expect Offsets(graph) fails NoOffsets { cycle: Walk { nodes: [0, 0], edges: [0], cost: -1 } }
}

expect Offsets(graph_of(0, [])) succeeds

test "offsets and adjusted costs may be too large for an Int" {
  (low, high) = (Int.min_value(), Int.max_value())
  offsets = Offsets(graph_of(3, [(0, 1, low), (1, 2, low), (0, 2, high)]))
  expect offsets.at(2) == 2 * i128(low) and offsets.adjusted_cost(2) == high - 2 * i128(low)
}

test "a total converts back whenever the answer fits an i128" {
  (low, high) = (i128.min_value(), i128.max_value())
  offsets = Offsets(graph_of(2, [(0, 1, -4)]))
  expect offsets.original_cost(1, 0, high - 4) == high
  expect offsets.original_cost(0, 1, low + 4) == low
  expect offsets.original_cost(1, 1, high) == high and offsets.original_cost(1, 1, low) == low
}

test "a total is refused by the `require` if the answer wouldn't fit" {
  sim.allow_panics(1)
  offsets = Offsets(graph_of(2, [(0, 1, -4)]))
  (from, to, total) =
    each((1, 0, i128.max_value()), (1, 0, i128.max_value() - 3), (0, 1, i128.min_value() + 3))
  expect tasks.isolated(() => offsets.original_cost(from, to, total)) fails tasks.StopReport { .. }
  expect runtime.last_stop() is some(stop) and stop.kind == "Requires"
}

fn hills() -> Graph {
  graph_of(5, [(0, 1, 6), (0, 2, 9), (2, 1, -5), (1, 3, 2), (3, 4, -3), (4, 3, 4)])
}

// Each edge is written as (from, to, cost).
fn edges_of(graph: Graph) -> List<(Int, Int, Int)> {
  graph.edges.map(edge => (edge.from, edge.to, edge.cost))
}

test "the adjusted graph has the adjusted costs, and leaves the first graph as it was" {
  graph = hills()
  offsets = Offsets(graph)
  adjusted = offsets.adjusted_graph()
  expect adjusted.node_count == 5
  expect edges_of(adjusted) == [(0, 1, 11), (0, 2, 9), (2, 1, 0), (1, 3, 0), (3, 4, 0), (4, 3, 1)]
  expect graph.edges[2].cost == -5 and offsets.graph.edges[2].cost == -5 and offsets.at(4) == -6
}

test "a path in the adjusted graph turns back into its real cost" {
  offsets = Offsets(hills())
  paths = Paths(offsets.adjusted_graph(), [0])
  expect paths.label(4) == :finite(9) and paths.path_to(4)?.edges == [1, 2, 3, 4]
  expect offsets.original_cost(0, 4, 9) == 3 and hills().walk(0, [1, 2, 3, 4])?.cost == 3
}

test "the adjusted graph can be searched with a limit" {
  offsets = Offsets(hills())
  walks = LimitedWalks(offsets.adjusted_graph(), [0], 3)
  expect walks.label(4) == :within(11) and walks.walk_to(4)?.edges == [0, 3, 4]
  expect offsets.original_cost(0, 4, 11) == 5
  expect walks.label_within(4, 2) == :too_far(3)
}

test "from several starts, the adjusted graph's cheapest path may not really be the cheapest" {
  graph = graph_of(4, [(0, 2, 1), (1, 2, 3), (3, 1, -5)])
  offsets = Offsets(graph)
  expect List.filled_by(4, node => offsets.at(node)) == [0, -5, -2, 0]
  expect List.filled_by(3, id => offsets.adjusted_cost(id)) == [3, 0, 0]
  expect Paths(graph, [0, 1]).path_to(2) == Walk { nodes: [0, 2], edges: [0], cost: 1 }

  adjusted = offsets.adjusted_graph()
  expect Paths(adjusted, [0, 1]).path_to(2) == Walk { nodes: [1, 2], edges: [1], cost: 0 }
  expect offsets.original_cost(1, 2, 0) == 3
}

test "adjusting a second time changes nothing" {
  adjusted = Offsets(hills()).adjusted_graph()
  offsets = Offsets(adjusted)
  expect List.filled_by(5, node => offsets.at(node)) == [0, 0, 0, 0, 0]
  expect edges_of(offsets.adjusted_graph()) == edges_of(adjusted)
}

test "parallel edges, edges from a node to itself and untouched nodes all stay" {
  adjusted = Offsets(graph_of(3, [(0, 1, -2), (0, 1, 5), (1, 1, 3), (1, 0, 2)])).adjusted_graph()
  expect edges_of(adjusted) == [(0, 1, 0), (0, 1, 7), (1, 1, 3), (1, 0, 0)]
  expect adjusted.node_count == 3 and Paths(adjusted, [0]).label(2) == :unreachable
}

test "a graph with no negative cost is its own adjusted graph" {
  adjusted = Offsets(graph_of(3, [(0, 1, 3), (1, 2, 0), (2, 0, 7)])).adjusted_graph()
  expect adjusted.node_count == 3 and edges_of(adjusted) == [(0, 1, 3), (1, 2, 0), (2, 0, 7)]

  empty = Offsets(graph_of(0, [])).adjusted_graph()
  expect empty.node_count == 0 and empty.edges.is_empty()
}

test "only the adjusted costs have to fit an Int, and not the offsets or the totals" {
  (low, high) = (Int.min_value(), Int.max_value())
  offsets = Offsets(graph_of(3, [(0, 1, low), (1, 2, low), (0, 1, -1), (1, 2, -1)]))
  adjusted = offsets.adjusted_graph()
  expect edges_of(adjusted) == [(0, 1, 0), (1, 2, 0), (0, 1, high), (1, 2, high)]
  expect adjusted.walk(0, [2, 3]) is some(walk) and offsets.original_cost(0, 2, walk.cost) == -2
}

test "the first adjusted cost that's too large for an Int is refused" {
  high = Int.max_value()
  offsets = Offsets(graph_of(3, [(0, 1, -1), (0, 1, high), (0, 2, -9), (0, 2, high)]))
  refusal = CostTooLarge { id: 1, cost: i128(high) + 1 }
  expect offsets.adjusted_graph() fails refusal
  expect "{refusal}"
    == "edge 1 has an adjusted cost of 9223372036854775808, which doesn't fit an Int"
  expect offsets.adjusted_cost(3) == i128(high) + 9
}

test "a total converts back even if the adjusted graph is refused" {
  offsets = Offsets(graph_of(2, [(0, 1, -1), (0, 1, Int.max_value())]))
  cost: i128 = 1 << 63
  expect offsets.adjusted_graph() fails CostTooLarge { id: 1, cost }
  expect offsets.original_cost(0, 1, cost) == Int.max_value()
}

test "asking for the offset of a missing node, or the cost of a missing edge, panics" {
  offsets = Offsets(graph_of(2, [(0, 1, 3)]))
  (node, id) = each((-1, -1), (2, 1))
  sim.allow_panics(2)
  expect panics(() => { _ = offsets.at(node) })
  expect panics(() => { _ = offsets.adjusted_cost(id) })
}

test "offsets change nothing if no cost is negative" (edges: SmallEdges) {
  graph = small_graph(edges.filter(((_, _, cost)) => cost >= 0))
  offsets = Offsets(graph)
  for node in 0..graph.node_count { expect offsets.at(node) == 0 }
  for id, edge in graph.edges { expect offsets.adjusted_cost(id) == edge.cost }
}

// Expects the textbook's offsets and all that follows from them, or a refusal if it finds none.
fn expect_textbook_answers(graph: Graph) {
  lowest = plain_offsets(graph) else {
    expect Offsets(graph) fails NoOffsets { .. }
    return
  }

  offsets = Offsets(graph)
  for node, offset in lowest { expect offsets.at(node) == offset and offset <= 0 }

  costs = graph.edges.map(edge => edge.cost + lowest[edge.from] - lowest[edge.to])
  for id, edge in graph.edges {
    expect offsets.adjusted_cost(id) == costs[id] and costs[id] >= 0
    expect offsets.original_cost(edge.from, edge.to, costs[id]) == edge.cost
  }

  if costs.find_where(cost => cost >= 1 << 63) is some(id) {
    cost = costs[id]
    expect offsets.adjusted_graph() fails CostTooLarge { id, cost }
    return
  }

  adjusted = offsets.adjusted_graph()
  expected =
    List.filled_by(costs.size, id => { (graph.edges[id].from, graph.edges[id].to, Int(costs[id])) })

  expect adjusted.node_count == graph.node_count and edges_of(adjusted) == expected
  expect edges_of(Offsets(adjusted).adjusted_graph()) == expected
  expect_cheapest_walks(offsets, adjusted)
}

// Both searches find walks in the adjusted graph that are as good in the first graph as its own
// are. With no limit, they cost what the textbook says.
fn expect_cheapest_walks(offsets: Offsets, adjusted: Graph) {
  graph = offsets.graph
  (paths, adjusted_paths) = (Paths(graph, [0]), Paths(adjusted, [0]))
  (walks, adjusted_walks) = (LimitedWalks(graph, [0], 3), LimitedWalks(adjusted, [0], 3))
  for node, label in plain_labels(graph, [0]) {
    found = adjusted_paths.path_to(node)
    if found is some(path) {
      expect label == :finite(offsets.original_cost(0, node, path.cost))
    } else {
      expect label == :unreachable
    }

    expect_as_good(offsets, found, paths.path_to(node))
    expect_as_good(offsets, adjusted_walks.walk_to(node), walks.walk_to(node))
  }
}

fn expect_as_good(offsets: Offsets, adjusted: Walk?, best: Walk?) {
  expect (adjusted is none) == (best is none)
  walk = adjusted else return
  cost = offsets.original_cost(0, walk.end(), walk.cost)
  expect offsets.graph.walk(0, walk.edges) == Walk { ..walk, cost } and best?.cost == cost
}

test "small graphs get the textbook's offsets and adjusted graph" (edges: SmallEdges) {
  expect_textbook_answers(small_graph(edges))
}

test "extreme costs get the textbook's offsets and adjusted graph" (edges: ExtremeEdges) {
  expect_textbook_answers(extreme_graph(edges))

  // Most of those have a negative loop, so this tries just the edges that lead forward too.
  expect_textbook_answers(extreme_graph(edges.filter(((from, to, _)) => from < to)))
}

test "winding graphs get the textbook's offsets and adjusted graph" (seed: u64) {
  expect_textbook_answers(winding_graph(seed))
}

test "steep graphs get the textbook's offsets and adjusted graph" (seed: u64) {
  expect_textbook_answers(steep_graph(seed))
}
