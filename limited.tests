import sim
import ./model { plain_best, plain_costs, plain_limited_label, plain_trade_off }
import ./paths { Paths }
import ./samples {
  ExtremeEdges, SmallEdges, SmallNode, extreme_graph, graph_of, panics, small_graph, steep_graph,
  winding_graph,
}

fn detours() -> Graph {
  graph_of(5, [(0, 3, 10), (0, 1, 4), (1, 3, 3), (1, 2, -2), (2, 3, 1)])
}

test "each extra edge buys a cheaper detour" {
  walks = LimitedWalks(detours(), [0], 3)
  expect walks.label(3) == :within(3) and walks.walk_to(3)?.edges == [1, 3, 4]
  expect walks.label_within(3, 2) == :within(7) and walks.walk_within(3, 2)?.edges == [1, 2]
  expect walks.label_within(2, 1) == :too_far(2) and walks.walk_within(2, 1) is none
  expect walks.label_within(0, 0) == :within(0) and walks.label_within(3, 0) == :too_far(1)
  expect walks.walk_within(0, 0) == Walk { nodes: [0], edges: [], cost: 0 }
  expect walks.label_within(4, each(0..4)) == :unreachable and walks.walk_to(4) is none
  expect walks.trade_off(3) == [(1, 10), (2, 7), (3, 3)] and walks.trade_off(4).is_empty()
}

test "a negative loop is taken as often as the limit allows" {
  graph = graph_of(3, [(0, 1, 2), (1, 0, -5), (1, 2, 1)])
  walks = LimitedWalks(graph, [0], 5)
  expect walks.label(1) == :within(-4) and walks.label(2) == :within(0)
  expect walks.walk_to(1)?.edges == [0, 1, 0, 1, 0] and walks.walk_to(2)?.edges == [0, 1, 0, 2]
  expect walks.trade_off(0) == [(0, 0), (2, -3), (4, -6)]
  expect Paths(graph, [0]).label(each(0..3)) == :unbounded
}

test "a loop at the start is taken with whatever edges the rest of the walk leaves" {
  walks = LimitedWalks(graph_of(3, [(0, 0, -1), (0, 1, 5), (1, 2, 5)]), [0], 4)
  expect walks.label(2) == :within(8) and walks.walk_to(2)?.edges == [0, 0, 1, 2]
  expect walks.trade_off(2) == [(2, 10), (3, 9), (4, 8)]
  expect List.filled_by(3, node => walks.label_within(node, 1))
    == [:within(-1), :within(5), :too_far(2)]
}

test "a loop that adds up to nothing is never taken" {
  graph = graph_of(3, [(0, 1, 0), (1, 0, 0), (1, 2, 5), (0, 2, 5)])
  walks = LimitedWalks(graph, [0], 1_000_000)
  expect walks.label(2) == :within(5) and walks.label(0) == :within(0)
  expect walks.walk_to(2)?.edges == [3] and walks.walk_to(0)?.edges.size == 0
  expect walks.trade_off(2) == [(1, 5)]
}

test "the best start depends on the limit" {
  graph = graph_of(3, [(0, 1, -3), (1, 2, 1)])
  walks = LimitedWalks(graph, [0, 1, 1], 2)
  expect walks.label(2) == :within(-2) and walks.label_within(2, 1) == :within(1)
  expect walks.walk_to(2)?.edges == [0, 1]
  expect walks.walk_within(2, 1) == Walk { nodes: [1, 2], edges: [1], cost: 1 }
  expect walks.trade_off(1) == [(0, 0), (1, -3)]
  expect LimitedWalks(graph, [], 2).label(each(0..3)) == :unreachable
}

test "a round trip takes the best of several negative loops" {
  rebates = Map.of_pairs([((3, 4), -110), ((10, 11), -800), ((20, 21), -4900)])
  var edges = List<(Int, Int, Int)>()
  for from in 0..30 {
    for to in 0..30 {
      if from != to { edges.push((from, to, rebates.get((from, to)) else 100)) }
    }
  }

  walks = LimitedWalks(graph_of(30, edges), [0], 5)
  expect walks.walk_within(0, 4)?.nodes == [0, 20, 21, 0]
  expect walks.trade_off(0) == [(0, 0), (3, -4700), (5, -9500)]
}

test "a million laps of the lowest cost add up exactly" {
  walks = LimitedWalks(graph_of(1, [(0, 0, Int.min_value())]), [0], 1_000_000)
  expect walks.label(0) == :within(-9223372036854775808000000)
  walk = try walks.walk_to(0)
  expect walk.edges.size == 1_000_000 and walk.cost == -9223372036854775808000000
}

test "a limit has to be from 0 to a million" {
  limit = each(-1, 1_000_001, Int.min_value(), Int.max_value())
  expect LimitedWalks(detours(), [0], limit) fails BadLimit(refusal) and refusal.limit == limit
  expect LimitedWalks(graph_of(0, []), [], each(0, 1_000_000)) succeeds
}

expect "{BadLimit { limit: -1 }}" == "a limit on edges has to be from 0 to 1,000,000, and -1 isn't"

test "a bad start is refused before a bad limit" {
  expect LimitedWalks(detours(), [5], each(3, -1)) fails NoSuchNode { node: 5, node_count: 5 }
}

test "asking beyond the search's limit panics, as asking about a missing node does" {
  walks = LimitedWalks(detours(), [0], 3)
  (node, limit) = each((0, -1), (0, 4), (4, 4), (-1, 3), (5, 3))
  sim.allow_panics(2)
  expect panics(() => { _ = walks.label_within(node, limit) })
  expect panics(() => { _ = walks.walk_within(node, limit) })
  expect not panics(() => { _ = walks.label_within(4, 3) })
}

// Every smaller limit is checked too, against both the textbook and a fresh search.
fn expect_textbook_answers(graph: Graph, starts: [Int], limit: Size) {
  rows = plain_costs(graph, starts, max(limit, graph.node_count))
  walks = LimitedWalks(graph, starts, limit)
  for smaller in 0..=limit {
    fresh = LimitedWalks(graph, starts, smaller)
    for node in 0..graph.node_count {
      expect walks.label_within(node, smaller) == plain_limited_label(rows, node, smaller)
      expect walks.label_within(node, smaller) == fresh.label(node)
      expect fresh.trade_off(node) == plain_trade_off(rows, node, smaller)
      found = walks.walk_within(node, smaller)
      expect found == fresh.walk_to(node)
      expect found.map(walk => (walk.edges.size, walk.cost)) == plain_best(rows, node, smaller)
      if found is some(walk) {
        expect graph.walk(walk.start(), walk.edges) == walk
        expect starts.has(walk.start()) and walk.end() == node
      }
    }
  }
}

type SmallLimit = Int where 0 <= it <= 15

test "small graphs get the textbook's answers" (
  edges: SmallEdges,
  starts: List<SmallNode>,
  limit: SmallLimit,
) {
  expect_textbook_answers(small_graph(edges), starts, limit)
}

test "extreme costs get the textbook's answers" (edges: ExtremeEdges, limit: SmallLimit) {
  expect_textbook_answers(extreme_graph(edges), [0], limit)
}

test "winding and steep graphs get the textbook's answers" (seed: u64, limit: SmallLimit) {
  for graph in [winding_graph(seed), steep_graph(seed)] {
    expect_textbook_answers(graph, [0, graph.node_count / 2], limit)
  }
}

test "the two searches never contradict each other" (seed: u64, limit: SmallLimit) {
  graph = winding_graph(seed)
  starts = [0, graph.node_count / 2]
  paths = Paths(graph, starts)
  short = LimitedWalks(graph, starts, limit)
  long = LimitedWalks(graph, starts, graph.node_count - 1)
  for node in 0..graph.node_count {
    expect (paths.label(node) is :unreachable) == (short.label(node) is :unreachable)
    :finite(lowest) = paths.label(node) else continue
    if short.label(node) is :within(cost) { expect cost >= lowest }
    expect long.label(node) == :within(lowest)
  }
}
