// What callers are promised about offsets, beyond the claims of each call.
part of offsets

// These three hold for any offsets, even if the adjusted graph is refused. They speak of walks in
// the first graph, and of the adjusted costs that `adjusted_cost` gives.

// A graph that has offsets has no negative loop anywhere.
pub proof fn offsets_rule_out_loops(offsets: Offsets, walk: Walk) {
  claim not offsets.graph.has_negative_loop(walk)

  if offsets.graph.has_walk(walk) { only_the_ends_count(offsets, walk) }
}

// Applying the offsets never changes which of two walks between the same nodes is cheaper, or by
// how much.
pub proof fn cheapest_stays_cheapest(offsets: Offsets, a: Walk, b: Walk) {
  require offsets.graph.has_walk(a), offsets.graph.has_walk(b)
  require a.start() == b.start(), a.end() == b.end()
  claim offsets.total(a.edges) - offsets.total(b.edges) == a.cost - b.cost

  // One walk is shifted by an amount that depends only on its ends.
  only_the_ends_count(offsets, a)

  // The other has the same ends, so it's shifted by the same amount.
  only_the_ends_count(offsets, b)
}

// `original_cost` turns the total of any walk's adjusted costs back into that walk's own cost.
pub proof fn every_walk_converts_back(offsets: Offsets, walk: Walk, total: i128) {
  require offsets.graph.has_walk(walk), total == offsets.total(walk.edges)
  claim offsets.original_cost(walk.start(), walk.end(), total) == walk.cost

  only_the_ends_count(offsets, walk)
}

// These three need the adjusted graph. They speak of walks in it, which are what a search of it
// returns.

// The same edge ids make a walk in both graphs, through the same nodes, or else in neither.
pub proof fn walks_carry_over(offsets: Offsets, adjusted: Graph, start: Int, ids: [Size]) {
  require offsets.is_adjusted_graph(adjusted)
  claim adjusted.walk(start, ids)?.nodes == offsets.graph.walk(start, ids)?.nodes
}

// This adds to `every_walk_converts_back` that a walk in the adjusted graph has just that total as
// its `cost`. So the cost that a search reports can go straight to `original_cost`.
pub proof fn adjusted_walks_convert_back(offsets: Offsets, adjusted: Graph, walk: Walk) {
  require offsets.is_adjusted_graph(adjusted), adjusted.has_walk(walk)
  claim walk.cost == offsets.total(walk.edges)
  claim offsets.original_cost(walk.start(), walk.end(), walk.cost)
    == offsets.graph.total(walk.edges)

  is_walk_in_both(offsets, adjusted, walk)
  every_walk_converts_back(offsets, offsets.at_real_cost(walk), walk.cost)
}

// This adds to `cheapest_stays_cheapest` that the adjusted graph ranks its own walks in the same
// way. So whatever finds a cheapest walk between two nodes there has found one in the first graph.
pub proof fn adjusted_graph_misleads_no_search(
  offsets: Offsets,
  adjusted: Graph,
  a: Walk,
  b: Walk,
) {
  require offsets.is_adjusted_graph(adjusted), adjusted.has_walk(a), adjusted.has_walk(b)
  require a.start() == b.start(), a.end() == b.end()
  claim offsets.graph.total(a.edges) - offsets.graph.total(b.edges) == a.cost - b.cost

  // Each is a walk in the first graph too, at its real cost.
  is_walk_in_both(offsets, adjusted, a)
  is_walk_in_both(offsets, adjusted, b)
  cheapest_stays_cheapest(offsets, offsets.at_real_cost(a), offsets.at_real_cost(b))
}
