// Node offsets that make every cost nonnegative, as in Johnson's algorithm.
import ./graph { Edge, Graph, Walk, total_is_bounded }
import ./paths { Paths }

// Applying them adds the offset of the node that an edge leaves to its cost, and subtracts the
// offset of the node that it enters.
pub type Offsets { pub readonly graph: Graph, values: List<i128> }
  claim @values.size == @graph.node_count
  claim every edge in @graph.edges { edge.cost + @values[edge.from] - @values[edge.to] >= 0 }
  claim every node, value in @values { is_lowest_cost(@graph, node, value) }

// Offsets cancel out around a loop, so none could make all of this negative one's costs
// nonnegative.
pub data NoOffsets { cycle: Walk }

NoOffsets is Shown {
  fn text(self) -> Text {
    "no offsets exist, since a loop through node {@cycle.start()} costs {@cycle.cost}"
  }
}

// The edge with this id has an adjusted cost that's too large for an Int, so no graph can hold it.
pub data CostTooLarge { id: Size, cost: i128 }

CostTooLarge is Shown {
  fn text(self) -> Text {
    "edge {@id} has an adjusted cost of {@cost}, which doesn't fit an Int"
  }
}

// Searches from every node at once, and takes each node's cost as its offset.
pub fn Offsets.new(graph: Graph) -> Offsets fails NoOffsets {
  claim never panics
  claim terminates
  claim if succeeds { identical(result.graph, graph) }
  claim if fails refusal {
    graph.has_negative_loop(refusal.cycle) and refusal.cycle.leaves_no_node_twice()
  }

  paths = Paths(graph, List.filled_by(graph.node_count, node => node)) catch _ { never }
  var values = List<i128>()
  for node in 0..graph.node_count {
    invariant values.size == node and every i in 0..node { paths.label(i) == :finite(values[i]) }
    invariant every i in 0..node { is_lowest_cost(graph, i, values[i]) }

    if paths.loop_behind(node) is some(found) { fail NoOffsets { cycle: found.cycle } }
    :finite(cost) = paths.label(node) else never
    proof label_is_lowest(paths, node, cost)
    values.push(cost)
  }

  Offsets { graph, values }
}

// A node's offset is the lowest cost of a walk to it from anywhere.
pub fn Offsets.at(self, node: Int) -> i128 {
  require @graph.has_node(node)
  claim never panics
  claim terminates
  claim is_lowest_cost(@graph, node, result)
  claim -(1 << 120) <= result <= 0
  claim if every edge in @graph.edges { edge.cost >= 0 } { result == 0 }

  // A walk with no edges gets there for nothing.
  prove @graph.has_walk(Walk { nodes: [node], edges: [], cost: 0 })
  prove every walk: Walk {
    if @graph.has_walk(walk) { -(1 << 120) <= walk.cost }
  } by {
    total_is_bounded(@graph, walk.edges)
  }

  @values[node]
}

// Returns the cost of the edge with this id, once the offsets are applied.
pub fn Offsets.adjusted_cost(self, id: Int) -> i128 {
  require 0 <= id < @graph.edges.size
  claim never panics
  claim terminates
  claim result >= 0
  claim result == @exact_cost(id)

  edge = @graph.edges[id]
  @at(edge.from) - @at(edge.to) + edge.cost
}

// Makes a graph with the same nodes and edges, in which each edge has its adjusted cost. Fails at
// the first edge whose adjusted cost doesn't fit an Int.
pub fn Offsets.adjusted_graph(self) -> Graph fails CostTooLarge {
  claim never panics
  claim terminates
  claim succeeds == @costs_fit_below(@graph.edges.size)
  claim if succeeds { @adjust_to(result) }
  claim if succeeds {
    every edge in result.edges { edge.cost >= 0 }
  }

  claim if fails refusal {
    refusal.id < @graph.edges.size
      and refusal.cost == @exact_cost(refusal.id)
      and refusal.cost > Int.max_value()
      and @costs_fit_below(refusal.id)
  }

  var edges = List<Edge>()
  for id, edge in @graph.edges {
    cost = @adjusted_cost(id)
    if cost > Int.max_value() { fail CostTooLarge { id, cost } }
    edges.push(Edge { ..edge, cost: Int(cost) })
  }

  Graph(@graph.node_count, edges) catch _ { never }
}

// Turns the sum of the adjusted costs along a walk back into that walk's own cost. The answer has
// to fit an i128, as it does for the total of any walk between these nodes.
pub fn Offsets.original_cost(self, from: Int, to: Int, adjusted_total: i128) -> i128 {
  require @graph.has_node(from), @graph.has_node(to)
  require adjusted_total.checked_add(@at(to) - @at(from)) is not none
  claim never panics
  claim terminates
  claim every walk: Walk {
    if @graph.has_walk(walk) and walk.start() == from and walk.end() == to {
      (result == walk.cost) == (adjusted_total == @total(walk.edges))
    }
  }

  prove every walk: Walk {
    if @graph.has_walk(walk) {
      @total(walk.edges) == walk.cost + @values[walk.start()] - @values[walk.end()]
    }
  } by {
    only_the_ends_count(self, walk)
  }

  // The offsets are subtracted first, since either one alone could take the total out of range.
  adjusted_total + (@at(to) - @at(from))
}

// Whether some walk gets to a node at this cost, and none for less, wherever it starts.
pub spec fn is_lowest_cost(graph: Graph, node: Int, cost: Int) -> Bool {
  opaque
  (any walk: Walk {
    graph.has_walk(walk) and walk.end() == node and walk.cost == cost
  })
    and every walk: Walk {
      if graph.has_walk(walk) and walk.end() == node { cost <= walk.cost }
    }
}

// The sum of the adjusted costs of the edges with these ids.
pub spec fn Offsets.total(self, ids: [Size]) -> Int { ids.sum(id => @exact_cost(id)) }

spec fn Offsets.exact_cost(self, id: Int) -> Int {
  edge = @graph.edges.get(id) else return 0
  edge.cost + @values[edge.from] - @values[edge.to]
}

// Whether the adjusted cost of every edge with a lower id than this fits an Int.
pub spec fn Offsets.costs_fit_below(self, end: Int) -> Bool {
  every id in 0..end { @exact_cost(id) <= Int.max_value() }
}

// Whether a graph has the same nodes and edges as the offsets' own, at their adjusted costs.
pub spec fn Offsets.adjust_to(self, adjusted: Graph) -> Bool {
  adjusted.node_count == @graph.node_count
    and adjusted.edges.size == @graph.edges.size
    and every id, edge in adjusted.edges { @adjust_edge_to(id, edge) }
}

spec fn Offsets.adjust_edge_to(self, id: Int, edge: Edge) -> Bool {
  @graph.joins(id, edge.from, edge.to) and edge.cost == @exact_cost(id)
}

// Applying the offsets never changes which of two walks between the same nodes is cheaper, or by
// how much.
pub proof fn cheapest_stays_cheapest(offsets: Offsets, a: Walk, b: Walk) {
  require offsets.graph.has_walk(a), offsets.graph.has_walk(b)
  require a.start() == b.start(), a.end() == b.end()
  claim offsets.total(a.edges) - offsets.total(b.edges) == a.cost - b.cost

  // One walk is shifted by an amount that depends only on its ends.
  only_the_ends_count(offsets, a)

  // The other has the same ends, so it's shifted by the same amount.
  only_the_ends_count(offsets, b)
}

// No walk's total is beyond the limit of `original_cost`.
pub proof fn every_walk_converts_back(offsets: Offsets, walk: Walk, total: i128) {
  require offsets.graph.has_walk(walk), total == offsets.total(walk.edges)
  claim offsets.original_cost(walk.start(), walk.end(), total) == walk.cost

  only_the_ends_count(offsets, walk)
}

// The same edge ids make a walk in both graphs, through the same nodes, or else in neither.
pub proof fn walks_carry_over(offsets: Offsets, adjusted: Graph, start: Int, ids: [Size]) {
  require offsets.adjust_to(adjusted)
  claim adjusted.walk(start, ids)?.nodes == offsets.graph.walk(start, ids)?.nodes
}

// The cost of a walk in the adjusted graph turns back into what its edges cost in the first graph.
pub proof fn adjusted_walks_convert_back(offsets: Offsets, adjusted: Graph, walk: Walk) {
  require offsets.adjust_to(adjusted), adjusted.has_walk(walk)
  claim walk.cost == offsets.total(walk.edges)
  claim offsets.original_cost(walk.start(), walk.end(), walk.cost)
    == offsets.graph.total(walk.edges)

  total_is_bounded(offsets.graph, walk.edges)
  spec real = Walk { ..walk, cost: offsets.graph.total(walk.edges) }
  every_walk_converts_back(offsets, real, walk.cost)
}

// A walk is cheaper than another with the same ends by just as much in either graph. So whatever
// finds a cheapest walk in the adjusted graph has found one in the first.
pub proof fn adjusted_graph_misleads_no_search(
  offsets: Offsets,
  adjusted: Graph,
  a: Walk,
  b: Walk,
) {
  require offsets.adjust_to(adjusted), adjusted.has_walk(a), adjusted.has_walk(b)
  require a.start() == b.start(), a.end() == b.end()
  claim offsets.graph.total(a.edges) - offsets.graph.total(b.edges) == a.cost - b.cost

  adjusted_walks_convert_back(offsets, adjusted, a)
  adjusted_walks_convert_back(offsets, adjusted, b)
}

// A graph that has offsets has no negative loop anywhere.
pub proof fn offsets_rule_out_loops(offsets: Offsets, walk: Walk) {
  claim not offsets.graph.has_negative_loop(walk)

  if offsets.graph.has_walk(walk) { only_the_ends_count(offsets, walk) }
}

// The offset of each node along the way is subtracted once and added once.
proof fn only_the_ends_count(offsets: Offsets, walk: Walk) {
  require offsets.graph.has_walk(walk)
  claim offsets.total(walk.edges)
    == walk.cost + offsets.values[walk.start()] - offsets.values[walk.end()]

  prove every i in 0..=walk.edges.size {
    offsets.total(walk.edges[..i])
      == offsets.graph.total(walk.edges[..i])
        + offsets.values[walk.start()]
        - offsets.values[walk.nodes[i]]
  }
}

// If every node is a start, every walk is a route.
proof fn label_is_lowest(paths: Paths, node: Int, cost: i128) {
  require every start in 0..paths.graph.node_count { paths.starts.has(start) }
  require paths.graph.has_node(node), paths.label(node) == :finite(cost)
  claim is_lowest_cost(paths.graph, node, cost)

  prove paths.path_to(node) is some(path) and paths.is_route(path, node) and path.cost == cost
}
