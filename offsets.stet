// Node offsets that make every cost nonnegative, as in Johnson's algorithm.
//
// Each call's own claims are here. The promises that span several calls are in
// promises/offsets.stet, and the steps toward either kind are in proofs/offsets.stet.
part promises/offsets, proofs/offsets

import ./graph { Edge, Graph, Walk, total_is_bounded }
import ./paths { Paths }

// No walk costs less than this, since it has at most 2^56 edges and each costs at least -2^63. That
// comes to -2^119, and this has a bit to spare. It shows that sums of a few offsets fit an i128.
const offset_floor: i128 = -(1 << 120)

// Applying them adds the offset of the node that an edge leaves to its cost, and subtracts the
// offset of the node that it enters.
pub type Offsets { pub readonly graph: Graph, values: List<i128> }
  claim @values.size == @graph.node_count
  claim every edge in @graph.edges { edge.cost + @values[edge.from] - @values[edge.to] >= 0 }
  claim every node, value in @values { is_lowest_cost(@graph, node, value) }

// Offsets cancel out around a loop, so none could make all of this negative one's costs
// nonnegative.
pub data NoOffsets { cycle: Walk }

NoOffsets is Shown {
  fn text(self) -> Text {
    "no offsets exist, since a loop through node {@cycle.start()} costs {@cycle.cost}"
  }
}

// The edge with this id has an adjusted cost that's too large for an Int, so no graph can hold it.
pub data CostTooLarge { id: Size, cost: i128 }

CostTooLarge is Shown {
  fn text(self) -> Text {
    "edge {@id} has an adjusted cost of {@cost}, which doesn't fit an Int"
  }
}

// Searches from every node at once, and takes each node's cost as its offset.
pub fn Offsets.new(graph: Graph) -> Offsets fails NoOffsets {
  claim never panics
  claim terminates
  claim if succeeds { identical(result.graph, graph) }
  claim if fails refusal {
    graph.has_negative_loop(refusal.cycle) and refusal.cycle.leaves_no_node_twice()
  }

  paths = Paths(graph, List.filled_by(graph.node_count, node => node)) catch _ { never }
  var values = List<i128>()
  for node in 0..graph.node_count {
    invariant values.size == node and every i in 0..node { paths.label(i) == :finite(values[i]) }
    invariant every i in 0..node { is_lowest_cost(graph, i, values[i]) }

    if paths.loop_behind(node) is some(found) { fail NoOffsets { cycle: found.cycle } }
    :finite(cost) = paths.label(node) else never
    proof label_is_lowest(paths, node, cost)
    values.push(cost)
  }

  Offsets { graph, values }
}

// A node's offset is the lowest cost of a walk to it from anywhere.
pub fn Offsets.at(self, node: Int) -> i128 {
  require @graph.has_node(node)
  claim never panics
  claim terminates
  claim is_lowest_cost(@graph, node, result)
  claim offset_floor <= result <= 0
  claim if every edge in @graph.edges { edge.cost >= 0 } { result == 0 }

  proof lowest_cost_is_in_range(@graph, node, @values[node])
  @values[node]
}

// Returns the cost of the edge with this id, once the offsets are applied.
pub fn Offsets.adjusted_cost(self, id: Int) -> i128 {
  require 0 <= id < @graph.edges.size
  claim never panics
  claim terminates
  claim result >= 0
  claim result == @exact_cost(id)

  edge = @graph.edges[id]
  @at(edge.from) - @at(edge.to) + edge.cost
}

// Makes a graph with the same nodes and edges, in which each edge has its adjusted cost. Fails at
// the first edge whose adjusted cost doesn't fit an Int.
pub fn Offsets.adjusted_graph(self) -> Graph fails CostTooLarge {
  claim never panics
  claim terminates
  claim succeeds == @costs_fit_below(@graph.edges.size)
  claim if succeeds { @is_adjusted_graph(result) }
  claim if succeeds {
    every edge in result.edges { edge.cost >= 0 }
  }

  claim if fails refusal {
    refusal.id < @graph.edges.size
      and refusal.cost == @exact_cost(refusal.id)
      and refusal.cost > Int.max_value()
      and @costs_fit_below(refusal.id)
  }

  var edges = List<Edge>()
  for id, edge in @graph.edges {
    cost = @adjusted_cost(id)
    if cost > Int.max_value() { fail CostTooLarge { id, cost } }
    edges.push(Edge { ..edge, cost: Int(cost) })
  }

  Graph(@graph.node_count, edges) catch _ { never }
}

// Turns the sum of the adjusted costs along a walk back into that walk's own cost. The answer has
// to fit an i128, as it does for the total of any walk between these nodes.
pub fn Offsets.original_cost(self, from: Int, to: Int, adjusted_total: i128) -> i128 {
  require @graph.has_node(from), @graph.has_node(to)
  require adjusted_total.checked_add(@at(to) - @at(from)) is not none
  claim never panics
  claim terminates
  claim every walk: Walk {
    if @graph.has_walk(walk) and walk.start() == from and walk.end() == to {
      (result == walk.cost) == (adjusted_total == @total(walk.edges))
    }
  }

  proof only_the_ends_ever_count(self)

  // The offsets are subtracted first, since either one alone could take the total out of range.
  adjusted_total + (@at(to) - @at(from))
}

// The claims are written in terms of these definitions.

// Whether some walk gets to a node at this cost, and none for less, wherever it starts.
pub spec fn is_lowest_cost(graph: Graph, node: Int, cost: Int) -> Bool {
  opaque
  (any walk: Walk {
    graph.has_walk(walk) and walk.end() == node and walk.cost == cost
  })
    and every walk: Walk {
      if graph.has_walk(walk) and walk.end() == node { cost <= walk.cost }
    }
}

// The sum of the adjusted costs of the edges with these ids.
pub spec fn Offsets.total(self, ids: [Size]) -> Int { ids.sum(id => @exact_cost(id)) }

spec fn Offsets.exact_cost(self, id: Int) -> Int {
  edge = @graph.edges.get(id) else return 0
  edge.cost + @values[edge.from] - @values[edge.to]
}

// Whether the adjusted cost of every edge with a lower id than this fits an Int.
pub spec fn Offsets.costs_fit_below(self, end: Int) -> Bool {
  every id in 0..end { @exact_cost(id) <= Int.max_value() }
}

// Whether a graph has the same nodes and edges as the offsets' own, at their adjusted costs.
pub spec fn Offsets.is_adjusted_graph(self, adjusted: Graph) -> Bool {
  adjusted.node_count == @graph.node_count
    and adjusted.edges.size == @graph.edges.size
    and every id, edge in adjusted.edges { @is_adjusted_edge(id, edge) }
}

spec fn Offsets.is_adjusted_edge(self, id: Int, edge: Edge) -> Bool {
  @graph.joins(id, edge.from, edge.to) and edge.cost == @exact_cost(id)
}

// The former name of `is_adjusted_graph`. It stays because a caller's own claims may use it.
pub spec fn Offsets.adjust_to(self, adjusted: Graph) -> Bool { @is_adjusted_graph(adjusted) }
