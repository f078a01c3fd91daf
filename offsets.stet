// Node offsets that make every cost nonnegative, as in Johnson's algorithm.
import ./graph { Graph, Walk }
import ./paths { Paths }

// Applying them adds the offset of the node that an edge leaves to its cost, and subtracts the
// offset of the node that it enters.
pub type Offsets { pub readonly graph: Graph, values: List<i128> }
  claim @values.size == @graph.node_count
  claim every edge in @graph.edges { edge.cost + @values[edge.from] - @values[edge.to] >= 0 }

// Offsets cancel out around a loop, so none could make all of this negative one's costs
// nonnegative.
pub data NoOffsets { cycle: Walk }

NoOffsets is Shown {
  fn text(self) -> Text {
    "no offsets exist, since a loop through node {@cycle.start()} costs {@cycle.cost}"
  }
}

// Each node's offset is the lowest cost of a walk to it from anywhere, so it's never positive.
pub fn Offsets.new(graph: Graph) -> Offsets fails NoOffsets {
  claim if succeeds { identical(result.graph, graph) }
  claim if fails refusal { graph.has_negative_loop(refusal.cycle) }

  paths = Paths(graph, List.filled_by(graph.node_count, node => node)) catch _ { never }
  var values = List<i128>()
  for node in 0..graph.node_count {
    invariant values.size == node and every i in 0..node { paths.label(i) == :finite(values[i]) }

    if paths.loop_behind(node) is some(found) { fail NoOffsets { cycle: found.cycle } }
    :finite(cost) = paths.label(node) else never
    values.push(cost)
  }

  Offsets { graph, values }
}

pub fn Offsets.at(self, node: Int) -> i128 {
  require @graph.has_node(node)

  @values[node]
}

// Returns the cost of the edge with this id, once the offsets are applied.
pub fn Offsets.adjusted_cost(self, id: Int) -> i128 {
  require 0 <= id < @graph.edges.size
  claim result >= 0
  claim result == @exact_cost(id)

  edge = @graph.edges[id]
  @at(edge.from) - @at(edge.to) + edge.cost
}

// Turns the sum of the adjusted costs along a walk back into that walk's own cost.
pub fn Offsets.original_cost(self, from: Int, to: Int, adjusted_total: i128) -> i128 {
  require @graph.has_node(from), @graph.has_node(to)
  claim every walk: Walk {
    if @graph.has_walk(walk) and walk.start() == from and walk.end() == to {
      (result == walk.cost) == (adjusted_total == @total(walk.edges))
    }
  }

  prove every walk: Walk {
    if @graph.has_walk(walk) {
      @total(walk.edges) == walk.cost + @values[walk.start()] - @values[walk.end()]
    }
  } by {
    only_the_ends_count(self, walk)
  }

  adjusted_total - @at(from) + @at(to)
}

// The sum of the adjusted costs of the edges with these ids.
pub spec fn Offsets.total(self, ids: [Size]) -> Int { ids.sum(id => @exact_cost(id)) }

spec fn Offsets.exact_cost(self, id: Int) -> Int {
  edge = @graph.edges.get(id) else return 0
  edge.cost + @values[edge.from] - @values[edge.to]
}

// Applying the offsets never changes which of two walks between the same nodes is cheaper, or by
// how much.
pub proof fn cheapest_stays_cheapest(offsets: Offsets, a: Walk, b: Walk) {
  require offsets.graph.has_walk(a), offsets.graph.has_walk(b)
  require a.start() == b.start(), a.end() == b.end()
  claim offsets.total(a.edges) - offsets.total(b.edges) == a.cost - b.cost

  // One walk is shifted by an amount that depends only on its ends.
  only_the_ends_count(offsets, a)

  // The other has the same ends, so it's shifted by the same amount.
  only_the_ends_count(offsets, b)
}

// A graph that has offsets has no negative loop anywhere.
pub proof fn offsets_rule_out_loops(offsets: Offsets, walk: Walk) {
  claim not offsets.graph.has_negative_loop(walk)

  if offsets.graph.has_walk(walk) { only_the_ends_count(offsets, walk) }
}

// The offset of each node along the way is subtracted once and added once.
proof fn only_the_ends_count(offsets: Offsets, walk: Walk) {
  require offsets.graph.has_walk(walk)
  claim offsets.total(walk.edges)
    == walk.cost + offsets.values[walk.start()] - offsets.values[walk.end()]

  prove every i in 0..=walk.edges.size {
    offsets.total(walk.edges[..i])
      == offsets.graph.total(walk.edges[..i])
        + offsets.values[walk.start()]
        - offsets.values[walk.nodes[i]]
  }
}
