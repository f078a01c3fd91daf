// The answers to one search with a limit on the edges in a walk, and to every smaller limit.
//
// Each call's own claims are here. The promises that compare two searches are in
// promises/limited.stet, and the steps toward either kind are in proofs/limited.stet.
part promises/limited, proofs/limited

import ./forest { Forest, no_walk_is_shorter }
import ./graph { Graph, NoSuchNode, Walk }
import ./paths { Paths }
import ./rounds { Rounds, every_walk_is_matched }

const max_limit = 1_000_000

// What can be said of the walks from a start to a node. Either there are none, or they all have too
// many edges and the shortest has this many, or the cheapest within the limit has this cost.
pub type LimitedLabel = unreachable | too_far(Size) | within(i128)

// A search was given a limit that's negative or too large.
pub data BadLimit { limit: Int }

BadLimit is Shown {
  fn text(self) -> Text {
    "a limit on edges has to be from 0 to {max_limit.with_commas()}, and {@limit} isn't"
  }
}

pub type LimitedWalks {
  pub readonly graph: Graph,
  pub readonly starts: Set<Int>,
  pub readonly limit: Size,
  rounds: Rounds,
  // Holds a path with the fewest edges to each node that a start leads to, whatever the limit.
  direct: Forest,
}
  claim @rounds.fits(@graph, @limit), @rounds.misses_no_edge(@graph, @limit)
  claim every node: Int { @rounds.starts_at(node) == @starts.has(node) }
  claim @direct.is_complete(@graph), @direct.is_direct(@graph)
  claim every node: Int { @direct.has_root(node) == @starts.has(node) }

// Finds the cheapest walks of at most `limit` edges from any of the starts. If a negative loop is
// in reach, costs keep falling, so time and memory grow with the limit.
pub fn LimitedWalks.new(graph: Graph, starts: [Int], limit: Int) -> LimitedWalks
    fails NoSuchNode | BadLimit {
  spec has_good_starts = every start in starts { graph.has_node(start) }
  claim never panics
  claim terminates
  claim succeeds == (has_good_starts and 0 <= limit <= 1_000_000)
  claim if not has_good_starts {
    fails NoSuchNode(refusal) and refusal.is_true_of(graph.node_count) and starts.has(refusal.node)
  }

  claim if has_good_starts and fails { fails BadLimit(refusal) and refusal.limit == limit }
  claim if succeeds { identical(result.graph, graph) and result.limit == limit }
  claim if succeeds {
    every node: Int { result.starts.has(node) == starts.has(node) }
  }

  graph.check_starts(starts)
  if not (0 <= limit <= max_limit) { fail BadLimit { limit } }

  var direct = Forest {}
  _ = direct.spread(graph, starts)
  rounds = Rounds(graph, starts, limit)
  LimitedWalks { graph, starts: Set.of(starts), limit, rounds, direct }
}

pub fn LimitedWalks.label(self, node: Int) -> LimitedLabel {
  require @graph.has_node(node)
  claim never panics
  claim terminates
  claim result == @label_within(node, @limit)

  @label_within(node, @limit)
}

// Returns the label that a search with this limit would give.
pub fn LimitedWalks.label_within(self, node: Int, limit: Int) -> LimitedLabel {
  require @graph.has_node(node), 0 <= limit <= @limit
  claim never panics
  claim terminates

  // No walk from a start does better than the label. `walk_within` shows that a cost can be had.
  claim every walk: Walk {
    if @is_route(walk, node) { result.allows(walk, limit) }
  }

  // A node that's too far can be reached by just that many edges.
  claim if result is :too_far(needed) {
    needed > limit and any walk: Walk { @is_route(walk, node) and walk.edges.size == needed }
  }

  proof no_route_is_ever_missed(self, node)
  prove if @direct.walk_to(@graph, node) is some(path) { @is_route(path, node) }

  if @rounds.histories[node].best_within(limit) is some(fall) { return :within(fall.cost) }
  if @direct.get(node) is some(branch) { :too_far(branch.depth) } else { :unreachable }
}

// Returns a cheapest walk to a node from a start, or none if the node isn't within the limit. Of
// the cheapest, it has the fewest edges.
pub fn LimitedWalks.walk_to(self, node: Int) -> Walk? {
  require @graph.has_node(node)
  claim never panics
  claim terminates
  claim result == @walk_within(node, @limit)

  @walk_within(node, @limit)
}

// Returns the walk that a search with this limit would give.
pub fn LimitedWalks.walk_within(self, node: Int, limit: Int) -> Walk? {
  require @graph.has_node(node), 0 <= limit <= @limit
  claim never panics
  claim terminates
  claim (result is not none) == (@label_within(node, limit) is :within(_))
  claim if result is some(walk) {
    @is_route(walk, node)
      and walk.edges.size <= limit
      and @label_within(node, limit) == :within(walk.cost)
  }

  // Any other walk within the limit costs more, or costs the same and has no fewer edges.
  claim every other: Walk {
    if @is_route(other, node) and other.edges.size <= limit {
      result is some(walk) and (walk.cost, walk.edges.size) <= (other.cost, other.edges.size)
    }
  }

  proof no_route_is_ever_missed(self, node)
  @rounds.walk_to(@graph, node, limit)
}

// Returns what more edges buy, as pairs of edge count and cost. There's one for the first limit at
// which the node is within reach, and one for each later limit at which its cost falls.
pub fn LimitedWalks.trade_off(self, node: Int) -> List<(Size, i128)> {
  require @graph.has_node(node)
  claim never panics
  claim terminates
  claim every i in 1..result.size {
    result[i - 1].0 < result[i].0 and result[i - 1].1 > result[i].1
  }

  // Each pair is the label at its limit.
  claim every pair in result {
    pair.0 <= @limit and @label_within(node, pair.0) == :within(pair.1)
  }

  // No cost is left out, or listed later than the first limit that gets it.
  claim every limit in 0..=@limit {
    if @label_within(node, limit) is :within(cost) {
      any pair in result { pair.0 <= limit and pair.1 == cost }
    }
  }

  @rounds.histories[node].falls.map(fall => (fall.edge_count, fall.cost))
}

// The claims are written in terms of these definitions.

// Whether a walk of any length goes from a start to this node.
pub spec fn LimitedWalks.is_route(self, walk: Walk, node: Int) -> Bool {
  @graph.has_walk(walk) and @starts.has(walk.start()) and walk.end() == node
}

// Whether a node that has this label under this limit could have this walk to it from a start.
pub spec fn LimitedLabel.allows(self, walk: Walk, limit: Int) -> Bool {
  match self {
    :unreachable => false
    :too_far(needed) => needed <= walk.edges.size
    :within(lowest) => lowest <= walk.cost or walk.edges.size > limit
  }
}
