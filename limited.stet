// The answers to one search with a limit on the edges in a walk, and to every smaller limit.
import ./forest { Forest, no_walk_is_shorter }
import ./graph { Graph, NoSuchNode, Walk }
import ./paths { Paths }
import ./rounds { Rounds, every_walk_is_matched }

const max_limit = 1_000_000

// What can be said of the walks from a start to a node. Either there are none, or they all have too
// many edges and the shortest has this many, or the cheapest within the limit has this cost.
pub type LimitedLabel = unreachable | too_far(Size) | within(i128)

// A search was given a limit that's negative or too large.
pub data BadLimit { limit: Int }

BadLimit is Shown {
  fn text(self) -> Text {
    "a limit on edges has to be from 0 to {max_limit.with_commas()}, and {@limit} isn't"
  }
}

pub type LimitedWalks {
  pub readonly graph: Graph,
  pub readonly starts: Set<Int>,
  pub readonly limit: Size,
  rounds: Rounds,
  // Holds a path with the fewest edges to each node that a start leads to, whatever the limit.
  direct: Forest,
}
  claim @rounds.fits(@graph, @limit), @rounds.misses_no_edge(@graph, @limit)
  claim every node: Int { @rounds.starts_at(node) == @starts.has(node) }
  claim @direct.is_complete(@graph), @direct.is_direct(@graph)
  claim every node: Int { @direct.has_root(node) == @starts.has(node) }

// Finds the cheapest walks of at most `limit` edges from any of the starts. If a negative loop is
// in reach, costs keep falling, so time and memory grow with the limit.
pub fn LimitedWalks.new(graph: Graph, starts: [Int], limit: Int) -> LimitedWalks
    fails NoSuchNode | BadLimit {
  spec has_good_starts = every start in starts { graph.has_node(start) }
  claim never panics
  claim terminates
  claim succeeds == (has_good_starts and 0 <= limit <= 1_000_000)
  claim if not has_good_starts {
    fails NoSuchNode(refusal) and refusal.is_true_of(graph.node_count) and starts.has(refusal.node)
  }

  claim if has_good_starts and fails { fails BadLimit(refusal) and refusal.limit == limit }
  claim if succeeds { identical(result.graph, graph) and result.limit == limit }
  claim if succeeds {
    every node: Int { result.starts.has(node) == starts.has(node) }
  }

  graph.check_starts(starts)
  if not (0 <= limit <= max_limit) { fail BadLimit { limit } }

  var direct = Forest {}
  _ = direct.spread(graph, starts)
  rounds = Rounds(graph, starts, limit)
  LimitedWalks { graph, starts: Set.of(starts), limit, rounds, direct }
}

pub fn LimitedWalks.label(self, node: Int) -> LimitedLabel {
  require @graph.has_node(node)
  claim never panics
  claim terminates
  claim result == @label_within(node, @limit)

  @label_within(node, @limit)
}

// Returns the label that a search with this limit would give.
pub fn LimitedWalks.label_within(self, node: Int, limit: Int) -> LimitedLabel {
  require @graph.has_node(node), 0 <= limit <= @limit
  claim never panics
  claim terminates

  // No walk from a start does better than the label. `walk_within` shows that a cost can be had.
  claim every walk: Walk {
    if @is_route(walk, node) { result.allows(walk, limit) }
  }

  // A node that's too far can be reached by just that many edges.
  claim if result is :too_far(needed) {
    needed > limit and any walk: Walk { @is_route(walk, node) and walk.edges.size == needed }
  }

  prove every walk: Walk {
    if @is_route(walk, node) { @accounts_for(walk, node) }
  } by {
    no_route_is_missed(self, walk, node)
  }

  prove if @direct.walk_to(@graph, node) is some(path) { @is_route(path, node) }

  if @rounds.histories[node].best_within(limit) is some(fall) { return :within(fall.cost) }
  if @direct.get(node) is some(branch) { :too_far(branch.depth) } else { :unreachable }
}

// Returns a cheapest walk to a node from a start, or none if the node isn't within the limit. Of
// the cheapest, it has the fewest edges.
pub fn LimitedWalks.walk_to(self, node: Int) -> Walk? {
  require @graph.has_node(node)
  claim never panics
  claim terminates
  claim result == @walk_within(node, @limit)

  @walk_within(node, @limit)
}

// Returns the walk that a search with this limit would give.
pub fn LimitedWalks.walk_within(self, node: Int, limit: Int) -> Walk? {
  require @graph.has_node(node), 0 <= limit <= @limit
  claim never panics
  claim terminates
  claim (result is not none) == (@label_within(node, limit) is :within(_))
  claim if result is some(walk) {
    @is_route(walk, node)
      and walk.edges.size <= limit
      and @label_within(node, limit) == :within(walk.cost)
  }

  // Any other walk within the limit costs more, or costs the same and has no fewer edges.
  claim every other: Walk {
    if @is_route(other, node) and other.edges.size <= limit {
      result is some(walk) and (walk.cost, walk.edges.size) <= (other.cost, other.edges.size)
    }
  }

  prove every walk: Walk {
    if @is_route(walk, node) { @accounts_for(walk, node) }
  } by {
    no_route_is_missed(self, walk, node)
  }

  @rounds.walk_to(@graph, node, limit)
}

// Returns what more edges buy, as pairs of edge count and cost. There's one for the first limit at
// which the node is within reach, and one for each later limit at which its cost falls.
pub fn LimitedWalks.trade_off(self, node: Int) -> List<(Size, i128)> {
  require @graph.has_node(node)
  claim never panics
  claim terminates
  claim every i in 1..result.size {
    result[i - 1].0 < result[i].0 and result[i - 1].1 > result[i].1
  }

  // Each pair is the label at its limit.
  claim every pair in result {
    pair.0 <= @limit and @label_within(node, pair.0) == :within(pair.1)
  }

  // No cost is left out, or listed later than the first limit that gets it.
  claim every limit in 0..=@limit {
    if @label_within(node, limit) is :within(cost) {
      any pair in result { pair.0 <= limit and pair.1 == cost }
    }
  }

  @rounds.histories[node].falls.map(fall => (fall.depth, fall.cost))
}

// Whether a walk of any length goes from a start to this node.
pub spec fn LimitedWalks.is_route(self, walk: Walk, node: Int) -> Bool {
  @graph.has_walk(walk) and @starts.has(walk.start()) and walk.end() == node
}

// Whether a node that has this label under this limit could have this walk to it from a start.
pub spec fn LimitedLabel.allows(self, walk: Walk, limit: Int) -> Bool {
  match self {
    :unreachable => false
    :too_far(needed) => needed <= walk.edges.size
    :within(lowest) => lowest <= walk.cost or walk.edges.size > limit
  }
}

// The search with a limit never contradicts the one without.
pub proof fn searches_agree(paths: Paths, walks: LimitedWalks, node: Int, limit: Int) {
  spec graph = paths.graph

  require identical(walks.graph, graph), walks.starts == paths.starts
  require graph.has_node(node), 0 <= limit <= walks.limit
  require walks.walk_within(node, limit) returns _  // It does, unless memory runs out.

  spec label = walks.label_within(node, limit)
  claim (paths.label(node) is :unreachable) == (label is :unreachable)
  claim if paths.label(node) is :finite(lowest) and label is :within(cost) { lowest <= cost }
  claim if paths.label(node) is :finite(lowest) and limit >= graph.node_count - 1 {
    label == :within(lowest)
  }

  prove if walks.direct.walk_to(graph, node) is some(path) { paths.is_route(path, node) }
  prove if walks.walk_within(node, limit) is some(walk) { paths.is_route(walk, node) }

  // A cheapest path repeats no node, so it has fewer edges than the graph has nodes.
  if paths.path_to(node) is some(path) {
    prove walks.is_route(path, node)
    pigeonhole_in_range(path.nodes, visited => visited, 0, graph.node_count)
  }

  // An unbounded node is reached by way of its loop.
  if paths.loop_behind(node) is some(found) {
    no_route_is_missed(walks, found.lead_in, found.cycle.start())
    prove every i in 0..=found.lead_out.edges.size { walks.direct.has(found.lead_out.nodes[i]) }
  }
}

// Asking about a smaller limit gets the label that a fresh search would give, and a walk that has
// the same cost and number of edges.
pub proof fn smaller_limits_agree(walks: LimitedWalks, fresh: LimitedWalks, node: Int) {
  require identical(walks.graph, fresh.graph), walks.starts == fresh.starts
  require walks.graph.has_node(node), fresh.limit <= walks.limit
  require walks.walk_within(node, fresh.limit) returns _, fresh.walk_to(node) returns _
  claim walks.label_within(node, fresh.limit) == fresh.label(node)
  claim walks.walk_within(node, fresh.limit)?.edges.size == fresh.walk_to(node)?.edges.size

  prove if walks.direct.walk_to(walks.graph, node) is some(path) { fresh.is_route(path, node) }
  prove if walks.walk_within(node, fresh.limit) is some(walk) { fresh.is_route(walk, node) }
  prove if fresh.walk_to(node) is some(walk) { walks.is_route(walk, node) }
}

// Whether the search found a path that's as short as this walk and, if the walk is within the
// limit, a fall that's as good.
spec fn LimitedWalks.accounts_for(self, walk: Walk, node: Int) -> Bool {
  @graph.has_node(node)
    and @direct.has(node)
    and @direct.depth(node) <= walk.edges.size
    and (walk.edges.size > @limit or @rounds.histories[node].matches(walk.edges.size, walk.cost))
}

proof fn no_route_is_missed(walks: LimitedWalks, walk: Walk, node: Int) {
  require walks.is_route(walk, node)
  claim walks.accounts_for(walk, node)

  no_walk_is_shorter(walks.direct, walks.graph, walk)
  if walk.edges.size <= walks.limit {
    every_walk_is_matched(walks.rounds, walks.graph, walks.limit, walk)
  }
}
