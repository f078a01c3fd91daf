// The answers to one search with a limit on the edges in a walk, and to every smaller limit.
import ./forest { Forest }
import ./graph { Graph, NoSuchNode, Walk }
import ./rounds { Rounds }

const max_limit = 1_000_000

// What can be said of the walks from a start to a node. Either there are none, or they all have too
// many edges and the shortest has this many, or the cheapest within the limit has this cost.
pub type LimitedLabel = unreachable | too_far(Size) | within(i128)

// A search was given a limit that's negative or too large.
pub data BadLimit { limit: Int }

BadLimit is Shown {
  fn text(self) -> Text {
    "a limit on edges has to be from 0 to {max_limit.with_commas()}, and {@limit} isn't"
  }
}

pub type LimitedWalks {
  pub readonly graph: Graph,
  pub readonly starts: Set<Int>,
  pub readonly limit: Size,
  rounds: Rounds,
  // Holds a path with the fewest edges to each node that a start leads to, whatever the limit.
  direct: Forest,
}
  claim @rounds.fits(@graph, @limit), @rounds.misses_no_edge(@graph, @limit)
  claim every node: Int { @rounds.starts_at(node) == @starts.has(node) }

// Finds the cheapest walks of at most `limit` edges from any of the starts. If a negative loop is
// in reach, costs keep falling, so time and memory grow with the limit.
pub fn LimitedWalks.new(graph: Graph, starts: [Int], limit: Int) -> LimitedWalks
    fails NoSuchNode | BadLimit {
  graph.check_starts(starts)
  if not (0 <= limit <= max_limit) { fail BadLimit { limit } }

  var direct = Forest {}
  _ = direct.spread(graph, starts)
  rounds = Rounds(graph, starts, limit)
  LimitedWalks { graph, starts: Set.of(starts), limit, rounds, direct }
}

pub fn LimitedWalks.label(self, node: Int) -> LimitedLabel {
  require @graph.has_node(node)

  @label_within(node, @limit)
}

// Returns the label that a search with this limit would give.
pub fn LimitedWalks.label_within(self, node: Int, limit: Int) -> LimitedLabel {
  require @graph.has_node(node), 0 <= limit <= @limit

  if @rounds.histories[node].best_within(limit) is some(fall) { return :within(fall.cost) }
  if @direct.get(node) is some(branch) { :too_far(branch.depth) } else { :unreachable }
}

// Returns a cheapest walk to a node from a start, or none if the node isn't within the limit. Of
// the cheapest, it has the fewest edges.
pub fn LimitedWalks.walk_to(self, node: Int) -> Walk? {
  require @graph.has_node(node)

  @walk_within(node, @limit)
}

// Returns the walk that a search with this limit would give.
pub fn LimitedWalks.walk_within(self, node: Int, limit: Int) -> Walk? {
  require @graph.has_node(node), 0 <= limit <= @limit

  @rounds.walk_to(@graph, node, limit)
}

// Returns what more edges buy, as pairs of edge count and cost. There's one for the first limit at
// which the node is within reach, and one for each later limit at which its cost falls.
pub fn LimitedWalks.trade_off(self, node: Int) -> List<(Size, i128)> {
  require @graph.has_node(node)

  @rounds.histories[node].falls.map(fall => (fall.depth, fall.cost))
}
