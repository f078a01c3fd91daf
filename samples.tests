// Graphs for the tests to share.
import random
import ./graph { Edge, Graph }

// Each edge is written as (from, to, cost).
pub fn graph_of(node_count: Size, edges: [(Int, Int, Int)]) -> Graph {
  Graph(node_count, edges.map(((from, to, cost)) => Edge { from, to, cost }))
}

// So few nodes and costs make loops, ties and parallel edges common.
pub const small_node_count = 6
pub type SmallNode = Int where 0 <= it < small_node_count
pub type SmallCost = Int where -3 <= it <= 6
pub type SmallEdges = List<(SmallNode, SmallNode, SmallCost)>

pub fn small_graph(edges: SmallEdges) -> Graph {
  Graph(small_node_count, edges.map(((from, to, cost)) => Edge { from, to, cost }))
}

// Most edges lead a few nodes forward and some lead back, so paths are long and loops are local.
// Hidden heights make about half of the costs negative, but only a rebate can make a loop so.
pub fn winding_graph(seed: u64) -> Graph {
  var rng = random.new(seed), edges = List<Edge>()
  node_count = rng.between(1, 60)
  heights = List.filled_by(node_count, _ => rng.below(100))
  for _ in 0..rng.below(4 * node_count) {
    from = rng.below(node_count)
    to = (from + rng.between(-3, 6)).clamp(0, node_count - 1)
    rebate = if rng.below(25) == 0 { 20 } else { 0 }
    edges.push(Edge { from, to, cost: rng.below(10) + heights[to] - heights[from] - rebate })
  }

  Graph(node_count, edges)
}
