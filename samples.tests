// Graphs for the tests to share.
import ./graph { Edge, Graph }

// Each edge is written as (from, to, cost).
pub fn graph_of(node_count: Size, edges: [(Int, Int, Int)]) -> Graph {
  Graph(node_count, edges.map(((from, to, cost)) => Edge { from, to, cost }))
}

// So few nodes and costs make loops, ties and parallel edges common.
pub const small_node_count = 6
pub type SmallNode = Int where 0 <= it < small_node_count
pub type SmallCost = Int where -3 <= it <= 6
pub type SmallEdges = List<(SmallNode, SmallNode, SmallCost)>

pub fn small_graph(edges: SmallEdges) -> Graph {
  Graph(small_node_count, edges.map(((from, to, cost)) => Edge { from, to, cost }))
}
