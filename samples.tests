// Graphs for the tests to share.
import ./graph { Edge, Graph }

// Each edge is written as (from, to, cost).
pub fn graph_of(node_count: Size, edges: [(Int, Int, Int)]) -> Graph {
  Graph(node_count, edges.map(((from, to, cost)) => Edge { from, to, cost }))
}
