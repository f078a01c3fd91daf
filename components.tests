import ./model { plain_labels }
import ./samples { SmallEdges, small_graph }

test "nodes share a component if each leads to the other, and no edge leads higher" (
  edges: SmallEdges,
) {
  graph = small_graph(edges)
  components = Components(graph.node_count, Adjacency(graph.node_count, graph.edges))
  var numbers = Map<Int, Int>()
  for component in 0..components.count() {
    for node in components.members(component) { expect numbers.put(node, component) is none }
  }

  expect numbers.size == graph.node_count
  expect graph.edges.all(edge => numbers[edge.to] <= numbers[edge.from])

  labels = List.filled_by(graph.node_count, node => plain_labels(graph, [node]))
  for a in 0..graph.node_count {
    for b in 0..graph.node_count {
      is_mutual = labels[a][b] != :unreachable and labels[b][a] != :unreachable
      expect (numbers[a] == numbers[b]) == is_mutual
    }
  }
}

test "in forward order, only an edge that closes a loop leads back" (edges: SmallEdges) {
  graph = small_graph(edges)
  nodes = List<Size>.filled_by(graph.node_count, node => node)
  order = graph.components.in_forward_order(nodes)
  expect order.sorted() == nodes

  // An edge that leads back has a path from its end to its beginning, of edges that lead forward.
  places = nodes.map(node => order.find(node) else panic("every node is in the order"))
  forward = small_graph(edges.filter(((from, to, _)) => places[from] < places[to]))
  for edge in graph.edges {
    if places[edge.to] < places[edge.from] {
      expect plain_labels(forward, [edge.to])[edge.from] != :unreachable
    }
  }
}
