// Steps toward the claims in offsets.stet and promises/offsets.stet. No caller relies on these.
part of offsets

// The offset of each node along the way is subtracted once and added once.
proof fn only_the_ends_count(offsets: Offsets, walk: Walk) {
  require offsets.graph.has_walk(walk)
  claim offsets.total(walk.edges)
    == walk.cost + offsets.values[walk.start()] - offsets.values[walk.end()]

  prove every i in 0..=walk.edges.size {
    offsets.total(walk.edges[..i])
      == offsets.graph.total(walk.edges[..i])
        + offsets.values[walk.start()]
        - offsets.values[walk.nodes[i]]
  }
}

proof fn only_the_ends_ever_count(offsets: Offsets) {
  claim every walk: Walk {
    if offsets.graph.has_walk(walk) {
      offsets.total(walk.edges)
        == walk.cost + offsets.values[walk.start()] - offsets.values[walk.end()]
    }
  } by {
    only_the_ends_count(offsets, walk)
  }
}

// Takes a walk in the adjusted graph, and gives it the cost that its edges have in the first graph.
spec fn Offsets.at_real_cost(self, walk: Walk) -> Walk {
  proof total_is_bounded(@graph, walk.edges)

  Walk { ..walk, cost: @graph.total(walk.edges) }
}

proof fn is_walk_in_both(offsets: Offsets, adjusted: Graph, walk: Walk) {
  require offsets.is_adjusted_graph(adjusted), adjusted.has_walk(walk)
  claim offsets.graph.has_walk(offsets.at_real_cost(walk)), walk.cost == offsets.total(walk.edges)
}

// If every node is a start, every walk is a route.
proof fn label_is_lowest(paths: Paths, node: Int, cost: i128) {
  require every start in 0..paths.graph.node_count { paths.starts.has(start) }
  require paths.graph.has_node(node), paths.label(node) == :finite(cost)
  claim is_lowest_cost(paths.graph, node, cost)

  prove paths.path_to(node) is some(path) and paths.is_route(path, node) and path.cost == cost
}

proof fn lowest_cost_is_in_range(graph: Graph, node: Int, cost: Int) {
  require graph.has_node(node), is_lowest_cost(graph, node, cost)
  claim offset_floor <= cost <= 0
  claim if every edge in graph.edges { edge.cost >= 0 } { cost == 0 }

  // A walk with no edges gets there for nothing.
  prove graph.has_walk(Walk { nodes: [node], edges: [], cost: 0 })
  prove every walk: Walk {
    if graph.has_walk(walk) { offset_floor <= walk.cost }
  } by {
    total_is_bounded(graph, walk.edges)
  }
}
