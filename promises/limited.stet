// What callers are promised about the search with a limit, beyond the claims of each call.
part of limited

// The search with a limit never contradicts the one without.
pub proof fn searches_agree(paths: Paths, walks: LimitedWalks, node: Int, limit: Int) {
  spec graph = paths.graph

  require identical(walks.graph, graph), walks.starts == paths.starts
  require graph.has_node(node), 0 <= limit <= walks.limit
  require walks.walk_within(node, limit) returns _  // It does, unless memory runs out.

  spec label = walks.label_within(node, limit)
  claim (paths.label(node) is :unreachable) == (label is :unreachable)
  claim if paths.label(node) is :finite(lowest) and label is :within(cost) { lowest <= cost }
  claim if paths.label(node) is :finite(lowest) and limit >= graph.node_count - 1 {
    label == :within(lowest)
  }

  prove if walks.direct.walk_to(graph, node) is some(path) { paths.is_route(path, node) }
  prove if walks.walk_within(node, limit) is some(walk) { paths.is_route(walk, node) }

  // A cheapest path repeats no node, so it has fewer edges than the graph has nodes.
  if paths.path_to(node) is some(path) {
    prove walks.is_route(path, node)
    pigeonhole_in_range(path.nodes, visited => visited, 0, graph.node_count)
  }

  // An unbounded node is reached by way of its loop.
  if paths.loop_behind(node) is some(found) {
    no_route_is_missed(walks, found.lead_in, found.cycle.start())
    prove every i in 0..=found.lead_out.edges.size { walks.direct.has(found.lead_out.nodes[i]) }
  }
}

// Asking about a smaller limit gets the label that a fresh search would give, and a walk that has
// the same cost and number of edges.
pub proof fn smaller_limits_agree(walks: LimitedWalks, fresh: LimitedWalks, node: Int) {
  require identical(walks.graph, fresh.graph), walks.starts == fresh.starts
  require walks.graph.has_node(node), fresh.limit <= walks.limit
  require walks.walk_within(node, fresh.limit) returns _, fresh.walk_to(node) returns _
  claim walks.label_within(node, fresh.limit) == fresh.label(node)
  claim walks.walk_within(node, fresh.limit)?.edges.size == fresh.walk_to(node)?.edges.size

  prove if walks.direct.walk_to(walks.graph, node) is some(path) { fresh.is_route(path, node) }
  prove if walks.walk_within(node, fresh.limit) is some(walk) { fresh.is_route(walk, node) }
  prove if fresh.walk_to(node) is some(walk) { walks.is_route(walk, node) }
}
