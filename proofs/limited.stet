// Steps toward the claims in limited.stet and promises/limited.stet. No caller relies on these.
part of limited

// Whether the search found a path that's as short as this walk and, if the walk is within the
// limit, a fall that's as good.
spec fn LimitedWalks.has_found_as_good_as(self, walk: Walk, node: Int) -> Bool {
  @graph.has_node(node)
    and @direct.has(node)
    and @direct.depth(node) <= walk.edges.size
    and (walk.edges.size > @limit or @rounds.histories[node].matches(walk.edges.size, walk.cost))
}

proof fn no_route_is_missed(walks: LimitedWalks, walk: Walk, node: Int) {
  require walks.is_route(walk, node)
  claim walks.has_found_as_good_as(walk, node)

  no_walk_is_shorter(walks.direct, walks.graph, walk)
  if walk.edges.size <= walks.limit {
    every_walk_is_matched(walks.rounds, walks.graph, walks.limit, walk)
  }
}

proof fn no_route_is_ever_missed(walks: LimitedWalks, node: Int) {
  claim every walk: Walk {
    if walks.is_route(walk, node) { walks.has_found_as_good_as(walk, node) }
  } by {
    no_route_is_missed(walks, walk, node)
  }
}
