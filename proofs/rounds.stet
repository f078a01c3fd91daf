// What stays true from round to round, and why no walk within the limit is then missed.
part of rounds

// Whether the node has a walk with no edges.
pub spec fn Rounds.starts_at(self, node: Int) -> Bool {
  0 <= node < @histories.size and @histories[node].holds(0, 0)
}

// No cost is too low: each fall stands for a real walk, of at most this many edges.
pub spec fn Rounds.fits(self, graph: Graph, limit: Int) -> Bool {
  @is_traced(graph) and every history in @histories {
    every fall in history.falls { fall.edge_count <= limit }
  }
}

spec fn Rounds.is_traced(self, graph: Graph) -> Bool {
  @histories.size == graph.node_count and every node, history in @histories {
    every fall in history.falls { @explains(graph, node, fall) }
  }
}

// Whether a fall is a start's, or adds its via to a fall of the round before.
spec fn Rounds.explains(self, graph: Graph, node: Int, fall: Fall) -> Bool {
  opaque

  require @histories.size == graph.node_count

  id = fall.via else return fall == staying_put
  edge = graph.edges.get(id) else return false
  edge.to == node
    and could_total(fall.cost, fall.edge_count)
    and @histories[edge.from].holds(fall.edge_count - 1, fall.cost - edge.cost)
}

// No cost is too high: each fall that has an edge to spare has been passed on along every edge.
pub spec fn Rounds.misses_no_edge(self, graph: Graph, limit: Int) -> Bool {
  @histories.size == graph.node_count and every edge in graph.edges {
    every fall in @histories[edge.from].falls {
      if fall.edge_count < limit {
        @histories[edge.to].matches(fall.edge_count + 1, fall.cost + edge.cost)
      }
    }
  }
}

// Whether these are just the nodes whose last fall has this many edges.
spec fn Rounds.fell_at(self, nodes: [Size], edge_count: Int) -> Bool {
  (every node in nodes {
    node < @histories.size and @histories[node].ends_at(edge_count)
  })
    and every node, history in @histories {
      if history.ends_at(edge_count) { nodes.has(node) }
    }
}

// Whether each node has gained at most one fall, which has this many edges and builds on an older
// one.
spec fn Rounds.is_in_round(self, graph: Graph, before: Rounds, edge_count: Int) -> Bool {
  @histories.size == graph.node_count
    and before.histories.size == graph.node_count
    and every node, history in @histories {
      history.continues(before.histories[node], edge_count)
        and (not history.ends_at(edge_count)
          or before.explains(graph, node, history.falls[history.falls.size - 1]))
    }
}

// Whether each of a node's neighbors is as cheap as a walk through it, at this cost, would make it.
spec fn Rounds.has_offered(self, graph: Graph, node: Int, cost: Int) -> Bool {
  @histories.size == graph.node_count and every edge in graph.edges {
    if edge.from == node { @histories[edge.to].costs_at_most(cost + edge.cost) }
  }
}

pub proof fn every_walk_is_matched(rounds: Rounds, graph: Graph, limit: Int, walk: Walk) {
  require rounds.misses_no_edge(graph, limit), graph.has_walk(walk)
  require rounds.starts_at(walk.start()), walk.edges.size <= limit
  claim rounds.histories[walk.end()].matches(walk.edges.size, walk.cost)

  prove every i in 0..=walk.edges.size {
    rounds.histories[walk.nodes[i]].matches(i, graph.total(walk.edges[..i]))
  }
}
