// What stays true during a search, and why it ends.
part of search

// Whether a node has a cost, which may be out of date.
spec fn Search.is_priced(self, node: Int) -> Bool {
  0 <= node < @costs.size and @costs[node] != unreached and not @fallout.has(node)
}

// Whether the parts of the search agree with each other.
spec fn Search.is_valid(self, graph: Graph) -> Bool { @is_valid_except(graph, none) }

// `cut` is a node that has just been cut off, and is about to get a lower cost or leave the search.
spec fn Search.is_valid_except(self, graph: Graph, cut: Size?) -> Bool {
  @has_room_for(graph)
    and @fallout.is_complete(graph)
    and (every node in 0..graph.node_count {
      if @tree.holds(node) { @is_priced(node) }
    })
    and (every node in 0..graph.node_count {
      if @fallout.has(node) { @costs[node] == bottomless }
    })
    and every node in 0..graph.node_count {
      if @is_priced(node) and cut != node { @follows_via(graph, node) }
    }
}

spec fn Search.has_room_for(self, graph: Graph) -> Bool {
  @costs.size == graph.node_count
    and @vias.size == graph.node_count
    and @is_waiting.size == graph.node_count
    and @tree.node_count() == graph.node_count
    and every node in @queue.items() { node < graph.node_count }
}

// Whether a node's cost came by its via. If the parent's cost hasn't fallen since, the two are in
// the tree or out of it together. If it has, the node is out.
spec fn Search.follows_via(self, graph: Graph, node: Int) -> Bool {
  require @has_room_for(graph), graph.has_node(node)

  (cost, level) = (@costs[node], @tree.level(node))
  id = @vias[node] else return cost == 0 and level == 0 and @tree.holds(node)
  edge = graph.edges.get(id) else return false
  edge.to == node
    and @is_priced(edge.from)
    and @tree.parent(node) == edge.from
    and level > 0
    and could_total(cost, level)
    and if @costs[edge.from] + edge.cost == cost {
      level == @tree.level(edge.from) + 1 and @tree.holds(node) == @tree.holds(edge.from)
    } else {
      @costs[edge.from] + edge.cost < cost and not @tree.holds(node)
    }
}

// A node only joins the queue again when its cost falls, so this shrinks with each one that leaves.
spec fn Search.work_left(self) -> Int { headroom(@costs) + @queue.items().size }

spec fn headroom(costs: [i128]) -> Int {
  claim result >= 0

  costs.sum(cost => cost - bottomless)
}

// Whether a node was in the tree before a cut, and isn't now.
spec fn Search.has_lost(self, uncut: Preorder, node: Int) -> Bool {
  uncut.holds(node) and not @tree.holds(node)
}

// Whether the vias lead from each node that was just cut off up to the top of the cut.
spec fn Search.can_climb_to(self, graph: Graph, uncut: Preorder, top: Int) -> Bool {
  @has_room_for(graph)
    and uncut.node_count() == graph.node_count
    and every node in 0..graph.node_count {
      if @has_lost(uncut, node) and node != top {
        @vias[node] is some(id)
          and graph.edges.get(id) is some(edge)
          and edge.to == node
          and @has_lost(uncut, edge.from)
          and uncut.level(edge.from) < uncut.level(node)
          and @costs[edge.from] + edge.cost == @costs[node]
      }
    }
}
