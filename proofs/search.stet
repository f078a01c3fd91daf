// What stays true during a search, why it ends, and why its findings then pass their check.
part of search

// The invariant of the search's loops. `scanning` is a node that has offers still to make.
spec fn Search.is_on_track(self, graph: Graph, scanning: Size?) -> Bool {
  @is_valid(graph) and @is_grounded(graph) and @misses_no_saving(graph, scanning)
}

// Whether a node has a cost, which may be out of date.
spec fn Search.is_priced(self, node: Int) -> Bool {
  0 <= node < @costs.size and @costs[node] != unreached and not @fallout.has(node)
}

// Whether the parts of the search agree with each other.
spec fn Search.is_valid(self, graph: Graph) -> Bool { @is_valid_except(graph, none) }

// `cut` is a node that has just been cut off, and is about to get a lower cost or leave the search.
spec fn Search.is_valid_except(self, graph: Graph, cut: Size?) -> Bool {
  @has_room_for(graph)
    and @fallout.is_complete(graph)
    and (every node in 0..graph.node_count {
      if @tree.holds(node) { @is_priced(node) }
    })
    and (every node in 0..graph.node_count {
      if @fallout.has(node) { @costs[node] == bottomless }
    })
    and every node in 0..graph.node_count {
      if @is_priced(node) and cut != node { @follows_via(graph, node) }
    }
}

spec fn Search.has_room_for(self, graph: Graph) -> Bool {
  @costs.size == graph.node_count
    and @vias.size == graph.node_count
    and @is_waiting.size == graph.node_count
    and @tree.node_count() == graph.node_count
    and every node in @queue.items() { node < graph.node_count }
}

// Whether a node's cost came by its via. If the parent's cost hasn't fallen since, the two are in
// the tree or out of it together. If it has, the node is out.
spec fn Search.follows_via(self, graph: Graph, node: Int) -> Bool {
  require @has_room_for(graph), graph.has_node(node)

  (cost, level) = (@costs[node], @tree.level(node))
  id = @vias[node] else return cost == 0 and level == 0 and @tree.holds(node)
  edge = graph.edges.get(id) else return false
  edge.to == node
    and @is_priced(edge.from)
    and @tree.parent(node) == edge.from
    and level > 0
    and could_total(cost, level)
    and if @costs[edge.from] + edge.cost == cost {
      level == @tree.level(edge.from) + 1 and @tree.holds(node) == @tree.holds(edge.from)
    } else {
      @costs[edge.from] + edge.cost < cost and not @tree.holds(node)
    }
}

// A node only joins the queue again when its cost falls, so this shrinks with each one that leaves.
spec fn Search.work_left(self) -> Int { headroom(@costs) + @queue.items().size }

spec fn headroom(costs: [i128]) -> Int {
  claim result >= 0

  costs.sum(cost => cost - bottomless)
}

// Whether a node was in the tree before a cut, and isn't now.
spec fn Search.has_lost(self, uncut: Preorder, node: Int) -> Bool {
  uncut.holds(node) and not @tree.holds(node)
}

// Whether the vias lead from each node that was just cut off up to the top of the cut.
spec fn Search.can_climb_to(self, graph: Graph, uncut: Preorder, top: Int) -> Bool {
  @has_room_for(graph)
    and uncut.node_count() == graph.node_count
    and every node in 0..graph.node_count {
      if @has_lost(uncut, node) and node != top {
        @vias[node] is some(id)
          and graph.edges.get(id) is some(edge)
          and edge.to == node
          and @has_lost(uncut, edge.from)
          and uncut.level(edge.from) < uncut.level(node)
          and @costs[edge.from] + edge.cost == @costs[node]
      }
    }
}

// Whether each of these edges leaves a shallower node than all of the edges before it do.
spec fn keeps_climbing(graph: Graph, tree: Preorder, ids: [Size]) -> Bool {
  (every id in ids { id < graph.edges.size }) and every j, id in ids {
    every i in 0..j {
      tree.level(graph.edges[id].from) < tree.level(graph.edges[ids[i]].from)
    }
  }
}

// Whether every forest that holds the starts, and that no edge leaves, holds this node too.
spec fn is_reachable(graph: Graph, starts: [Int], node: Int) -> Bool {
  opaque
  every forest: Forest {
    if forest.is_complete(graph) and every start in starts { forest.has(start) } {
      forest.has(node)
    }
  }
}

// For each node, the number of offers that have been accepted since it was last in the tree.
spec data Staleness { counts: List<Int> }

spec fn Staleness.at(self, node: Int) -> Int {
  if 0 <= node < @counts.size { max(@counts[node], 0) } else { 0 }
}

spec fn Staleness.aged(self, tree: Preorder) -> Staleness {
  opaque

  claim every node in 0..tree.node_count() {
    result.at(node) == if tree.holds(node) { 0 } else { @at(node) + 1 }
  }

  Staleness {
    counts: range_list(0, tree.node_count())
      .map(node => if tree.holds(node) { 0 } else { @at(node) + 1 }),
  }
}

// Depths alone don't show this, since a node that was cut off may have a parent that has since come
// back at a greater depth.
spec fn Search.vias_have_no_loop(self) -> Bool {
  every node, via in @vias {
    parent = @tree.parent(node)
    if @is_priced(node) and via is not none {
      @staleness.at(parent) < @staleness.at(node)
        or (@staleness.at(parent) == @staleness.at(node)
          and @tree.level(parent) < @tree.level(node))
    }
  }
}

// Whether each cost and each negative loop can be traced back to a start.
spec fn Search.is_grounded(self, graph: Graph) -> Bool {
  @has_room_for(graph)
    and @vias_have_no_loop()
    and (every node in 0..graph.node_count {
      if @is_priced(node) {
        is_reachable(graph, @starts, node) and (@starts.has(node) or @vias[node] is not none)
      }
    })
    and every node in 0..graph.node_count {
      if @fallout.has_root(node) {
        is_reachable(graph, @starts, node)
          and @loops.get(node) is some(cycle)
          and graph.has_negative_loop(cycle)
          and cycle.start() == node
          and cycle.leaves_no_node_twice()
      }
    }
}

// Whether each node in the tree that has a saving to offer is waiting, or is being scanned.
spec fn Search.misses_no_saving(self, graph: Graph, scanning: Size?) -> Bool {
  @has_room_for(graph) and every edge in graph.edges {
    if @tree.holds(edge.from) and not @is_waiting[edge.from] and scanning != edge.from {
      @costs[edge.to] <= @costs[edge.from] + edge.cost
    }
  }
}

// Whether a node is waiting for its component's turn.
spec fn Search.is_deferred(self, node: Int) -> Bool {
  0 <= node < @is_waiting.size and @is_waiting[node] and not @queue.items().has(node)
}

// Whether no cost has risen, and no more nodes have been deferred.
spec fn Search.has_advanced(self, before: Search) -> Bool {
  @costs.size == before.costs.size
    and (every node, cost in @costs { cost <= before.costs[node] })
    and every node in 0..@costs.size {
      if @is_deferred(node) { before.is_deferred(node) }
    }
}

spec fn Search.is_finished(self, graph: Graph) -> Bool {
  @is_valid(graph)
    and @misses_no_saving(graph, none)
    and every is_waiting in @is_waiting { not is_waiting }
}

// A node that was cut off is back in the tree by the end, since its parent is, and would otherwise
// have a saving to offer it.
proof fn every_cut_heals(state: Search, graph: Graph, node: Int) {
  require state.is_finished(graph), state.is_priced(node)
  require state.vias_have_no_loop()
  decreases (state.staleness.at(node), state.tree.level(node))
  claim state.tree.holds(node)

  if state.vias[node] is not none { every_cut_heals(state, graph, state.tree.parent(node)) }
}

proof fn finished_search_passes(state: Search, graph: Graph, findings: Findings) {
  spec starts = state.starts

  require state.is_finished(graph), state.is_grounded(graph)
  require every start in starts { graph.has_node(start) and state.costs[start] <= 0 }
  require findings.cheapest.branches.size == graph.node_count
  require every node, branch in findings.cheapest.branches { branch == state.branch(node) }
  require identical(findings.fallout, state.fallout), identical(findings.loops, state.loops)
  require findings.approaches.is_complete(graph)
  require every node in 0..graph.node_count {
    if findings.approaches.has_root(node) { starts.has(node) }
  }

  require state.loops.is_empty() or every start in starts { findings.approaches.has(start) }

  claim findings.will_pass(graph, starts), findings.have_simple_loops(graph)

  prove every node in 0..graph.node_count {
    if state.is_priced(node) { state.tree.holds(node) }
  } by {
    every_cut_heals(state, graph, node)
  }

  prove every node in 0..graph.node_count {
    if state.tree.holds(node) { state.tree.level(node) < graph.node_count }
  } by {
    depth_is_bounded(state.tree, node)
  }

  prove findings.cheapest.fits(graph)
  prove every node in 0..graph.node_count {
    if state.fallout.has_root(node) { findings.approaches.has(node) }
  } by {
    unfold is_reachable(graph, starts, node)
  }
}
