// Trees in a graph, which hold a walk to each of their nodes in constant space per node.
import ./graph { Graph, Walk, could_total }

// How a node is reached from its tree's root: by `depth` edges that add up to `cost`, the last of
// which is `via`.
pub data Branch { cost: i128, depth: Size, via: Size? }

pub const root = Branch { cost: 0, depth: 0, via: none }

// The list is indexed by node. It may be short, so that an empty forest takes no memory.
pub data Forest { branches: List<Branch?> = [] }

pub fn Forest.get(self, node: Int) -> Branch? { try @branches.get(node) }

pub fn Forest.has(self, node: Int) -> Bool { @get(node) is not none }

pub fn Forest.has_root(self, node: Int) -> Bool {
  @get(node) is some(branch) and branch.via is none
}

// Adds these roots and all that they lead to, breadth first, and returns the nodes that were new.
internal fn Forest.spread(edit self, graph: Graph, roots: [Int]) -> List<Size> {
  spec before = old self
  proved require @is_complete(graph), every node in roots { graph.has_node(node) }
  claim never panics
  claim terminates
  claim @is_complete(graph), every node in roots { @has(node) }
  claim @has_grown(graph, before, roots, result)
  claim if before.branches.is_empty() {
    @is_direct(graph) and every node in roots { @depth(node) == 0 }
  }

  @branches.grow_to(graph.node_count, none)
  var added = List<Size>(), visited = 0
  for done, node in roots {
    invariant @has_grown(graph, before, roots, added), @is_true_to(graph)
    invariant @is_tallied(added)
    invariant every i in 0..done { @has(roots[i]) }
    invariant every i in 0..added.size { @depth(added[i]) == 0 }

    if @has(node) { continue }
    @branches[node] = root
    added.push(node)
  }

  while added.get(visited) is some(node) {
    invariant @has_grown(graph, before, roots, added), @is_true_to(graph)
    invariant @is_tallied(added), 0 <= visited <= added.size
    invariant every start in roots { @has(start) }
    invariant every i in 0..visited { @is_closed_at(graph, added[i]) }
    invariant if before.branches.is_empty() { @is_layered(graph, roots, added, visited) }
    decreases graph.node_count - visited

    visited += 1
    parent = @get(node) else panic("an added node has a branch")
    exits = graph.exits_of(node)
    for done, exit in exits {
      invariant @has_grown(graph, before, roots, added), @is_true_to(graph)
      invariant @is_tallied(added),
        visited <= added.size,
        added[visited - 1] == node,
        @get(node) == parent
      invariant every start in roots { @has(start) }
      invariant every i in 0..visited - 1 { @is_closed_at(graph, added[i]) }
      invariant every i in 0..done { @has(exits[i].to) }
      invariant if before.branches.is_empty() { @is_layered(graph, roots, added, visited - 1) }

      if @has(exit.to) { continue }
      cost = parent.cost + exit.cost
      @branches[exit.to] = Branch { cost, depth: parent.depth + 1, via: exit.id }
      added.push(exit.to)
    }
  }

  added
}

// Whether every branch tells the truth about the graph. Depths fall toward the roots, so a forest
// that passes has no loop.
pub fn Forest.fits(self, graph: Graph) -> Bool {
  @branches.size <= graph.node_count and every node in 0..@branches.size { @fits_at(graph, node) }
}

fn Forest.fits_at(self, graph: Graph, node: Int) -> Bool {
  branch = @get(node) else return true
  id = branch.via else return branch == root
  edge = graph.edges.get(id) else return false
  parent = @get(edge.from) else return false
  edge.to == node
    and branch.depth < @branches.size
    and parent.depth == branch.depth - 1
    and parent.cost.checked_add(edge.cost) == branch.cost
}

// Returns the walk to a node from the root of its tree, or none if the node isn't in the forest.
internal fn Forest.walk_to(self, graph: Graph, node: Int) -> Walk? {
  proved require @fits(graph)
  claim never panics
  claim terminates
  claim (result is not none) == @has(node)
  claim if result is some(walk) {
    graph.has_walk(walk) and @has_root(walk.start()) and walk.end() == node
  }

  claim if result is some(walk) { @get(node)?.cost == walk.cost and walk.repeats_no_node() }
  claim if result is some(walk) { walk.edges.size == @depth(node) }

  last = try @get(node)
  var nodes = List<Size>.filled(last.depth + 1, node), edges = List<Size>.filled(last.depth, 0)
  for step in reverse 0..last.depth {
    invariant nodes.size == last.depth + 1
      and edges.size == last.depth
      and nodes[last.depth] == node
    invariant every i in step..last.depth { graph.joins(edges[i], nodes[i], nodes[i + 1]) }
    invariant every i in step..=last.depth { @get(nodes[i])?.depth == i }
    invariant @get(nodes[step]) is some(branch)
      and branch.depth == step
      and branch.cost + graph.total(edges[step..]) == last.cost

    id = @get(nodes[step + 1])?.via else never
    edges[step] = id
    nodes[step] = graph.edges[id].from
  }

  Walk { nodes, edges, cost: last.cost }
}

// Whether the forest fits the graph, and no edge leads out of it.
pub spec fn Forest.is_complete(self, graph: Graph) -> Bool {
  @is_true_to(graph) and every edge in graph.edges {
    if @has(edge.from) { @has(edge.to) }
  }
}

spec fn Forest.is_true_to(self, graph: Graph) -> Bool {
  @fits(graph) and every node in 0..@branches.size {
    if @get(node) is some(branch) { could_total(branch.cost, branch.depth) }
  }
}

spec fn Forest.is_closed_at(self, graph: Graph, node: Int) -> Bool {
  every edge in graph.edges {
    if edge.from == node { @has(edge.to) }
  }
}

// Whether the forest has gained just the added nodes, and no roots but these.
pub spec fn Forest.has_grown(
  self,
  graph: Graph,
  before: Forest,
  roots: [Int],
  added: [Size],
) -> Bool {
  @branches.size == graph.node_count
    and (every node in added { @has(node) and not before.has(node) })
    and every node in 0..graph.node_count {
      if before.has(node) {
        @get(node) == before.get(node)
      } else {
        (added.has(node) or not @has(node)) and (roots.has(node) or not @has_root(node))
      }
    }
}

// Whether each added node took a free place, and is no deeper than the number added before it.
spec fn Forest.is_tallied(self, added: [Size]) -> Bool {
  added.size + @branches.count(branch => branch is none) <= @branches.size
    and every i, node in added { @get(node) is some(branch) and branch.depth <= i }
}

// A node that isn't in the forest counts as 0.
pub spec fn Forest.depth(self, node: Int) -> Int { @get(node)?.depth else 0 }

// Whether no edge skips a level, so that each path has the fewest edges of any from a root.
pub spec fn Forest.is_direct(self, graph: Graph) -> Bool {
  opaque
  every edge in graph.edges {
    if @has(edge.from) { @depth(edge.to) <= @depth(edge.from) + 1 }
  }
}

// Whether nodes were added level by level, and no edge from one that's been visited skips a level.
spec fn Forest.is_layered(self, graph: Graph, roots: [Int], added: [Size], visited: Int) -> Bool {
  (every node in roots { @depth(node) == 0 })
    and (every j in 0..added.size {
      every i in 0..j { @depth(added[i]) <= @depth(added[j]) }
    })
    and (every j in 0..added.size {
      if 0 <= visited < added.size { @depth(added[j]) <= @depth(added[visited]) + 1 }
    })
    and every i, node in added {
      every edge in graph.edges {
        if i < visited and edge.from == node { @depth(edge.to) <= @depth(node) + 1 }
      }
    }
}

// A walk from a root stays in the forest, and gets at most one level deeper with each edge.
pub proof fn no_walk_is_shorter(forest: Forest, graph: Graph, walk: Walk) {
  require forest.is_complete(graph), forest.is_direct(graph)
  require graph.has_walk(walk), forest.has(walk.start()), forest.depth(walk.start()) == 0
  claim forest.has(walk.end()) and forest.depth(walk.end()) <= walk.edges.size

  prove every i in 0..=walk.edges.size {
    forest.has(walk.nodes[i]) and forest.depth(walk.nodes[i]) <= i
  }
}
