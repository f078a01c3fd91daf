// Directed graphs with signed costs, and the walks through them.
import ./adjacency { Adjacency, Exit, are_exits, exits_are_exact }
import ./components { Components }

// Nodes are numbered from 0. An edge's id is its position in the list that the graph was made from.
pub data Edge { from: Int, to: Int, cost: Int }

// A walk may repeat nodes and edges. edges[i] is the id of the edge from nodes[i] to nodes[i + 1].
// Its cost is an i128, which holds the sum of any list of Ints.
pub data Walk { nodes: List<Size>, edges: List<Size>, cost: i128 }
  where nodes.size == edges.size + 1

pub fn Walk.start(self) -> Size { @nodes[0] }

pub fn Walk.end(self) -> Size { @nodes[@edges.size] }

// An edge or a start named a node that the graph doesn't have.
pub data NoSuchNode { node: Int, node_count: Size }

NoSuchNode is Shown {
  fn text(self) -> Text {
    "there's no node {@node} in a graph of {@node_count.with_noun("node", "nodes")}"
  }
}

// Copies of a graph share their edges, so an answer can keep the graph that it's about.
pub type Graph {
  pub readonly node_count: Size,
  pub readonly edges: Frozen<List<Edge>>,
  adjacency: Frozen<Adjacency>,
  internal readonly components: Frozen<Components>,
}
  claim every edge in @edges { @has_node(edge.from) and @has_node(edge.to) }
  claim @adjacency.node_count() == @node_count and @adjacency.indexes(@edges)
  claim @components.cover(@node_count)

// Several edges may join the same two nodes, and an edge may lead from a node to itself.
pub fn Graph.new(node_count: Size, take edges: List<Edge>) -> Graph fails NoSuchNode {
  claim never panics
  claim terminates
  claim succeeds
    == every edge in old edges { 0 <= edge.from < node_count and 0 <= edge.to < node_count }

  claim if succeeds {
    result.node_count == node_count and result.edges.value == old edges
  }

  claim if fails refusal {
    refusal.is_true_of(node_count)
      and any edge in old edges { refusal.node == edge.from or refusal.node == edge.to }
  }

  for edge in edges {
    if not (0 <= edge.from < node_count) { fail NoSuchNode { node: edge.from, node_count } }
    if not (0 <= edge.to < node_count) { fail NoSuchNode { node: edge.to, node_count } }
  }

  adjacency = Adjacency(node_count, edges)
  components = Frozen.of(Components(node_count, adjacency))
  Graph { node_count, edges: Frozen.of(edges), adjacency: Frozen.of(adjacency), components }
}

pub fn Graph.has_node(self, node: Int) -> Bool { 0 <= node < @node_count }

internal fn Graph.check_starts(self, starts: [Int]) fails NoSuchNode {
  if starts.first_where(start => not @has_node(start)) is some(node) {
    fail NoSuchNode { node, node_count: @node_count }
  }
}

internal fn Graph.exits_of(self, node: Size) -> [Exit] {
  claim if @has_node(node) { are_exits(result, @edges, node) }

  proof if @has_node(node) { exits_are_exact(@adjacency, @edges, node) }
  @adjacency.exits_of(node)
}

// Follows the edges with these ids from a node, and adds up their costs. Returns none if the node
// or an edge doesn't exist, or if an edge doesn't begin where the walk has got to.
pub fn Graph.walk(self, start: Int, edges: [Int]) -> Walk? {
  claim never panics
  claim terminates
  claim if @can_follow(start, edges) { result is not none }
  claim if result is some(walk) {
    @has_walk(walk) and walk.start() == start and walk.edges == edges
  }

  claim every walk: Walk {
    if @has_walk(walk) and walk.start() == start and walk.edges == edges { result == walk }
  }

  if not @has_node(start) { return none }
  var nodes: List<Size> = [start], cost: i128 = 0
  for step, id in edges {
    invariant every i in 0..step { 0 <= edges[i] < @edges.size }

    edge = try @edges.get(id)
    if edge.from != nodes[step] { return none }
    nodes.push(edge.to)
    cost += edge.cost
  }

  Walk { nodes, edges: edges.map(id => Size(id)), cost }
}

// The package's claims are written in terms of these definitions.

// Whether this gives the size of a graph, and names a node that's outside it.
pub spec fn NoSuchNode.is_true_of(self, node_count: Size) -> Bool {
  @node_count == node_count and not (0 <= @node < node_count)
}

// Whether a walk follows this graph's edges, and costs what they add up to.
pub spec fn Graph.has_walk(self, walk: Walk) -> Bool {
  @has_node(walk.start())
    and (every i in 0..walk.edges.size { @joins(walk.edges[i], walk.nodes[i], walk.nodes[i + 1]) })
    and walk.cost == @total(walk.edges)
}

pub spec fn Walk.repeats_no_node(self) -> Bool { @nodes.all_distinct(node => node) }

// A loop that passes this repeats no node but its first.
pub spec fn Walk.leaves_no_node_twice(self) -> Bool {
  every j in 0..@edges.size {
    every i in 0..j { @nodes[i] != @nodes[j] }
  }
}

pub spec fn Graph.has_negative_loop(self, walk: Walk) -> Bool {
  @has_walk(walk) and walk.start() == walk.end() and walk.cost < 0
}

// Whether each of these edges begins where the one before it ends.
pub spec fn Graph.can_follow(self, start: Int, ids: [Int]) -> Bool {
  @has_node(start) and (every id in ids { 0 <= id < @edges.size }) and every i, id in ids {
    @edges[id].from == if i == 0 { start } else { @edges[ids[i - 1]].to }
  }
}

pub spec fn Graph.joins(self, id: Int, from: Int, to: Int) -> Bool {
  0 <= id < @edges.size and @edges[id].from == from and @edges[id].to == to
}

pub spec fn Graph.total(self, ids: [Size]) -> Int {
  ids.sum(id => if id < @edges.size { @edges[id].cost } else { 0 })
}

// Whether this many edges could add up to a cost. It's why no sum overflows an i128.
pub spec fn could_total(cost: Int, edge_count: Int) -> Bool {
  -(1 << 63) * edge_count <= cost <= (1 << 63) * edge_count
}

pub proof fn total_is_bounded(graph: Graph, ids: [Size]) {
  claim could_total(graph.total(ids), ids.size)

  if ids.size > 0 { total_is_bounded(graph, ids[..ids.size - 1]) }
}
