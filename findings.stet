// What a search has found out about each node, and the evidence for it.
import ./forest { Forest }
import ./graph { Graph, Walk }

// What can be said of the walks from a start to a node. Either there are none, or the cheapest has
// this cost, or there's always a cheaper one.
pub type Label = unreachable | finite(i128) | unbounded

pub data Findings {
  // Holds a cheapest path to each finite node. Its roots are starts.
  cheapest: Forest,
  // Holds a path to each unbounded node from a negative loop. Its roots are the keys of `loops`.
  fallout: Forest,
  // Each loop is kept under the node where it starts and ends.
  loops: Map<Size, Walk>,
  // Holds a path from a start to each loop. It's empty if there are none.
  approaches: Forest,
}

pub fn Findings.label(self, node: Int) -> Label {
  if @cheapest.get(node) is some(branch) { return :finite(branch.cost) }
  if @fallout.has(node) { :unbounded } else { :unreachable }
}

// Whether the evidence shows that every label is right. This takes one pass over the graph, and
// relies on nothing about how the search went.
pub fn Findings.are_sound(self, graph: Graph, starts: Set<Int>) -> Bool {
  claim never panics
  claim terminates

  @have_witnesses(graph, starts) and @are_settled(graph, starts)
}

// No label is too low: each finite cost has its path, and each unbounded node has its loop.
fn Findings.have_witnesses(self, graph: Graph, starts: Set<Int>) -> Bool {
  @cheapest.fits(graph)
    and @fallout.fits(graph)
    and @approaches.fits(graph)
    and every node in 0..graph.node_count {
      (starts.has(node) or not (@cheapest.has_root(node) or @approaches.has_root(node)))
        and (not @fallout.has_root(node) or @has_loop_at(graph, node))
    }
}

fn Findings.has_loop_at(self, graph: Graph, node: Size) -> Bool {
  cycle = @loops.get(node) else return false
  @approaches.has(node)
    and graph.walk(node, cycle.edges) == cycle
    and cycle.end() == node
    and cycle.cost < 0
}

// No label is too high: neither starting at a node nor taking an edge to it would do better.
fn Findings.are_settled(self, graph: Graph, starts: Set<Int>) -> Bool {
  starts.all(start => is_at_most(@label(start), :finite(0), 0))
    and graph.edges.all(edge => is_at_most(@label(edge.to), @label(edge.from), edge.cost))
}

// Whether label <= base + cost, where unreachable is above every number and unbounded is below.
fn is_at_most(label: Label, base: Label, cost: Int) -> Bool {
  match (label, base) {
    (:unbounded, _) | (_, :unreachable) => true
    (:finite(low), :finite(high)) => high.checked_add(cost) is some(limit) and low <= limit
    else => false
  }
}

// Whether `are_sound` accepts the findings, given a set of these starts.
pub spec fn Findings.will_pass(self, graph: Graph, starts: [Int]) -> Bool {
  every set: Set<Int> {
    if every node: Int { set.has(node) == starts.has(node) } { @are_sound(graph, set) }
  }
}

// Whether each loop that's blamed repeats no node but its first. No label depends on this, so the
// check leaves it out.
pub spec fn Findings.have_simple_loops(self, graph: Graph) -> Bool {
  every node in 0..graph.node_count {
    if @fallout.has_root(node) and @loops.get(node) is some(cycle) { cycle.leaves_no_node_twice() }
  }
}

// Sound findings leave out no walk, wherever it starts, and none beats the label at its end.
pub proof fn no_walk_does_better(findings: Findings, graph: Graph, starts: Set<Int>, walk: Walk) {
  require findings.are_sound(graph, starts), graph.has_walk(walk)
  claim allows_walk_from(findings.label(walk.end()), findings.label(walk.start()), walk.cost)

  spec first = findings.label(walk.start())
  prove every i in 0..=walk.edges.size {
    allows_walk_from(findings.label(walk.nodes[i]), first, graph.total(walk.edges[..i]))
  }
}

// Whether a node with this label could have a walk to it, from one that's labeled `base`, at this
// cost.
pub spec fn allows_walk_from(label: Label, base: Label, cost: Int) -> Bool {
  match base {
    :unreachable => true
    :finite(lowest) => allows(label, lowest + cost)
    :unbounded => label is :unbounded
  }
}

// Whether a node with this label could have a walk to it, from a start, at this cost.
pub spec fn allows(label: Label, cost: Int) -> Bool {
  match label {
    :unreachable => false
    :finite(lowest) => lowest <= cost
    :unbounded => true
  }
}
