// The answers to one search: each node's label, and the path or loop that accounts for it.
import ./findings { Findings, Label, allows, no_walk_does_better }
import ./graph { Graph, NoSuchNode, Walk }
import ./search { search }

pub type Paths { pub readonly graph: Graph, pub readonly starts: Set<Int>, findings: Findings }
  claim @findings.are_sound(@graph, @starts)
  claim @findings.have_simple_loops(@graph)

// Why a node is unbounded. `lead_in` goes from a start to the loop, `cycle` goes once around it at
// a negative cost, and `lead_out` goes on to the node. Each extra lap makes that trip cheaper.
pub data NegativeLoop { lead_in: Walk, cycle: Walk, lead_out: Walk }

// Labels every node by the walks that reach it from any of the starts, each of which costs nothing
// to begin at.
pub fn Paths.new(graph: Graph, starts: [Int]) -> Paths fails NoSuchNode {
  claim never panics
  claim terminates
  claim succeeds == every start in starts { graph.has_node(start) }
  claim if fails refusal {
    refusal.is_true_of(graph.node_count) and starts.has(refusal.node)
  }

  claim if succeeds { identical(result.graph, graph) }
  claim if succeeds {
    every node: Int { result.starts.has(node) == starts.has(node) }
  }

  graph.check_starts(starts)

  // The search is proved to pass this check. The claims about labels and costs rest on the check
  // alone, so they hold however the search is changed.
  findings = search(graph, starts)
  start_set = Set.of(starts)
  if not findings.are_sound(graph, start_set) { panic("the search's findings failed their check") }
  Paths { graph, starts: start_set, findings }
}

// These claims say that no label is too high. `path_to` and `loop_behind` show that none is too
// low.
pub fn Paths.label(self, node: Int) -> Label {
  require @graph.has_node(node)
  claim never panics
  claim terminates

  // No walk from a start gets to an unreachable node, or to a finite one for less than its cost.
  claim every walk: Walk {
    if @is_route(walk, node) { allows(result, walk.cost) }
  }

  // No negative loop is missed.
  claim every found: NegativeLoop {
    if @is_to_blame(found, node) { result is :unbounded }
  }

  prove every found: NegativeLoop {
    if @is_to_blame(found, node) { @findings.label(node) is :unbounded }
  } by {
    no_walk_does_better(@findings, @graph, @starts, found.lead_in)
    no_walk_does_better(@findings, @graph, @starts, found.cycle)
    no_walk_does_better(@findings, @graph, @starts, found.lead_out)
  }

  prove every walk: Walk {
    if @is_route(walk, node) { allows(@findings.label(node), walk.cost) }
  } by {
    no_walk_does_better(@findings, @graph, @starts, walk)
  }

  @findings.label(node)
}

// Returns a cheapest path to a node from a start, or none if the node isn't finite.
pub fn Paths.path_to(self, node: Int) -> Walk? {
  require @graph.has_node(node)
  claim never panics
  claim terminates
  claim (result is not none) == (@label(node) is :finite(_))
  claim if result is some(path) { @is_route(path, node) and @label(node) == :finite(path.cost) }
  claim if result is some(path) { path.repeats_no_node() }

  @findings.cheapest.walk_to(@graph, node)
}

// Returns a loop that makes a node unbounded, or none if the node isn't unbounded.
pub fn Paths.loop_behind(self, node: Int) -> NegativeLoop? {
  require @graph.has_node(node)
  claim never panics
  claim terminates
  claim (result is not none) == (@label(node) is :unbounded)
  claim if result is some(found) { @is_to_blame(found, node) }
  claim if result is some(found) {
    found.lead_in.repeats_no_node()
      and found.cycle.leaves_no_node_twice()
      and found.lead_out.repeats_no_node()
  }

  if @label(node) is not :unbounded { return none }
  lead_out = @findings.fallout.walk_to(@graph, node) else never
  cycle = @findings.loops.get(lead_out.start()) else never
  lead_in = @findings.approaches.walk_to(@graph, lead_out.start()) else never
  NegativeLoop { lead_in, cycle, lead_out }
}

// Returns each loop that `loop_behind` gives for some node, in rising order of where they begin.
pub fn Paths.blamed_loops(self) -> List<Walk> {
  claim never panics
  claim terminates
  claim every i in 1..result.size { result[i - 1].start() < result[i].start() }

  // Each is blamed for the node where it begins, and no node is blamed on any other loop.
  claim every cycle in result {
    @graph.has_negative_loop(cycle) and @loop_behind(cycle.start())?.cycle == cycle
  }

  claim every node in 0..@graph.node_count {
    if @loop_behind(node) is some(found) { result.has(found.cycle) }
  }

  claim result.is_empty() == every node in 0..@graph.node_count { @label(node) is not :unbounded }

  prove every node in 0..@graph.node_count {
    if @begins_loop(node) { @label(node) is :unbounded }
  } by {
    loops_begin_unbounded(self, node)
  }

  var loops = List<Walk>()
  for node in 0..@graph.node_count {
    invariant every i in 1..loops.size { loops[i - 1].start() < loops[i].start() }
    invariant every cycle in loops {
      cycle.start() < node
        and @graph.has_negative_loop(cycle)
        and @begins_loop(cycle.start())
        and @findings.loops.get(cycle.start()) == cycle
    }

    invariant every earlier in 0..node {
      if @begins_loop(earlier) {
        @findings.loops.get(earlier) is some(cycle) and loops.has(cycle)
      }
    }

    if @begins_loop(node) { loops.push(@findings.loops.get(node) else never) }
  }

  // Each unbounded node is reached from one where a loop begins.
  prove every node in 0..@graph.node_count {
    if @label(node) is :unbounded { not loops.is_empty() }
  } by {
    blame_has_a_beginning(self, node)
  }

  prove every node in 0..@graph.node_count {
    if @loop_behind(node) is some(found) { loops.has(found.cycle) }
  } by {
    blame_has_a_beginning(self, node)
  }

  loops
}

// Whether the loop that's blamed for a node begins at that very node.
fn Paths.begins_loop(self, node: Int) -> Bool { @findings.fallout.has_root(node) }

// A label looks in `cheapest` first, and the check doesn't say outright that a loop's nodes aren't
// there. But if its first node were finite, one lap would beat that cost.
proof fn loops_begin_unbounded(paths: Paths, node: Int) {
  require paths.graph.has_node(node), paths.begins_loop(node)
  claim paths.label(node) is :unbounded

  if paths.findings.loops.get(node) is some(cycle) {
    no_walk_does_better(paths.findings, paths.graph, paths.starts, cycle)
  }
}

proof fn blame_has_a_beginning(paths: Paths, node: Int) {
  require paths.graph.has_node(node)
  claim if paths.label(node) is :unbounded {
    paths.loop_behind(node) is some(found)
      and paths.begins_loop(found.cycle.start())
      and paths.findings.loops.get(found.cycle.start()) == found.cycle
  }
}

// Whether a walk goes from a start to this node.
pub spec fn Paths.is_route(self, walk: Walk, node: Int) -> Bool {
  @graph.has_walk(walk) and @starts.has(walk.start()) and walk.end() == node
}

// Whether a loop of negative total lies on a walk from a start to this node.
pub spec fn Paths.is_to_blame(self, found: NegativeLoop, node: Int) -> Bool {
  @is_route(found.lead_in, found.cycle.start())
    and @graph.has_negative_loop(found.cycle)
    and @graph.has_walk(found.lead_out)
    and found.lead_out.start() == found.cycle.end()
    and found.lead_out.end() == node
}
