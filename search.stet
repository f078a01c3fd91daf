// Bellman-Ford, with a queue of the nodes whose costs have fallen and Tarjan's subtree disassembly.
//
// The best paths so far form trees. When a node gets cheaper, the costs of its descendants are out
// of date, so they're cut off and aren't scanned until the saving reaches them. If that cuts off
// the very node that offered the saving, a negative loop has just closed. All that the loop leads
// to is then unbounded and leaves the search, which goes on with the other nodes.
//
// Strongly connected components are settled one at a time, each after all those that lead to it.
// Otherwise a graph with no loops at all could take quadratic time. `Search.settle` says how long a
// component takes.
//
// No path in the trees repeats a node, so costs stay far inside an i128 even if there are loops.
part proofs/search

import ./adjacency { Exit }
import ./findings { Findings }
import ./forest { Branch, Forest }
import ./graph { Graph, Walk, could_total }
import ./preorder { Preorder, depth_is_bounded }

// With these for costs, one comparison decides whether an edge improves on a node of any kind.
const unreached = i128.max_value()
const bottomless = i128.min_value()

// A sweep is due once the queue has done this many times the work of scanning a whole component.
// Most components are settled before that, and sweeps that don't help add little to the others.
const rounds_per_sweep = 4

// The order in which a sweep scans a component's waiting nodes.
type Sweep = along_edges | by_cost

// Why a run of the queue ended.
type QueueRun = emptied | budget_spent

type Search {
  costs: List<i128>,
  // The last edge of each node's best path. It outlasts a cut, so that a loop can be traced.
  vias: List<Size?>,
  tree: Preorder,
  queue: Deque<Size> = Deque(),
  // Whether a node is in the queue, or will be when its component's turn comes.
  is_waiting: List<Bool>,
  fallout: Forest = Forest {},
  loops: Map<Size, Walk> = Map(),
  starts: ProofOnly<List<Int>>,
  staleness: ProofOnly<Staleness>,
}

internal fn search(graph: Graph, starts: [Int]) -> Findings {
  proved require every start in starts { graph.has_node(start) }
  claim never panics
  claim terminates
  claim result.will_pass(graph, starts), result.have_simple_loops(graph)

  var state = Search(graph.node_count, proof_only(starts))
  for done, start in starts {
    invariant state.is_grounded(graph), state.starts == starts
    invariant every is_waiting in state.is_waiting { is_waiting }
    invariant every i in 0..done { state.costs[starts[i]] <= 0 }
    invariant state.is_valid(graph), every via in state.vias { via is none }
    invariant state.fallout.branches.is_empty()

    state.add_start(start)
  }

  later_sweeps: Sweep = if graph.edges.any(edge => edge.cost < 0) { :along_edges } else { :by_cost }
  for component in reverse 0..graph.components.count() {
    invariant state.is_on_track(graph, none)
    invariant state.starts == starts, every start in starts { state.costs[start] <= 0 }
    invariant every node, is_waiting in state.is_waiting {
      if is_waiting { graph.components.has_below(component, node) }
    }

    state.settle(graph, graph.components.members(component), later_sweeps)
  }

  var approaches = Forest {}
  if not state.loops.is_empty() { _ = approaches.spread(graph, starts) }
  cheapest = Forest { branches: List.filled_by(graph.node_count, node => state.branch(node)) }
  spec finished = state
  findings = Findings { cheapest, fallout: state.fallout, loops: state.loops, approaches }
  proof finished_search_passes(finished, graph, findings)
  findings
}

fn Search.new(node_count: Size, starts: ProofOnly<List<Int>>) -> Search {
  Search {
    costs: List.filled(node_count, unreached),
    vias: List.filled(node_count, none),
    tree: Preorder(node_count),
    is_waiting: List.filled(node_count, true),
    starts,
    staleness: proof_only(Staleness { counts: [] }),
  }
}

fn Search.add_start(edit self, start: Size) {
  if @tree.has(start) { return }
  @costs[start] = 0
  @tree.add_root(start)
}

// Scans the members of one component until none of them can get any cheaper.
//
// The queue settles most components within its budget. But one edge that leads back can join a long
// chain into a component that would take it quadratic time. So each time that the budget is spent,
// a sweep scans the waiting nodes in a better order. The first is along the edges, since that's
// much cheaper than going by cost, and is often enough.
//
// If some cost is negative, the later sweeps are along the edges too. That usually helps, but the
// worst case is still nodes times edges.
//
// If no cost is negative, the second sweep is by cost, and leaves no saving to be made. The queue
// holds each member at most once, so it then empties within one pass, which is under its budget.
// That's at most three runs of the queue and two sweeps. Each is a few passes over the component,
// with a logarithm for a sort or a heap, and no node is in two components. So the whole search
// takes time in proportion to the nodes and edges, times that logarithm. No proof covers this, and
// test/any_order.stet and test/winding_road.stet time it.
fn Search.settle(edit self, graph: Graph, members: [Size], later_sweeps: Sweep) {
  proved require @is_on_track(graph, none)
  proved require every node in members { graph.has_node(node) }
  claim never panics
  claim terminates
  claim @is_on_track(graph, none)
  claim @has_advanced(old self), @queue.is_empty(), every node in members { not @is_deferred(node) }

  @seed_queue(graph, members)
  budget = rounds_per_sweep * work_to_scan_all(graph, members)
  if @run_queue(graph, budget) is :emptied { return }

  @sweep_along_edges(graph, members)
  while @run_queue(graph, budget) is :budget_spent {
    decreases @work_left()

    match later_sweeps {
      :along_edges => @sweep_along_edges(graph, members)
      :by_cost => @sweep_by_cost(graph, members)
    }
  }
}

// Begins a component's turn. Those of its members that are in the tree join the queue.
fn Search.seed_queue(edit self, graph: Graph, members: [Size]) {
  proved require @is_on_track(graph, none)
  proved require every node in members { graph.has_node(node) }
  claim never panics
  claim terminates
  claim @is_on_track(graph, none)
  claim @has_advanced(old self), every node in members { not @is_deferred(node) }

  for node in members {
    @is_waiting[node] = false
    if @tree.has(node) { @enqueue(node) }
  }
}

// Scans nodes in the order of the queue, until it's empty or this much work has been done.
fn Search.run_queue(edit self, graph: Graph, budget: i128) -> QueueRun {
  proved require @is_on_track(graph, none)
  proved require 0 <= budget < i128.max_value() - Size.largest()  // The last scan may overshoot.
  claim never panics
  claim terminates
  claim @is_on_track(graph, none), @has_advanced(old self)
  claim if result is :emptied { @queue.is_empty() } else { @work_left() < (old self).work_left() }

  var work: i128 = 0
  while @queue.pop_front() is some(node) {
    invariant @is_on_track(graph, none), 0 <= work <= budget
    invariant @has_advanced(old self), @work_left() <= (old self).work_left()
    decreases @work_left()

    @is_waiting[node] = false
    if not @tree.has(node) { continue }
    @scan(graph, node)
    work += work_to_scan(graph, node)
    if work >= budget { return :budget_spent }
  }

  :emptied
}

// Edges count as well as nodes, since one node may have most of them.
fn work_to_scan(graph: Graph, node: Size) -> Int { 1 + graph.exits_of(node).size }

// This isn't a `sum`, since an importer's proof would then need `work_to_scan` to return for any
// number at all, and not just for the graph's nodes.
fn work_to_scan_all(graph: Graph, nodes: [Size]) -> i128 {
  proved require every node in nodes { graph.has_node(node) }
  claim never panics

  // A node's exits are counted by a Size. So neither this sum nor a budget overflows an i128.
  claim 0 <= result <= nodes.size * (1 + Size.largest())

  var work: i128 = 0
  for node in nodes { work += work_to_scan(graph, node) }
  work
}

// Scans a component's waiting members out of turn, in an order that follows its edges. So a saving
// travels the whole length of any path that keeps to that order. They keep their places in the
// queue.
fn Search.sweep_along_edges(edit self, graph: Graph, members: [Size]) {
  proved require @is_on_track(graph, none)
  proved require every node in members { graph.has_node(node) }
  claim never panics
  claim terminates
  claim @is_on_track(graph, none)
  claim @has_advanced(old self), @work_left() <= (old self).work_left()

  for node in graph.components.in_forward_order(members) {
    if @is_waiting[node] and @tree.has(node) { @scan(graph, node) }
  }
}

// Scans a component's members out of turn, cheapest first and each at most once. If no cost is
// negative, the cheapest that's waiting can't get any cheaper, so this leaves no saving to be made.
fn Search.sweep_by_cost(edit self, graph: Graph, members: [Size]) {
  proved require @is_on_track(graph, none)
  proved require every node in members { graph.has_node(node) }
  claim never panics
  claim terminates
  claim @is_on_track(graph, none)
  claim @has_advanced(old self), @work_left() <= (old self).work_left()

  var unswept = Set.of(members), offers = Heap<(i128, Size)>()
  for node in members {
    if @is_waiting[node] { offers.push((@costs[node], node), is_cheaper) }
  }

  while offers.pop(is_cheaper) is some((_, node)) {
    invariant @is_on_track(graph, none)
    invariant every member in unswept { graph.has_node(member) }
    decreases (unswept.size, offers.size)

    if not (unswept.has(node) and @tree.has(node)) { continue }
    _ = unswept.swap_remove(node)
    @scan(graph, node)
    for exit in graph.exits_of(node) {
      if @vias[exit.to] == exit.id { offers.push((@costs[exit.to], exit.to), is_cheaper) }
    }
  }
}

// Compares pairs of a cost and a node. The node breaks ties, so that the heap never has to.
fn is_cheaper(a: (i128, Size), b: (i128, Size)) -> Bool { a < b }

fn Search.enqueue(edit self, node: Size) {
  if @is_waiting[node] { return }
  @is_waiting[node] = true
  @queue.push_back(node)
}

// Offers each of a node's neighbors the path through it.
fn Search.scan(edit self, graph: Graph, node: Size) {
  proved require @is_on_track(graph, node)
  proved require @tree.holds(node)
  claim never panics
  claim terminates
  claim @is_on_track(graph, none)
  claim @has_advanced(old self), @work_left() <= (old self).work_left()

  cost = @costs[node]
  exits = graph.exits_of(node)
  for done, exit in exits {
    invariant @is_on_track(graph, node)
    invariant @has_advanced(old self), @work_left() <= (old self).work_left()
    invariant @tree.holds(node), @costs[node] == cost
    invariant every i in 0..done { @costs[exits[i].to] <= cost + exits[i].cost }

    offer = cost + exit.cost
    if offer >= @costs[exit.to] { continue }

    spec uncut = @tree
    @tree.cut_off(exit.to)
    prove @is_valid_except(graph, exit.to), @can_climb_to(graph, uncut, exit.to)
    prove @is_grounded(graph), @misses_no_saving(graph, node)
    if not @tree.has(node) {
      @remove_fallout(graph, @trace_loop(graph, node, exit, proof_only(uncut)))
      return
    }

    @accept(graph, node, exit, offer)
  }
}

// Puts the node at the end of an exit into the tree, at the lower cost that it was offered.
fn Search.accept(edit self, graph: Graph, node: Size, exit: Exit, offer: i128) {
  proved require @is_valid_except(graph, exit.to),
    @is_grounded(graph),
    @misses_no_saving(graph, node)
  proved require exit.leaves(graph.edges, node), @tree.holds(node), not @tree.holds(exit.to)
  proved require offer == @costs[node] + exit.cost, offer < @costs[exit.to]
  claim never panics
  claim @is_on_track(graph, node), @tree.holds(node)
  claim @has_advanced(old self), @work_left() <= (old self).work_left()
  claim @costs == (old @costs).with_item_at(exit.to, offer)

  @costs[exit.to] = offer
  @vias[exit.to] = exit.id
  @tree.add_child(exit.to, node)
  @enqueue(exit.to)
  @staleness = proof_only(@staleness.aged(@tree))
}

// Returns the loop that's made by an exit from a node to itself, or to one of its ancestors.
fn Search.trace_loop(
  self,
  graph: Graph,
  node: Size,
  exit: Exit,
  uncut: ProofOnly<Preorder>,
) -> Walk {
  proved require @can_climb_to(graph, uncut, exit.to), @has_lost(uncut, node)
  proved require exit.leaves(graph.edges, node), @costs[node] + exit.cost < @costs[exit.to]
  claim never panics
  claim terminates
  claim graph.has_negative_loop(result), result.start() == exit.to, result.leaves_no_node_twice()

  var ids: List<Size> = [exit.id], at = node
  while at != exit.to {
    invariant @has_lost(uncut, at), ids.size > 0, ids[0] == exit.id
    invariant graph.can_follow(at, ids.reversed())
    invariant graph.total(ids) == @costs[node] + exit.cost - @costs[at]
    invariant graph.edges[ids[ids.size - 1]].from == at, keeps_climbing(graph, uncut, ids)
    decreases uncut.level(at)

    id = @vias[at] else panic("a node that has an ancestor isn't a root")
    ids.push(id)
    at = graph.edges[id].from
  }

  ids.reverse()
  graph.walk(exit.to, ids) else panic("a path in the tree is a walk")
}

// Takes all that a negative loop leads to out of the search, along with the loop itself.
fn Search.remove_fallout(edit self, graph: Graph, take cycle: Walk) {
  proved require @is_valid_except(graph, cycle.start()), graph.has_negative_loop(cycle)
  proved require @is_grounded(graph), @misses_no_saving(graph, none), @is_priced(cycle.start())
  proved require cycle.leaves_no_node_twice()
  claim never panics
  claim terminates
  claim @is_on_track(graph, none)
  claim @has_advanced(old self), @work_left() <= (old self).work_left()

  start = cycle.start()
  @loops[start] = cycle
  fallen = @fallout.spread(graph, [start])
  for done, node in fallen {
    invariant @has_room_for(graph),
      @tree.has_only_lost_nodes(old @tree),
      headroom(@costs) <= headroom(old @costs)
    invariant every i in 0..done {
      @costs[fallen[i]] == bottomless and not @tree.holds(fallen[i])
    }

    invariant every other, cost in @costs {
      cost == (old @costs)[other] or (cost == bottomless and @fallout.has(other))
    }

    invariant every other in 0..graph.node_count {
      if @is_priced(other) { @follows_via(graph, other) }
    }

    @tree.cut_off(node)
    @costs[node] = bottomless
  }
}

fn Search.branch(self, node: Size) -> Branch? {
  Branch { cost: @costs[node], depth: try @tree.depth(node), via: @vias[node] }
}
