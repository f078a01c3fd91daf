// Graphs and helpers for the tests to share.
import random
import tasks
import ./graph { Edge, Graph }

// The test has to call `sim.allow_panics` first.
pub fn panics(call: fn()) -> Bool {
  tasks.isolated(() => call()) catch tasks.StopReport(_) { return true }
  false
}

// Each edge is written as (from, to, cost).
pub fn graph_of(node_count: Size, edges: [(Int, Int, Int)]) -> Graph {
  Graph(node_count, edges.map(((from, to, cost)) => Edge { from, to, cost }))
}

// So few nodes and costs make loops, ties and parallel edges common.
pub const small_node_count = 6
pub type SmallNode = Int where 0 <= it < small_node_count
pub type SmallCost = Int where -3 <= it <= 6
pub type SmallEdges = List<(SmallNode, SmallNode, SmallCost)>

pub fn small_graph(edges: SmallEdges) -> Graph {
  // A tuple of small numbers converts to one of Ints, but a whole list of them doesn't.
  graph_of(small_node_count, edges.map(edge => edge))
}

// Sums of these leave the range of an Int, or cancel out to almost nothing.
pub type ExtremeCost = near_lowest(Nudge) | near_highest(Nudge) | small(SmallCost) | other(Int)
pub type Nudge = Int where 0 <= it <= 2
pub type ExtremeEdges = List<(SmallNode, SmallNode, ExtremeCost)>

pub fn extreme_graph(edges: ExtremeEdges) -> Graph {
  graph_of(small_node_count, edges.map(((from, to, cost)) => (from, to, cost.value())))
}

fn ExtremeCost.value(self) -> Int {
  match self {
    :near_lowest(nudge) => Int.min_value() + nudge
    :near_highest(nudge) => Int.max_value() - nudge
    :small(cost) => cost
    :other(cost) => cost
  }
}

// Each step down the stairs pays about as much as an Int holds, and each step up charges it back.
// So totals run far outside an Int, while ties and loops are decided by their last few units.
pub fn steep_graph(seed: u64) -> Graph {
  var rng = random.new(seed), edges = List<Edge>()
  (node_count, nodes_per_step) = (rng.between(1, 60), 3)
  rise = (Int.max_value() - 3) * if rng.below(2) == 0 { 1 } else { -1 }
  for _ in 0..5 * node_count {
    from = rng.below(node_count)
    to = (from + rng.between(-2, nodes_per_step)).clamp(0, node_count - 1)
    toll = if rng.below(100) == 0 { -4 } else { rng.below(4) }
    edges.push(Edge { from, to, cost: rise * (to / nodes_per_step - from / nodes_per_step) + toll })
  }

  Graph(node_count, edges)
}

// Hundreds of nodes in no order, which range from a few loose trees to one large component. At most
// two edges have a rebate, so that much of the graph stays finite.
pub fn sprawling_graph(seed: u64) -> Graph {
  var rng = random.new(seed), edges = List<Edge>()
  node_count = rng.between(200, 500)
  (reach_back, reach_ahead) = (rng.below(12), rng.between(2, 40))
  heights = List.filled_by(node_count, _ => rng.between(-(1 << 61), 1 << 61))
  var nodes = List.filled_by(node_count, node => Int(node))
  rng.shuffle(edit nodes[1..])
  for _ in 0..rng.between(node_count, 5 * node_count) {
    place = rng.below(node_count)
    from = nodes[place]
    to = nodes[(place + rng.between(-reach_back, reach_ahead)).clamp(0, node_count - 1)]
    edges.push(Edge { from, to, cost: rng.below(10) + heights[to] - heights[from] })
  }

  for id in 0..rng.below(3) { edges[id].cost -= 100 }
  Graph(node_count, edges)
}

// A chain of tasks with edges that jump ahead, and a few deadlines that lead back. About one
// deadline in four is missed. The queue alone is slow to settle these, so most of them get swept.
pub fn schedule_graph(seed: u64) -> Graph {
  var rng = random.new(seed), edges = List<Edge>()
  last = rng.between(100, 200)
  var nodes = List.filled_by(last + 1, node => Int(node))
  rng.shuffle(edit nodes[1..])
  for place in 0..last {
    for to in List.filled_by(4, _ => rng.between(place + 1, last)) + [place + 1] {
      edges.push(Edge { from: nodes[place], to: nodes[to], cost: -1 })
    }
  }

  for _ in 0..rng.between(1, 3) {
    (from, to) = (last - rng.below(20), rng.below(20))
    edges.push(Edge { from: nodes[from], to: nodes[to], cost: from - to + rng.between(-1, 2) })
  }

  Graph(last + 1, edges)
}

// Most edges lead a few nodes forward and some lead back, so paths are long and loops are local.
// Hidden heights make about half of the costs negative, but only a rebate can make a loop so.
pub fn winding_graph(seed: u64) -> Graph {
  var rng = random.new(seed), edges = List<Edge>()
  node_count = rng.between(1, 60)
  heights = List.filled_by(node_count, _ => rng.below(100))
  for _ in 0..rng.below(4 * node_count) {
    from = rng.below(node_count)
    to = (from + rng.between(-3, 6)).clamp(0, node_count - 1)
    rebate = if rng.below(25) == 0 { 20 } else { 0 }
    edges.push(Edge { from, to, cost: rng.below(10) + heights[to] - heights[from] - rebate })
  }

  Graph(node_count, edges)
}

// A cheap chain, with costlier edges that jump ahead and some that lead back. No cost is negative,
// and many are 0. The queue alone is slow to settle these, and half have totals too large for an
// Int.
pub fn toll_graph(seed: u64) -> Graph {
  var rng = random.new(seed), edges = List<Edge>()
  (last, unit) = (rng.between(100, 200), if rng.below(2) == 0 { 1 } else { 1 << 53 })
  for from in 0..last {
    for _ in 0..4 {
      to = rng.between(from + 1, last)
      edges.push(Edge { from, to, cost: unit * (3 * (to - from) - 1) })
    }

    edges.push(Edge { from, to: from + 1, cost: unit * rng.below(2) })
    if rng.below(150) != 0 {
      edges.push(Edge { from: from + 1, to: from, cost: rng.below(2) })
    }
  }

  edges.push(Edge { from: last + 1, to: 0, cost: if unit == 1 { 0 } else { Int.max_value() } })
  Graph(last + 2, edges)
}
