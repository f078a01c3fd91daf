// Fails unless graphs with no loops take linear time to make, to search and to find offsets for.
//
// It times one large graph against a batch of small ones that have as many nodes in all, so the
// machine's speed cancels out. Linear time gives a ratio of 1, or a few times that once the large
// graph outgrows a cache. Quadratic time gives `batch_size`.
import bellman { Edge, Graph, Offsets, Paths }
import random

const small_node_count = 250
const batch_size = 128
const max_ratio = 24

// Other work on the machine can spoil a timing, but it won't make quadratic time look linear.
const max_attempts = 3

// Each shape is a chain through all of the nodes, and some edges that jump ahead along it.
type Shape = chain | skips | scattered | fan_out | fan_in

// The order of the nodes' numbers along the chain.
type Numbering = rising | falling | shuffled

// An edge from the end of the chain back to its beginning, as a deadline is in a schedule.
type Deadline = absent | loose

fn jumps(shape: Shape, place: Int, last: Int, edit rng: random.Rng) -> List<(Int, Int)> {
  match shape {
    :chain => []
    :skips => [(place, min(place + 2, last))]
    :scattered => List.filled_by(4, _ => (place, rng.between(place + 1, last)))
    :fan_out => [(0, last - place)]
    :fan_in => [(place, last)]
  }
}

data Sample { node_count: Size, edges: List<Edge>, first: Int, last: Int }

// Every edge pays 1, so each jump looks good at first, and is then beaten by the chain.
fn Sample.new(shape: Shape, numbering: Numbering, deadline: Deadline, node_count: Size) -> Sample {
  var rng = random.new(1), nodes = List.filled_by(node_count, node => Int(node))
  match numbering {
    :rising => {}
    :falling => nodes.reverse()
    :shuffled => rng.shuffle(edit nodes)
  }

  var edges = List<Edge>()
  last = node_count - 1
  for place in 0..last {
    for (from, to) in jumps(shape, place, last, edit rng) + [(place, place + 1)] {
      edges.push(Edge { from: nodes[from], to: nodes[to], cost: -1 })
    }
  }

  if deadline is :loose {
    edges.push(Edge { from: nodes[last], to: nodes[0], cost: 2 * last })
  }

  Sample { node_count, edges, first: nodes[0], last: nodes[last] }
}

fn Sample.time(self, runs: Size) -> Duration {
  began = Clock.monotonic()
  lowest = 1 - @node_count
  for _ in 0..runs {
    graph = Graph(@node_count, copy @edges)
    if Paths(graph, [@first]).label(@last) != :finite(lowest) { panic("wrong label") }
    if Offsets(graph).at(@last) != lowest { panic("wrong offset") }
  }

  Clock.monotonic() - began
}

fn is_linear(shape: Shape, numbering: Numbering, deadline: Deadline) -> Bool {
  small = Sample(shape, numbering, deadline, small_node_count)
  large = Sample(shape, numbering, deadline, small_node_count * batch_size)
  for _ in 0..max_attempts {
    (batch_time, large_time) = (small.time(batch_size), large.time(1))
    Console.print(
      "{shape}, {numbering}, {deadline}: small graphs {batch_time}, large graph {large_time}"
    )
    if large_time <= batch_time * max_ratio { return true }
  }

  false
}

fn main() {
  for shape in Shape.all {
    for numbering in Numbering.all {
      if not is_linear(shape, numbering, :absent) { panic("{shape}, {numbering} isn't linear") }
    }
  }

  if not is_linear(:scattered, :rising, :loose) { panic("one deadline made the search quadratic") }
}
