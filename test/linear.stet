// Fails unless these graphs with no loops take linear time to make, to search and to find offsets
// for, both as they are and with one edge added that leads back.
import bellman { Edge, Graph, Label, Offsets, Paths }
import random
import ./support/shapes { Order }
import ./support/timing { check_about_linear }

// Each shape is a chain through all of the nodes, and some edges that jump ahead along it.
type Shape = chain | skips | scattered | fan_out | fan_in | hub

// An edge back to the beginning of the chain, as a deadline is in a schedule. It leaves from the
// end of the chain, except for a `midway` one. Only a `missed` one makes a negative loop.
type Deadline = absent | loose | exact | missed | midway

fn jumps(shape: Shape, place: Int, last: Int, edit rng: random.Rng) -> List<(Int, Int)> {
  match shape {
    :chain => []
    :skips => [(place, min(place + 2, last))]
    :scattered => List.filled_by(4, _ => (place, rng.between(place + 1, last)))
    :fan_out => [(0, last - place)]
    :fan_in => [(place, last)]
    :hub => if place < last / 2 { [(place, last / 2)] } else { [(last / 2, place + 1)] }
  }
}

// Returns the place that a deadline's edge leaves from, and its cost.
fn Deadline.edge(self, last: Int) -> (Int, Int)? {
  match self {
    :absent => none
    :loose => (last, 2 * last)
    :exact => (last, last)
    :missed => (last, last - 1)
    :midway => (last / 2, last)
  }
}

data Sample { node_count: Size, edges: List<Edge>, first: Int, last: Int, is_late: Bool }

// Every edge pays 1, so each jump looks good at first, and is then beaten by the chain.
fn Sample.new(shape: Shape, numbering: Order, deadline: Deadline, node_count: Size) -> Sample {
  var rng = random.new(1), edges = List<Edge>()
  nodes = numbering.of_numbers(node_count, edit rng)
  last = node_count - 1
  for place in 0..last {
    for (from, to) in jumps(shape, place, last, edit rng) + [(place, place + 1)] {
      edges.push(Edge { from: nodes[from], to: nodes[to], cost: -1 })
    }
  }

  if deadline.edge(last) is some((from, cost)) {
    edges.push(Edge { from: nodes[from], to: nodes[0], cost })
  }

  Sample { node_count, edges, first: nodes[0], last: nodes[last], is_late: deadline is :missed }
}

// Making the graph and finding offsets are timed too, which test/any_order.stet leaves out.
fn Sample.run(self) {
  expected: Label = if @is_late { :unbounded } else { :finite(1 - @node_count) }
  graph = Graph(@node_count, copy @edges)
  if Paths(graph, [@first]).label(@last) != expected { panic("wrong label") }
  offset = Label.finite(Offsets(graph).at(@last)) catch _ { Label.unbounded }
  if offset != expected { panic("wrong offset") }
}

fn main() {
  for shape in Shape.all {
    for numbering in Order.all {
      for deadline in Deadline.all {
        check_about_linear(
          "{shape}, {numbering}, {deadline}",
          node_count => Sample(shape, numbering, deadline, node_count),
          sample => sample.run(),
        )
      }
    }
  }
}
