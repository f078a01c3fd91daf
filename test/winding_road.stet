// Searches a grid whose cheapest route winds along every row, with its edges and nodes in several
// orders. Checks the costs, and prints the times.
import bellman { Edge, Graph, Offsets, Paths }
import ./support/timing { timed }

const side = 700
const node_count = side * side
const bottom_left = node_count - side
const bottom_right = node_count - 1

// Each search should take a fraction of this.
const max_time = 10s

fn edges_in_row_order(right_cost: Int, left_cost: Int) -> List<Edge> {
  var edges = List<Edge>()
  for node in 0..node_count {
    (row, column) = (node / side, node % side)
    if column < side - 1 {
      edges.push(Edge { from: node, to: node + 1, cost: right_cost })
      edges.push(Edge { from: node + 1, to: node, cost: left_cost })
    }

    if row < side - 1 {
      bend = if row % 2 == 0 { side - 1 } else { 0 }
      cost = if column == bend { 1 } else { 2000 }
      edges.push(Edge { from: node, to: node + side, cost })
      edges.push(Edge { from: node + side, to: node, cost })
    }
  }

  edges
}

fn renumber(node: Int) -> Int { 7919 * node % node_count }

fn search(name: Str, graph: Graph) -> Paths { timed(name, max_time, () => Paths(graph, [0])) }

fn run_listed(name: Str, take edges: List<Edge>) {
  paths = search(name, Graph(node_count, edges))
  if paths.label(bottom_left) != :finite(489_999) or paths.label(bottom_right) != :finite(489_300) {
    panic("wrong costs for {name}")
  }
}

fn run_renumbered() {
  edges = edges_in_row_order(1, 1)
    .map(edge => Edge { ..edge, from: renumber(edge.from), to: renumber(edge.to) })
    .sorted_by(edge => (edge.from, edge.to))
  paths = search("renumbered", Graph(node_count, edges))
  if paths.label(336_700) != :finite(489_999) { panic("wrong cost when renumbered") }
}

fn run_adjusted() {
  offsets = Offsets(Graph(node_count, edges_in_row_order(6, -4).reversed()))
  paths = search("adjusted", offsets.adjusted_graph())
  for (node, real_cost) in [(bottom_left, 489_999), (bottom_right, 492_795)] {
    :finite(cost) = paths.label(node) else panic("node {node} isn't finite when adjusted")
    if offsets.original_cost(0, node, cost) != real_cost { panic("wrong real cost for {node}") }
  }
}

fn main() {
  run_listed("row order", edges_in_row_order(1, 1))
  run_listed("reversed", edges_in_row_order(1, 1).reversed())
  run_renumbered()
  run_adjusted()
}
