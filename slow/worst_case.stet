// Prints the times of two graphs that meet Bellman-Ford's worst case, though just one cost is
// negative. Without that cost, test/any_order.stet finds the same shapes about linear. With it,
// each doubling of the nodes takes at least four times as long. Time it with `stet build`.
import bellman { Paths }
import random
import /test/support/shapes { Order, TollRoad, numbered_graph }
import /test/support/timing { timed }

fn run(shape: TollRoad, node_count: Size) {
  var rng = random.new(1)
  last = node_count - 1

  // Without the negative cost, the search would sweep in order of cost.
  links = shape.links(last, edit rng) + [(last - 1, last, -1)]

  // The depth-first search then enters at the chain's second place and follows the useless edges
  // through the odd places, so a sweep takes those before all the even ones.
  var nodes = Order.rising.of_numbers(node_count, edit rng)
  if shape is :one_deadline { nodes.swap(0, 1) }

  graph = numbered_graph(nodes, links)
  paths = timed("{shape}, {node_count} nodes", max_time: none, () => Paths(graph, [nodes[0]]))
  if paths.label(nodes[last]) != :finite(last - 2) { panic("wrong label") }
}

fn main() {
  for shape in [TollRoad.two_way, :one_deadline] {
    for node_count in [8000, 16_000, 32_000] { run(shape, node_count) }
  }
}
