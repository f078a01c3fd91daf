// Prints the times of two graphs that meet Bellman-Ford's worst case, though just one cost is
// negative. Each doubling of the nodes takes at least four times as long. Time it with
// `stet build`.
import bellman { Edge, Graph, Paths }
import random
import /test/support/timing { timed }

// Each shape is a chain whose links cost 1, with costlier edges that jump far ahead.
type Shape =
  // Each link goes both ways.
  | two_way
  // Just one edge leads back. But the depth-first search enters at the chain's second place and
  // follows useless edges through the odd places, so a sweep takes those before all the even ones.
  | one_deadline

fn run(shape: Shape, node_count: Size) {
  var rng = random.new(1), links = List<(Int, Int, Int)>()
  last = node_count - 1
  for place in 0..last {
    links.push(match shape {
      :two_way => (place + 1, place, 1)
      :one_deadline => (place, min(place + 2, last), 10 * node_count)
    })

    for _ in 0..4 {
      to = rng.between(place + 1, last)
      links.push((place, to, 2 * (to - place) - 1))
    }

    links.push((place, place + 1, 1))
  }

  // Without this, the search would sweep in order of cost.
  links.push((last - 1, last, -1))

  var nodes = List.filled_by(node_count, node => Int(node))
  if shape is :one_deadline {
    links.push((last, 0, 1))
    nodes.swap(0, 1)
  }

  edges = links.map(((from, to, cost)) => Edge { from: nodes[from], to: nodes[to], cost })
  graph = Graph(node_count, edges)
  paths = timed("{shape}, {node_count} nodes", max_time: none, () => Paths(graph, [nodes[0]]))
  if paths.label(nodes[last]) != :finite(last - 2) { panic("wrong label") }
}

fn main() {
  for shape in Shape.all {
    for node_count in [8000, 16_000, 32_000] { run(shape, node_count) }
  }
}
