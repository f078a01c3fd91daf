// Runs graphs of several shapes through the whole package, checks the labels and prints the times.
// An argument sets the number of nodes. It builds its own shapes, since it needs node 0 to lead to
// every other, which the scattered graph in support/shapes.stet doesn't promise.
import bellman { Edge, Graph, Offsets, Paths }
import random

table Shape | has_offsets: Bool {
  scattered | true  // Five edges from each node, to anywhere.
  grid      | true
  acyclic   | true  // Five negative edges from each node, which all lead forward.
  ring      | false  // One negative loop, through every node.
  comb      | false  // A chain of the even nodes. Each odd one hangs off it, with a loop of its own.
}

// In every shape, node 0 leads to all the others. Targets outside the graph are dropped later.
fn targets(shape: Shape, node: Int, node_count: Size, edit rng: random.Rng) -> List<Int> {
  match shape {
    :scattered => List.filled_by(4, _ => rng.below(node_count)) + [node + 1]
    :grid => [node + 1, node - 1, node + node_count.isqrt(), node - node_count.isqrt()]
    :acyclic => List.filled_by(4, _ => rng.between(node + 1, node_count)) + [node + 1]
    :ring => [(node + 1) % node_count]
    :comb => if node % 2 == 0 { [node + 1, node + 2] } else { [node] }
  }
}

fn edges_of(shape: Shape, node_count: Size) -> List<Edge> {
  var rng = random.new(1), edges = List<Edge>()

  // Differences in height make many costs negative, but cancel out around a loop.
  heights = List.filled_by(node_count, _ => rng.below(10_000))
  for from in 0..node_count {
    for to in targets(shape, from, node_count, edit rng) {
      if not (0 <= to < node_count) { continue }
      cost = match shape {
        :scattered | :grid => rng.below(1000) + heights[to] - heights[from]
        :acyclic | :ring | :comb => -1 - rng.below(1000)
      }

      edges.push(Edge { from, to, cost })
    }
  }

  edges
}

fn has_offsets(graph: Graph) -> Bool {
  _ = Offsets(graph) catch _ { return false }
  true
}

fn run(shape: Shape, node_count: Size) {
  edges = edges_of(shape, node_count)
  began = Clock.monotonic()
  graph = Graph(node_count, edges)
  built = Clock.monotonic()
  paths = Paths(graph, [0])
  searched = Clock.monotonic()
  if has_offsets(graph) != shape.has_offsets { panic("wrong answer about offsets for {shape}") }
  Console.print(
    "{shape}: graph {built - began}, paths {searched - built}, offsets {Clock.monotonic() - searched}"
  )

  for node in 0..node_count {
    is_bottomless = shape is :ring or (shape is :comb and node % 2 == 1)
    is_right = match paths.label(node) {
      :unreachable => false
      :finite(_) => not is_bottomless
      :unbounded => is_bottomless
    }

    if not is_right { panic("wrong label for node {node} of {shape}") }
  }

  last = node_count - 1
  if paths.path_to(last) is none and paths.loop_behind(last) is none {
    panic("no path or loop for the last node of {shape}")
  }
}

fn main() {
  node_count = match Env.args() {
    [] => 200_000
    [argument] => argument.to_int() else panic("the argument is a number of nodes")
    else => panic("there's at most one argument")
  }

  for shape in Shape.all { run(shape, node_count) }
}
