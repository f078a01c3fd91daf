import random
import ./findings { Label }
import ./graph { Edge }
import ./model { plain_labels }
import ./samples {
  ExtremeEdges, SmallEdges, SmallNode, extreme_graph, graph_of, schedule_graph, small_graph,
  sprawling_graph, steep_graph, toll_graph, winding_graph,
}

fn labels(graph: Graph, starts: [Int]) -> List<Label> {
  findings = search(graph, starts)
  expect findings.are_sound(graph, Set.of(starts))
  List.filled_by(graph.node_count, node => findings.label(node))
}

test "a rebate makes the longer way cheaper" {
  graph = graph_of(5, [(0, 1, 2), (1, 3, 1), (0, 2, 5), (2, 1, -4)])
  expect labels(graph, [0]) == [:finite(0), :finite(1), :finite(5), :finite(2), :unreachable]
}

test "a negative loop spoils only what comes after it" {
  graph = graph_of(5, [(0, 1, 1), (1, 2, 1), (2, 1, -2), (2, 3, 1000), (0, 4, 7)])
  expect labels(graph, [0]) == [:finite(0), :unbounded, :unbounded, :unbounded, :finite(7)]
}

test "a negative loop that no start reaches spoils nothing" {
  graph = graph_of(3, [(0, 1, 3), (2, 2, -1), (2, 1, 0)])
  expect labels(graph, [0]) == [:finite(0), :finite(3), :unreachable]
}

test "a loop that adds up to nothing isn't negative" {
  graph = graph_of(2, [(0, 1, -5), (1, 0, 5), (1, 1, 0)])
  expect labels(graph, [0]) == [:finite(0), :finite(-5)]
}

test "a start may be cheaper to reach from another, or be unbounded" {
  graph = graph_of(3, [(0, 1, -2), (2, 2, -1)])
  expect labels(graph, [1, 0, 2, 1]) == [:finite(0), :finite(-2), :unbounded]
}

test "with no starts, nothing is reached" {
  expect labels(graph_of(1, [(0, 0, -1)]), []) == [:unreachable]
  expect labels(graph_of(0, []), []) == []
}

test "small graphs get the textbook's labels" (edges: SmallEdges, starts: List<SmallNode>) {
  graph = small_graph(edges)
  expect labels(graph, starts) == plain_labels(graph, starts)
}

test "winding graphs get the textbook's labels" (seed: u64) {
  graph = winding_graph(seed)
  starts = [0, graph.node_count / 2]
  expect labels(graph, starts) == plain_labels(graph, starts)
}

test "extreme costs get the textbook's labels" (edges: ExtremeEdges, start: SmallNode) {
  graph = extreme_graph(edges)
  expect labels(graph, [0, start]) == plain_labels(graph, [0, start])
}

test "steep graphs get the textbook's labels" (seed: u64) {
  graph = steep_graph(seed)
  starts = [0, graph.node_count / 2]
  expect labels(graph, starts) == plain_labels(graph, starts)
}

test "sprawling graphs get the textbook's labels" (seed: u64) {
  set_time_limit(120s)
  graph = sprawling_graph(seed)
  expect labels(graph, [0, 1, 2]) == plain_labels(graph, [0, 1, 2])
}

test "schedules with deadlines get the textbook's labels" (seed: u64) {
  set_time_limit(120s)
  graph = schedule_graph(seed)
  expect labels(graph, [0]) == plain_labels(graph, [0])
}

test "graphs with no negative cost get the textbook's labels" (seed: u64) {
  set_time_limit(120s)
  graph = toll_graph(seed)
  last = graph.node_count - 1
  expect labels(graph, [last]) == plain_labels(graph, [last])
  expect labels(graph, [0, last - 9]) == plain_labels(graph, [0, last - 9])
}

test "the order of the edges and the numbering of the nodes change no label" (seed: u64) {
  set_time_limit(120s)
  var rng = random.new(seed)
  for graph in [toll_graph(seed), schedule_graph(seed), steep_graph(seed), winding_graph(seed)] {
    var numbers = List.filled_by(graph.node_count, node => Int(node))
    rng.shuffle(edit numbers)
    var edges = graph.edges.map(edge => {
      Edge { ..edge, from: numbers[edge.from], to: numbers[edge.to] }
    })

    rng.shuffle(edit edges)
    shuffled = labels(Graph(graph.node_count, edges), [numbers[0]])
    expect numbers.map(number => shuffled[number]) == labels(graph, [0])
  }
}

test "every graph of three nodes, with costs of -1 and 1, gets the textbook's labels" {
  // Each digit in base 3 says whether a pair of nodes has an edge, and what it costs.
  for code in 0..3.pow(9) {
    var edges = List<(Int, Int, Int)>()
    for pair in 0..9 {
      cost = code / 3.pow(pair) % 3 - 1
      if cost != 0 { edges.push((pair / 3, pair % 3, cost)) }
    }

    graph = graph_of(3, edges)
    expect labels(graph, [0]) == plain_labels(graph, [0])
  }
}

test "with no negative cost, one sweep by cost finishes a search from any point" (
  seed: u64,
  scans: u8,
) {
  set_time_limit(120s)
  graph = toll_graph(seed)
  var rng = random.new(seed), state = Search(graph.node_count, proof_only([0]))
  state.add_start(0)
  for step in 0..scans {
    node = if step == 0 { 0 } else { rng.below(graph.node_count) }
    state.is_waiting[node] = false
    if state.tree.has(node) { state.scan(graph, node) }
  }

  state.sweep_by_cost(graph, List.filled_by(graph.node_count, node => Size(node)))
  expect state.costs.map(cost => if cost == unreached { Label.unreachable } else { :finite(cost) })
    == plain_labels(graph, [0])
}
