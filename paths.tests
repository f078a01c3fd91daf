import sim
import ./samples { SmallEdges, SmallNode, graph_of, panics, small_graph, winding_graph }

test "a start has to be a node of the graph" {
  node = each(-1, 2)
  expect Paths(graph_of(2, []), [0, node]) fails NoSuchNode { node, node_count: 2 }
  expect Paths(graph_of(0, []), [node]) fails NoSuchNode { node, node_count: 0 }
}

test "a graph with no nodes has no loop, no walk and no start" {
  graph = graph_of(0, [])
  expect Paths(graph, []).blamed_loops().is_empty()
  expect graph.walk(0, []) is none
  expect Paths(graph, [0]) fails NoSuchNode(refusal)
    and "{refusal}" == "there's no node 0 in a graph of 0 nodes"
}

test "asking about a missing node panics" {
  paths = Paths(graph_of(2, [(0, 1, 3)]), [0])
  node = each(-1, 2)
  sim.allow_panics(3)
  expect panics(() => { _ = paths.label(node) })
  expect panics(() => { _ = paths.path_to(node) })
  expect panics(() => { _ = paths.loop_behind(node) })
}

test "a path names the cheapest of several parallel edges" {
  paths = Paths(graph_of(4, [(0, 1, 5), (0, 1, 2), (0, 1, 3), (1, 2, -4)]), [0])
  expect paths.path_to(2) == Walk { nodes: [0, 1, 2], edges: [1, 3], cost: -2 }
  expect paths.path_to(0) == Walk { nodes: [0], edges: [], cost: 0 }
  expect paths.path_to(3) is none and paths.loop_behind(3) is none and paths.loop_behind(2) is none
}

test "a path begins at whichever start is best" {
  paths = Paths(graph_of(3, [(0, 2, 4), (1, 2, 3)]), [0, 1])
  expect paths.path_to(2) == Walk { nodes: [1, 2], edges: [1], cost: 3 }
}

test "an unbounded node has a way to its loop, around it and on from it" {
  paths = Paths(graph_of(4, [(0, 1, 7), (1, 2, 1), (2, 1, -2), (2, 3, 9)]), [0])
  expect paths.path_to(3) is none
  expect paths.loop_behind(3) == NegativeLoop {
    lead_in: Walk { nodes: [0, 1], edges: [0], cost: 7 },
    cycle: Walk { nodes: [1, 2, 1], edges: [1, 2], cost: -1 },
    lead_out: Walk { nodes: [1, 2, 3], edges: [1, 3], cost: 10 },
  }
}

test "each node is blamed on a loop that leads to it" {
  paths = Paths(graph_of(3, [(0, 1, 0), (0, 2, 0), (1, 1, -1), (2, 2, -2)]), [0])
  expect paths.loop_behind(1)?.cycle.edges == [2] and paths.loop_behind(2)?.cycle.edges == [3]
}

test "costs are exact beyond the range of an Int" {
  cost = each(Int.min_value(), Int.max_value())
  paths = Paths(graph_of(4, [(0, 1, cost), (1, 2, cost), (2, 3, cost)]), [0])
  expect paths.label(3) == :finite(3 * i128(cost)) and paths.path_to(3)?.cost == 3 * i128(cost)
}

test "with no negative cost, free loops, repeated starts and huge totals are still right" {
  high = Int.max_value()
  graph =
    graph_of(7, [(0, 1, 0), (1, 0, 0), (1, 2, 7), (3, 2, 4), (2, 2, 0), (2, 4, high), (4, 5, high)])
  paths = Paths(graph, [0, 3, 3])
  costs: List<i128> = [0, 0, 4, 0, (1 << 63) + 3, (1 << 64) + 2]
  for node, cost in costs { expect paths.label(node) == :finite(cost) }
  expect paths.path_to(5)?.edges == [3, 5, 6] and paths.label(6) is :unreachable
}

test "a loop of the most extreme costs is negative by just one" {
  paths = Paths(graph_of(2, [(0, 1, Int.max_value()), (1, 0, Int.min_value())]), [0])
  expect paths.loop_behind(1)?.cycle.cost == -1
}

fn is_without_repeats(nodes: [Size]) -> Bool { Set.of(nodes).size == nodes.size }

test "no path or loop visits a node twice" (seed: u64) {
  graph = winding_graph(seed)
  paths = Paths(graph, [0, graph.node_count / 2])
  for node in 0..graph.node_count {
    if paths.path_to(node) is some(path) { expect is_without_repeats(path.nodes) }
    if paths.loop_behind(node) is some(found) {
      expect is_without_repeats(found.cycle.nodes[1..])
      expect is_without_repeats(found.lead_in.nodes) and is_without_repeats(found.lead_out.nodes)
    }
  }
}

fn three_loops() -> Graph {
  graph_of(6, [(0, 1, 1), (1, 1, -1), (0, 2, 1), (2, 3, 2), (3, 2, -5), (3, 4, 0), (5, 5, -9)])
}

test "the loops that a search blames are listed by where they begin" {
  first = Walk { nodes: [1, 1], edges: [1], cost: -1 }
  second = Walk { nodes: [2, 3, 2], edges: [3, 4], cost: -3 }
  third = Walk { nodes: [5, 5], edges: [6], cost: -9 }
  expect Paths(three_loops(), [0]).blamed_loops() == [first, second]
  expect Paths(three_loops(), [0, 5]).blamed_loops() == [first, second, third]
}

test "no loop is listed if no start leads to one" {
  expect Paths(three_loops(), [4]).blamed_loops().is_empty()
  expect Paths(three_loops(), []).blamed_loops().is_empty()
}

fn loops_node_by_node(paths: Paths) -> List<Walk> {
  var loops = List<Walk>()
  for node in 0..paths.graph.node_count {
    if paths.loop_behind(node) is some(found) { loops.push_unique(found.cycle) }
  }

  loops.sorted_by(cycle => cycle.start())
}

test "the list has just the loops that are behind some node" (
  edges: SmallEdges,
  starts: List<SmallNode>,
  seed: u64,
) {
  winding = winding_graph(seed)
  for paths in [Paths(small_graph(edges), starts), Paths(winding, [0, winding.node_count / 2])] {
    expect paths.blamed_loops() == loops_node_by_node(paths)

    // They share no node, which is why the list is never larger than the graph.
    expect is_without_repeats(paths.blamed_loops().flat_map(cycle => copy cycle.nodes[1..]))
  }
}
