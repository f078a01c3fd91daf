import ./samples { SmallEdges, graph_of, small_graph }

test "an edge has to join two nodes of the graph" {
  node = each(-1, 3, Int.min_value(), Int.max_value())
  expect graph_of(3, [(0, 2, 1), (node, 0, 1)]) fails NoSuchNode { node, node_count: 3 }
  expect graph_of(3, [(0, 2, 1), (0, node, 1)]) fails NoSuchNode { node, node_count: 3 }
}

expect "{NoSuchNode { node: 3, node_count: 3 }}" == "there's no node 3 in a graph of 3 nodes"

test "a refusal says \"1 node\" of a graph that has just one" {
  expect graph_of(1, [(0, 1, 0)]) fails NoSuchNode(refusal)
    and "{refusal}" == "there's no node 1 in a graph of 1 node"
}

test "a walk lists its nodes, and adds up the edges that it takes" {
  graph = graph_of(2, [(0, 1, 5), (0, 1, 2), (1, 0, -4)])
  expect graph.walk(0, [1, 2, 0]) == Walk { nodes: [0, 1, 0, 1], edges: [1, 2, 0], cost: 3 }
  expect graph.walk(1, []) == Walk { nodes: [1], edges: [], cost: 0 }
}

test "there's no walk across a gap, along a missing edge or from a missing node" {
  graph = graph_of(2, [(0, 1, 5)])
  expect graph.walk(1, [0]) is none and graph.walk(0, [0, 0]) is none
  expect graph.walk(0, [1]) is none
  expect graph.walk(each(-1, 2), []) is none
}

fn read_id(text: Str) -> Int { text.to_int() else panic("an id is a whole number") }

test "a number that names no edge gives no walk, even if it's negative" {
  graph = graph_of(2, [(0, 1, 3)])
  id = read_id(each("-1", "-9223372036854775808", "1"))
  expect graph.walk(0, [id]) is none and graph.walk(0, [0, id]) is none
}

test "any whole numbers give a walk exactly when they all name edges" (ids: List<Int>, at: u8) {
  // Any list of these edges joins up.
  graph = graph_of(1, [(0, 0, 5), (0, 0, -7)])
  expect (graph.walk(0, ids) is not none) == ids.all(id => id is 0 | 1)

  // One bad number spoils a good list, wherever it is.
  for id in ids {
    var mixed: List<Int> = [0, 1, 1]
    mixed.insert(at % 4, id)
    expect graph.walk(0, mixed)?.cost == match id {
      0 => -4
      1 => -16
      else => none
    }
  }
}

test "a walk's own edges can be followed again" {
  graph = graph_of(2, [(0, 1, 3)])
  expect graph.walk(0, [read_id("0")]) is some(walk)
    and walk.cost == 3
    and graph.walk(0, walk.edges) == walk
}

test "a walk's cost may be too large for an Int" {
  cost = each(Int.min_value(), Int.max_value())
  expect graph_of(1, [(0, 0, cost)]).walk(0, [0, 0, 0])?.cost == 3 * i128(cost)
}

test "a node's exits are just the edges that leave it, in order" (edges: SmallEdges) {
  graph = small_graph(edges)
  for node in 0..graph.node_count {
    var expected = List<Exit>()
    for id, (from, to, cost) in edges {
      if from == node { expected.push(Exit { id, to, cost }) }
    }

    expect graph.exits_of(node) == expected
  }
}
