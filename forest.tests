import ./samples { SmallEdges, SmallNode, graph_of, small_graph }

test "spreading takes the fewest edges, and leaves the older trees alone" {
  graph = graph_of(6, [(0, 1, 1), (1, 2, 1), (0, 2, 9), (3, 2, 1), (3, 4, -2)])
  var forest = Forest {}
  expect forest.spread(graph, [0, 0]) == [0, 1, 2]
  expect forest.spread(graph, [1, 3]) == [3, 4]
  expect forest.walk_to(graph, 2) == Walk { nodes: [0, 2], edges: [2], cost: 9 }
  expect forest.walk_to(graph, 4) == Walk { nodes: [3, 4], edges: [4], cost: -2 }
  expect forest.walk_to(graph, 5) is none
}

test "a spread forest fits, and no edge leaves it" (edges: SmallEdges, roots: List<SmallNode>) {
  graph = small_graph(edges)
  var forest = Forest {}
  _ = forest.spread(graph, roots)
  expect forest.fits(graph) and roots.all(node => forest.has_root(node))
  expect graph.edges.all(edge => forest.has(edge.to) or not forest.has(edge.from))
}

test "a forest with a false branch doesn't fit" {
  graph = graph_of(3, [(0, 1, 4), (0, 2, 4), (1, 1, 0), (2, 1, 4)])
  honest = Branch { cost: 4, depth: 1, via: 0 }
  expect Forest { branches: [root, honest] }.fits(graph)

  false_branch = each(
    Branch { ..honest, cost: 3 },
    Branch { ..honest, depth: 2 },
    Branch { ..honest, via: none },
    Branch { ..honest, via: 1 },  // This edge leads somewhere else.
    Branch { ..honest, via: 2 },  // The node would be its own parent.
    Branch { ..honest, via: 3 },  // The parent isn't in the forest.
    Branch { ..honest, via: 4 },  // There's no such edge.
  )

  expect not Forest { branches: [root, false_branch] }.fits(graph)
}
