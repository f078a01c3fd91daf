#!/bin/sh
# Fails unless a separate project, which adds the package and doesn't trust it, can prove that its
# own calls end without a panic. It proves the package's claims again, and may assume less than the
# package's own `stet prove` does.
set -eu

package=$PWD
project=$(mktemp -d)
trap 'rm -rf "$project"' EXIT
cd "$project"
stet new . tool empty
stet add "$package" local/bellman

cat > src/main.stet <<'END'
import local/bellman { Edge, Graph, LimitedWalks, Offsets, Paths }

fn can_search(graph: Graph) -> Bool {
  claim never panics
  claim terminates

  _ = Paths(graph, [0]) catch _ { return false }
  true
}

fn has_offsets(graph: Graph) -> Bool {
  claim never panics
  claim terminates

  _ = Offsets(graph) catch _ { return false }
  true
}

fn can_search_with_limit(graph: Graph) -> Bool {
  claim never panics
  claim terminates

  _ = LimitedWalks(graph, [0], 5) catch _ { return false }
  true
}

// These make every other call in README.md's table, but `original_cost`, which can panic.
fn can_follow(node_count: Size, take edges: List<Edge>, start: Int, ids: [Int]) -> Bool {
  claim never panics
  claim terminates

  Graph(node_count, edges).walk(start, ids) is not none
}

fn read_paths(graph: Graph, starts: [Int], node: Int) {
  claim never panics
  claim terminates

  paths = Paths(graph, starts)
  _ = paths.blamed_loops()
  if not graph.has_node(node) { return }
  _ = paths.label(node)
  _ = paths.path_to(node)
  _ = paths.loop_behind(node)
}

fn read_offsets(graph: Graph, node: Int, id: Int) {
  claim never panics
  claim terminates

  offsets = Offsets(graph)
  if graph.has_node(node) { _ = offsets.at(node) }
  if 0 <= id < graph.edges.size { _ = offsets.adjusted_cost(id) }
  _ = offsets.adjusted_graph()
}

// A caller's own claims may name the package's definitions, by a former name too.
fn adjust(offsets: Offsets) -> Graph {
  claim if succeeds { offsets.is_adjusted_graph(result) and offsets.adjust_to(result) }

  offsets.adjusted_graph()
}

fn read_walks(graph: Graph, starts: [Int], limit: Int, node: Int, smaller: Int) {
  claim never panics
  claim terminates

  walks = LimitedWalks(graph, starts, limit)
  if not (graph.has_node(node) and 0 <= smaller <= limit) { return }
  _ = walks.label(node)
  _ = walks.walk_to(node)
  _ = walks.label_within(node, smaller)
  _ = walks.walk_within(node, smaller)
  _ = walks.trade_off(node)
}

fn main() {
  graph = Graph(1, [])
  Console.print("{can_search(graph)} {has_offsets(graph)} {can_search_with_limit(graph)}")
  Console.print("{can_follow(1, [], 0, [-1])}")
  read_paths(graph, [0], 0)
  read_offsets(graph, 0, 0)
  _ = adjust(Offsets(graph))
  read_walks(graph, [0], 5, 0, 3)
}
END

stet prove
