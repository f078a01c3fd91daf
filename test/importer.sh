#!/bin/sh
# Fails unless a separate project, which adds the package and doesn't trust it, can prove that its
# own calls end without a panic. It proves the package's claims again, and may assume less than the
# package's own `stet prove` does.
set -eu

package=$PWD
project=$(mktemp -d)
trap 'rm -rf "$project"' EXIT
cd "$project"
stet new . tool empty
stet add "$package" local/bellman

cat > src/main.stet <<'END'
import local/bellman { Graph, LimitedWalks, Offsets, Paths }

fn can_search(graph: Graph) -> Bool {
  claim never panics
  claim terminates

  _ = Paths(graph, [0]) catch _ { return false }
  true
}

fn has_offsets(graph: Graph) -> Bool {
  claim never panics
  claim terminates

  _ = Offsets(graph) catch _ { return false }
  true
}

fn can_search_with_limit(graph: Graph) -> Bool {
  claim never panics
  claim terminates

  _ = LimitedWalks(graph, [0], 5) catch _ { return false }
  true
}

fn main() {
  graph = Graph(1, [])
  Console.print("{can_search(graph)} {has_offsets(graph)} {can_search_with_limit(graph)}")
}
END

stet prove
