// Gives searches a bound on memory, as README.md shows, and carries on after one goes over.
import bellman { BadLimit, Edge, Graph, LimitedWalks, Paths }
import tasks

// Returns none if the search needs more than this many bytes.
fn search_within(graph: Graph, limit: Int, memory: Int) -> LimitedWalks? {
  limits = tasks.Limits { memory }
  tasks.isolated(
    limits: limits,
    () => LimitedWalks(graph, [0], limit),
  ) catch tasks.StopReport { reason: :memory, .. } {
    return none
  }
}

fn main() {
  // Each extra edge pays, so with a generous limit the costs fall 25 million times.
  node_count = 10_000
  steps = List.filled_by(node_count - 1, from => Edge { from, to: from + 1, cost: -1 })
  skips = List.filled_by(node_count - 2, from => Edge { from, to: from + 2, cost: -1 })
  graph = Graph(node_count, steps + skips)

  if search_within(graph, 1_000_000, 256 << 20) is not none { panic("the search didn't go over") }
  if search_within(graph, 10, 256 << 20)?.label(10) != :within(-10) {
    panic("wrong answer with a small limit")
  }

  if Paths(graph, [0]).label(9999) != :finite(-9999) { panic("wrong answer with no limit") }

  // A refusal isn't taken for going over.
  _ = search_within(graph, -1, 256 << 20) catch BadLimit { limit: -1 } { return }
  panic("a bad limit wasn't refused")
}
