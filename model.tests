// Bellman-Ford as a textbook has it. It's slow, and shares no code with the package's searches.
import ./findings { Label }
import ./graph { Graph }
import ./limited { LimitedLabel }

pub fn plain_labels(graph: Graph, starts: [Int]) -> List<Label> {
  var labels = List.filled(graph.node_count, Label.unreachable)
  for start in starts { labels[start] = :finite(0) }

  // The first half of the rounds settles every node that has a lowest cost. So whatever gets
  // cheaper in the second half has none, and there's time to pass that on to all that it leads to.
  for round in 0..2 * graph.node_count {
    for edge in graph.edges {
      match labels[edge.from] {
        :unreachable => {}
        :unbounded => labels[edge.to] = :unbounded
        :finite(cost) => if is_improved(labels[edge.to], cost + edge.cost) {
          labels[edge.to] = if round < graph.node_count {
            :finite(cost + edge.cost)
          } else {
            :unbounded
          }
        }
      }
    }
  }

  labels
}

fn is_improved(label: Label, offer: i128) -> Bool {
  match label {
    :unreachable => true
    :finite(cost) => offer < cost
    :unbounded => false
  }
}

// Returns each node's lowest cost from anywhere, or none if there's a negative loop.
pub fn plain_offsets(graph: Graph) -> List<i128>? {
  var offsets = List<i128>()
  for label in plain_labels(graph, List.filled_by(graph.node_count, node => Int(node))) {
    match label {
      :finite(cost) => offsets.push(cost)
      :unbounded => return none
      :unreachable => panic("every node is a start")
    }
  }

  offsets
}

// Row k has the lowest cost of a walk of exactly k edges to each node, for each k up to the limit.
pub fn plain_costs(graph: Graph, starts: [Int], limit: Size) -> List<List<i128?>> {
  var rows: List<List<i128?>> = [
    List.filled_by(graph.node_count, node => if starts.has(node) { i128(0) } else { none }),
  ]

  for edge_count in 0..limit {
    var row = List<i128?>.filled(graph.node_count, none)
    for edge in graph.edges {
      cost = rows[edge_count][edge.from] else continue
      row[edge.to] = min(cost + edge.cost, row[edge.to] else i128.max_value())
    }

    rows.push(row)
  }

  rows
}

// The lowest cost in a node's column within a limit, and the fewest edges that get it.
pub fn plain_best(rows: [List<i128?>], node: Size, limit: Size) -> (Size, i128)? {
  var best: (Size, i128)? = none
  for edge_count in 0..=limit {
    cost = rows[edge_count][node] else continue
    if cost < (best?.1 else i128.max_value()) { best = (edge_count, cost) }
  }

  best
}

// The rows have to go as far as the number of nodes, to tell what's too far from what's
// unreachable.
pub fn plain_limited_label(rows: [List<i128?>], node: Size, limit: Size) -> LimitedLabel {
  if plain_best(rows, node, limit) is some((_, cost)) { return :within(cost) }
  :too_far(rows.find_where(row => row[node] is not none) else return :unreachable)
}

pub fn plain_trade_off(rows: [List<i128?>], node: Size, limit: Size) -> List<(Size, i128)> {
  var pairs = List<(Size, i128)>()
  for smaller in 0..=limit {
    (_, cost) = plain_best(rows, node, smaller) else continue
    if pairs.last()?.1 != cost { pairs.push((smaller, cost)) }
  }

  pairs
}
