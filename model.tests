// Bellman-Ford as a textbook has it. It's slow, and shares no code with the package's search.
import ./findings { Label }
import ./graph { Graph }

pub fn plain_labels(graph: Graph, starts: [Int]) -> List<Label> {
  var labels = List.filled(graph.node_count, Label.unreachable)
  for start in starts { labels[start] = :finite(0) }

  // The first half of the rounds settles every node that has a lowest cost. So whatever gets
  // cheaper in the second half has none, and there's time to pass that on to all that it leads to.
  for round in 0..2 * graph.node_count {
    for edge in graph.edges {
      match labels[edge.from] {
        :unreachable => {}
        :unbounded => labels[edge.to] = :unbounded
        :finite(cost) => if is_improved(labels[edge.to], cost + edge.cost) {
          labels[edge.to] = if round < graph.node_count {
            :finite(cost + edge.cost)
          } else {
            :unbounded
          }
        }
      }
    }
  }

  labels
}

fn is_improved(label: Label, offer: i128) -> Bool {
  match label {
    :unreachable => true
    :finite(cost) => offer < cost
    :unbounded => false
  }
}
