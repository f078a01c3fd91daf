// What a search has found out about each node, and the evidence for it.
import ./forest { Forest }
import ./graph { Walk }

// What can be said of the walks from a start to a node. Either there are none, or the cheapest has
// this cost, or there's always a cheaper one.
pub type Label = unreachable | finite(i128) | unbounded

pub data Findings {
  // Holds a cheapest path to each finite node. Its roots are starts.
  cheapest: Forest,
  // Holds a path to each unbounded node from a negative loop. Its roots are the keys of `loops`.
  fallout: Forest,
  // Each loop is kept under the node where it starts and ends.
  loops: Map<Size, Walk>,
  // Holds a path from a start to each loop. It's empty if there are none.
  approaches: Forest,
}

pub fn Findings.label(self, node: Int) -> Label {
  if @cheapest.get(node) is some(branch) { return :finite(branch.cost) }
  if @fallout.has(node) { :unbounded } else { :unreachable }
}
