import ./samples { SmallNode, small_node_count }

type Step = add_root(SmallNode) | add_child(SmallNode, SmallNode) | cut_off(SmallNode)

test "it agrees with a list of each node's ancestors" (steps: List<Step>) {
  var tree = Preorder(small_node_count), ancestors = Map<Int, List<Int>>()
  for step in steps {
    match step {
      :add_root(node) => if not ancestors.has(node) {
        tree.add_root(node)
        ancestors[node] = []
      }
      :add_child(node, parent) => if ancestors.has(parent) and not ancestors.has(node) {
        tree.add_child(node, parent)
        ancestors[node] = ancestors[parent] + [parent]
      }
      :cut_off(node) => {
        tree.cut_off(node)
        ancestors.retain((other, above) => other != node and not above.has(node))
      }
    }

    for node in 0..small_node_count { expect tree.depth(node) == ancestors.get(node)?.size }
  }
}
