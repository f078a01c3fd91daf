// Trees of nodes that can drop a whole subtree in time proportional to its size.
//
// The nodes are kept in one circular list, each followed by its descendants. So a node's subtree
// is the run after it of nodes that are deeper.

data Link { previous: Size, next: Size, depth: Size, is_attached: Bool }

// The last link is the list's head. It's no deeper than a root, so it ends every subtree.
pub type Preorder { links: List<Link> }

pub fn Preorder.new(node_count: Size) -> Preorder {
  unattached = Link { previous: node_count, next: node_count, depth: 0, is_attached: false }
  Preorder { links: List.filled(node_count + 1, unattached) }
}

// Returns none if the node isn't in any tree.
pub fn Preorder.depth(self, node: Size) -> Size? {
  if @links[node].is_attached { @links[node].depth } else { none }
}

pub fn Preorder.has(self, node: Size) -> Bool { @links[node].is_attached }

pub fn Preorder.add_root(edit self, node: Size) {
  require not @has(node)

  @insert(node, after: @links.size - 1, depth: 0)
}

pub fn Preorder.add_child(edit self, node: Size, parent: Size) {
  require @has(parent), not @has(node)

  @insert(node, after: parent, depth: @links[parent].depth + 1)
}

// Removes a node and all of its descendants, if it's in a tree.
pub fn Preorder.cut_off(edit self, node: Size) {
  Link { previous, next, depth, is_attached } = @links[node]
  if not is_attached { return }
  @links[node].is_attached = false

  var after = next
  while @links[after].depth > depth {
    @links[after].is_attached = false
    after = @links[after].next
  }

  @links[previous].next = after
  @links[after].previous = previous
}

fn Preorder.insert(edit self, node: Size, after: Size, depth: Size) {
  next = @links[after].next
  @links[node] = Link { previous: after, next, depth, is_attached: true }
  @links[after].next = node
  @links[next].previous = node
}
