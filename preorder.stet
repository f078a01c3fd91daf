// Trees of nodes that can drop a whole subtree in time proportional to its size.
//
// The nodes are kept in one circular list, each followed by its descendants. So a node's subtree
// is the run after it of nodes that are deeper.

data Link { previous: Size, next: Size, depth: Size, is_attached: Bool }

// The last link is the list's head. It's no deeper than a root, so it ends every subtree.
pub type Preorder { links: List<Link>, layout: ProofOnly<Layout> }
  claim @links.size > 0
    and @layout.parents.size == @links.size
    and @layout.ranks.size == @links.size
  claim not @holds(@head()) and @level(@head()) == 0
  claim @is_in_rank_order()
  claim @is_nested()

// Only proofs know each node's parent, and its rank, which rises along the list.
spec data Layout { parents: List<Int>, ranks: List<Int> }

pub fn Preorder.new(node_count: Size) -> Preorder {
  claim result.node_count() == node_count
  claim every node in 0..node_count { not result.holds(node) }

  unattached = Link { previous: node_count, next: node_count, depth: 0, is_attached: false }
  spec nodes = range_list(0, node_count + 1)
  Preorder {
    links: List.filled(node_count + 1, unattached),
    layout: proof_only(Layout { parents: nodes, ranks: nodes }),
  }
}

pub fn Preorder.node_count(self) -> Int { @links.size - 1 }

// Returns none if the node isn't in any tree.
pub fn Preorder.depth(self, node: Size) -> Size? {
  if @links[node].is_attached { @links[node].depth } else { none }
}

pub fn Preorder.has(self, node: Size) -> Bool { @links[node].is_attached }

pub fn Preorder.add_root(edit self, node: Size) {
  require node < @node_count(), not @has(node)
  claim never panics
  claim @has_added(old self, node), @level(node) == 0

  @insert(node, after: @links.size - 1, depth: 0)
}

pub fn Preorder.add_child(edit self, node: Size, parent: Size) {
  require node < @node_count(), @has(parent), not @has(node)
  claim never panics
  claim @has_added(old self, node), @level(node) == @level(parent) + 1, @parent(node) == parent

  proof depth_is_bounded(self, parent)
  @insert(node, after: parent, depth: @links[parent].depth + 1)
}

// Removes a node and all of its descendants, if it's in a tree.
pub fn Preorder.cut_off(edit self, node: Size) {
  spec before = old self
  require node < @node_count()
  claim never panics
  claim terminates
  claim @has_only_lost_nodes(before), not @holds(node)
  claim if not before.holds(node) { identical(self, before) }

  // Any other node goes exactly if its parent does.
  claim every other in 0..@node_count() {
    if other != node and before.holds(other) {
      @holds(other) == (@level(other) == 0 or @holds(@parent(other)))
    }
  }

  Link { previous, next, depth, is_attached } = @links[node]
  if not is_attached { return }
  @links[node].is_attached = false

  var after = next
  while @links[after].depth > depth {
    invariant after == before.head()
      or (before.holds(after) and before.rank(node) < before.rank(after))
    invariant every other, link in before.links {
      is_passed = before.rank(node) <= before.rank(other)
        and (after == before.head() or before.rank(other) < before.rank(after))
      @links[other] == Link { ..link, is_attached: link.is_attached and not is_passed }
        and if link.is_attached and is_passed and other != node { link.depth > depth }
    }

    decreases @links.count(link => link.is_attached)

    @links[after].is_attached = false
    after = @links[after].next
  }

  @links[previous].next = after
  @links[after].previous = previous
}

fn Preorder.insert(edit self, node: Size, after: Size, depth: Size) {
  proved require node < @node_count(), not @holds(node)
  proved require if after == @head() {
    depth == 0
  } else {
    @holds(after) and depth == @level(after) + 1
  }

  claim never panics
  claim @has_added(old self, node), @level(node) == depth, @parent(node) == after

  next = @links[after].next
  @links[node] = Link { previous: after, next, depth, is_attached: true }
  @links[after].next = node
  @links[next].previous = node
  @layout = proof_only(@layout.inserted(node, after))
}

// The claims above are written in terms of these definitions.

pub spec fn Preorder.holds(self, node: Int) -> Bool {
  0 <= node < @links.size and @links[node].is_attached
}

// A node's depth. It and the node's parent outlast a cut.
pub spec fn Preorder.level(self, node: Int) -> Size {
  if 0 <= node < @links.size { @links[node].depth } else { 0 }
}

pub spec fn Preorder.parent(self, node: Int) -> Int {
  if 0 <= node < @layout.parents.size { @layout.parents[node] } else { 0 }
}

pub spec fn Preorder.has_added(self, before: Preorder, node: Int) -> Bool {
  @node_count() == before.node_count() and @holds(node) and every other in 0..@node_count() {
    other == node
      or (@holds(other) == before.holds(other)
        and @level(other) == before.level(other)
        and @parent(other) == before.parent(other))
  }
}

pub spec fn Preorder.has_only_lost_nodes(self, before: Preorder) -> Bool {
  @node_count() == before.node_count() and every node in 0..@node_count() {
    (before.holds(node) or not @holds(node))
      and @level(node) == before.level(node)
      and @parent(node) == before.parent(node)
  }
}

spec fn Preorder.head(self) -> Int { @links.size - 1 }

spec fn Preorder.rank(self, node: Int) -> Int {
  if 0 <= node < @layout.ranks.size { @layout.ranks[node] } else { 0 }
}

spec fn Preorder.is_listed(self, node: Int) -> Bool { node == @head() or @holds(node) }

spec fn Layout.inserted(self, node: Int, after: Int) -> Layout {
  require 0 <= node < @parents.size, 0 <= after < @parents.size, @ranks.size == @parents.size

  rank = @ranks[after]
  Layout {
    parents: @parents.with_item_at(node, after),
    ranks: @ranks
      .map(other => if other > rank { other + 1 } else { other })
      .with_item_at(node, rank + 1),
  }
}

// Whether the links lead from the head through every node in order of rank, and back again.
spec fn Preorder.is_in_rank_order(self) -> Bool {
  every node, link in @links {
    if @is_listed(node) {
      @is_listed(link.next)
        and @links[link.next].previous == node
        and @is_listed(link.previous)
        and @links[link.previous].next == node
        and @rank(@head()) <= @rank(node)
        and (link.next == @head() or @rank(node) < @rank(link.next))
        and every other in 0..@links.size {
          if @holds(other) and other != node and @rank(node) <= @rank(other) {
            link.next != @head() and @rank(link.next) <= @rank(other)
          }
        }
    }
  }
}

// Whether each child comes after its parent, with nothing between them that's as shallow as that.
spec fn Preorder.is_nested(self) -> Bool {
  every node in 0..@links.size {
    parent = @parent(node)
    if @holds(node) and @level(node) > 0 {
      @holds(parent)
        and @level(node) == @level(parent) + 1
        and @rank(parent) < @rank(node)
        and every other in 0..@links.size {
          if @holds(other) and @rank(parent) < @rank(other) < @rank(node) {
            @level(other) > @level(parent)
          }
        }
    }
  }
}

// A node's ancestors all have different depths, so they're different nodes.
pub proof fn depth_is_bounded(tree: Preorder, node: Int) {
  require tree.holds(node)
  claim tree.level(node) < tree.node_count()

  pigeonhole_in_range(tree.lineage(node), ancestor => ancestor, 0, tree.node_count())
}

// The nodes on the way from a root to this one.
spec fn Preorder.lineage(self, node: Int) -> [Int] {
  require @holds(node)
  decreases @level(node)
  claim result.size == @level(node) + 1
  claim every depth, ancestor in result { @holds(ancestor) and @level(ancestor) == depth }

  if @level(node) == 0 { [node] } else { @lineage(@parent(node)) + [node] }
}
