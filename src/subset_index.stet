// Stores sets, and says whether any of them is inside a given set without looking at them all.
//
// It's a trie in which each stored set is a path of its labels, in any order. A search follows only
// the edges whose labels are in the given set.

pub type SubsetIndex<Label: Key + Copy + Owned> { nodes: List<Node<Label>> }
  claim is_trie(@nodes)

type Node<Label: Key + Copy + Owned> {
  children: Map<Label, Size>,
  ends_a_set: Bool,
  parent: ProofOnly<Size>,
  path: ProofOnly<List<Label>>,
}

const root = 0

pub fn SubsetIndex.new() -> SubsetIndex<Label> {
  claim every set: Set<Label> { not result.covers(set) }

  SubsetIndex {
    nodes: [
      Node { children: Map(), ends_a_set: false, parent: proof_only(root), path: proof_only([]) },
    ],
  }
}

pub fn SubsetIndex.add(edit self, set: Set<Label>) {
  claim every other: Set<Label> {
    @covers(other) == ((old self).covers(other) or other.has_all(set))
  }

  var walk = @follow_in_order(set)
  @follow_in_any_order(set, edit walk)
  end = add_the_rest(edit @nodes, set, walk)
  @nodes[end].ends_a_set = true
}

// How far a set has been followed from the root. The path to the node `at` has the set's first
// `in_order` labels, and those whose positions are in `out_of_order`.
data Walk { at: Size, in_order: Size, out_of_order: Set<Int> }

// Most sets can follow an earlier one's path in their own order, which is the quickest way.
inline fn SubsetIndex.follow_in_order(self, set: Set<Label>) -> Walk {
  claim is_walk_of(result, set, @nodes)

  var walk = Walk { at: root, in_order: 0, out_of_order: Set() }
  while walk.in_order < set.size {
    walk.at = @nodes[walk.at].children.get(set.key_at(walk.in_order)) else break
    walk.in_order += 1
  }

  walk
}

// Follows any edge that it can, so that no edge is added without need. If each order of the same
// labels had a path of its own, a search would have to try them all.
inline fn SubsetIndex.follow_in_any_order(self, set: Set<Label>, edit walk: Walk) {
  proved require is_walk_of(walk, set, @nodes)
  claim is_walk_of(walk, set, @nodes)

  // The last label has no other order, so it needs no search. `add_the_rest` finds its edge if
  // there is one.
  labels_left = set.size - walk.in_order
  for _ in 0..labels_left - 1 {
    (position, child) = @nodes[walk.at].edge_in(set) else break
    walk.out_of_order.add(position)
    walk.at = child
  }
}

// Extends the walk's path by the labels that it doesn't have yet, and returns the node at its end.
inline fn add_the_rest<Label: Key + Copy + Owned>(
  edit nodes: List<Node<Label>>,
  set: Set<Label>,
  walk: Walk,
) -> Size {
  proved require is_trie(nodes) and is_walk_of(walk, set, nodes)
  claim is_trie(nodes) and only_branches_were_added(old nodes, nodes)
  claim result < nodes.size and nodes[result].is_within(set)
  claim every i in 0..set.size { nodes[result].path.has(set.key_at(i)) }

  var end: Size = walk.at
  for position in walk.in_order..set.size {
    invariant every i in 0..set.size {
      if i < position or walk.out_of_order.has(i) { nodes[end].path.has(set.key_at(i)) }
    }

    if walk.out_of_order.has(position) { continue }
    end = child_or_insert(edit nodes, end, set.key_at(position))
  }

  end
}

fn child_or_insert<Label: Key + Copy + Owned>(
  edit nodes: List<Node<Label>>,
  parent: Size,
  label: Label,
) -> Size {
  proved require is_trie(nodes) and parent < nodes.size
  claim is_trie(nodes) and only_branches_were_added(old nodes, nodes)
  claim result < nodes.size and nodes[result].path == (old nodes)[parent].path + [label]

  if nodes[parent].children.get(label) is some(child) { return child }
  child = nodes.size
  nodes[parent].children[label] = child
  nodes.push(Node {
    children: Map(),
    ends_a_set: false,
    parent: proof_only(parent),
    path: proof_only(nodes[parent].path + [label]),
  })

  child
}

// Returns whether some stored set has only labels that are in this one.
pub fn SubsetIndex.has_subset_of(self, set: Set<Label>) -> Bool {
  claim result == @covers(set)
  claim terminates

  var reached: List<Size> = [root], visited: Size = 0
  while visited < reached.size {
    invariant every at in reached { at < @nodes.size and @nodes[at].is_within(set) }
    invariant every at in reached[..visited] { @nodes[at].is_explored(set, reached) }

    // Only a node's parent reaches it.
    invariant every at in reached { at == root or reached[..visited].has(@nodes[at].parent) }

    // So no node is reached twice, and the search ends.
    invariant reached.all_distinct(at => at)
    decreases @nodes.size - visited

    proof pigeonhole_in_range(reached, at => at, 0, @nodes.size)
    node = @nodes[reached[visited]]
    if node.ends_a_set { return true }
    node.push_children_in(set, edit reached)
    visited += 1
  }

  prove every at in 0..@nodes.size {
    if @nodes[at].is_within(set) { reached.has(at) }
  } by {
    search_is_complete(@nodes, set, reached, at)
  }

  false
}

// Goes through whichever is smaller, since the root may have a million children and a set may have
// a million labels.
fn Node.push_children_in(self, set: Set<Label>, edit reached: List<Size>) {
  proved require reached.all_distinct(at => at)
  proved require every label, child in @children {
    not reached.has(child)
      and every other, sibling in @children { other == label or sibling != child }
  }

  claim (old reached).is_prefix_of(reached) and reached.all_distinct(at => at)
  claim every label, child in @children {
    if set.has(label) { reached.has(child) }
  }

  claim every at in reached {
    (old reached).has(at) or any label, child in @children { child == at and set.has(label) }
  }

  if @children.size <= set.size {
    for label, child in @children {
      if set.has(label) { reached.push(child) }
    }
  } else {
    for label in set {
      invariant every each, child in @children {
        reached.has(child) == (set.has(each) and not _rest.has(each))
      }

      if @children.get(label) is some(child) { reached.push(child) }
    }
  }
}

// Finds a child whose label is in the set. It returns that label's position there, and the child.
// Like `push_children_in`, it goes through the smaller side, since either may be huge. But it stops
// at the first match, and needs no list.
fn Node.edge_in(self, set: Set<Label>) -> (Int, Size)? {
  claim if result is some((position, child)) {
    0 <= position < set.size and @children.get(set.key_at(position)) == child
  }

  if @children.size <= set.size {
    for label, child in @children {
      if set.position(label) is some(position) { return (position, child) }
    }
  } else {
    for position in 0..set.size {
      if @children.get(set.key_at(position)) is some(child) { return (position, child) }
    }
  }

  none
}

// Whether some stored set is inside this one.
pub spec fn SubsetIndex.covers(self, set: Set<Label>) -> Bool {
  any node in @nodes { node.ends_a_set and node.is_within(set) }
}

spec fn Node.is_within(self, set: Set<Label>) -> Bool {
  every label in @path { set.has(label) }
}

spec fn is_walk_of<Label: Key + Copy + Owned>(
  walk: Walk,
  set: Set<Label>,
  nodes: [Node<Label>],
) -> Bool {
  walk.at < nodes.size
    and walk.in_order <= set.size
    and nodes[walk.at].is_within(set)
    and every i in 0..set.size {
      if i < walk.in_order or walk.out_of_order.has(i) { nodes[walk.at].path.has(set.key_at(i)) }
    }
}

spec fn Node.is_explored(self, set: Set<Label>, reached: [Size]) -> Bool {
  not @ends_a_set and every label, child in @children {
    if set.has(label) { reached.has(child) }
  }
}

// Each edge adds its label to the path, and each node but the root has an edge from an earlier one.
spec fn is_trie<Label: Key + Copy + Owned>(nodes: [Node<Label>]) -> Bool {
  nodes.size > 0
    and nodes[root].path.size == 0
    and (every at, node in nodes {
      every label, child in node.children {
        child < nodes.size
          and nodes[child].parent == at
          and nodes[child].path == node.path + [label]
      }
    })
    and every at in 1..nodes.size {
      nodes[at].parent < at
        and nodes[at].path.last() is some(label)
        and nodes[nodes[at].parent].children.get(label) == at
    }
}

spec fn only_branches_were_added<Label: Key + Copy + Owned>(
  before: [Node<Label>],
  after: [Node<Label>],
) -> Bool {
  before.size <= after.size
    and (every at, node in before {
      after[at].path == node.path and after[at].ends_a_set == node.ends_a_set
    })
    and every at in before.size..after.size { not after[at].ends_a_set }
}

proof fn search_is_complete<Label: Key + Copy + Owned>(
  nodes: [Node<Label>],
  set: Set<Label>,
  reached: [Size],
  at: Size,
) {
  require is_trie(nodes), at < nodes.size, reached.has(root)
  require every each in reached { each < nodes.size and nodes[each].is_explored(set, reached) }
  decreases at
  claim if nodes[at].is_within(set) { reached.has(at) }

  if at != root { search_is_complete(nodes, set, reached, nodes[at].parent) }
}
