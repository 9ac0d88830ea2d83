// Records where results came from.
//
// Tag each input with a label of your own, multiply tags when inputs are used together, and add
// them when either would do. Later, ask any tag what it stands for.

pub module

part src/meaning
part src/laws
part src/parts
part src/evaluation
part src/counting
part src/survival
part src/cost
part src/cheapest_uses
part src/confidence
part src/sources
part src/groups
part src/formula

// Stands for an expression in a Graph. It's only a position, so use it with the graph that made
// it, and no other. A copy of a graph only shares the tags that were made before the copy.
pub type Tag { part: Part }

pub Tag is Equal

// The tag of a result that has no derivation. It belongs to every graph.
pub fn Tag.zero() -> Tag { Tag { part: Part { index: 0 } } }

// The tag of a result that needs no source. It belongs to every graph.
pub fn Tag.one() -> Tag { Tag { part: Part { index: 1 } } }

// A node's position in its graph. Only a caller's tags have to be checked, so nodes and the tables
// of an evaluation hold just this.
data Part { index: Size }

type Node<Label: Key + Copy + Owned> =
  | zero
  | one
  | source(Label)
  | sum(Part, Part)
  | product(Part, Part)

// Holds the expressions of many results, with each common part stored once. A part is a position
// in the set of nodes, so the same set finds a node by its part and a part by its node.
pub type Graph<Label: Key + Copy + Owned> { nodes: Set<Node<Label>> }
  claim @nodes.size >= 2 and @nodes.key_at(0) is :zero and @nodes.key_at(1) is :one
  claim every index in 0..@nodes.size { has_valid_operands(@nodes.key_at(index), index) }

pub fn Graph.new() -> Graph<Label> {
  claim result.part_count() == 0

  var nodes = Set<Node<Label>>()
  nodes.put(:zero)
  nodes.put(:one)
  Graph { nodes }
}

// Returns how many different sources, sums and products the graph stores.
pub fn Graph.part_count(self) -> Int { @nodes.size - 2 }

// Returns the tag of an input. Equal labels are the same source, and get the same tag.
pub fn Graph.source(edit self, take label: Label) -> Tag {
  claim @has(result) and @expression(result) == :source(old label)
  claim @extends(old self) and @stores_only(result, old self)
  claim never panics
  claim terminates

  // A new source comes after all the others, and no source moves.
  claim every other: Label {
    if (old self).place_of(other) >= 0 {
      @place_of(other) == (old self).place_of(other)
        and ((old self).place_of(old label) >= 0 or @place_of(other) < @place_of(old label))
    }
  }

  @intern(:source(label))
}

// Returns the tag of a result for which either a or b would do.
pub fn Graph.plus(edit self, a: Tag, b: Tag) -> Tag {
  require @has(a), @has(b)
  claim @has(result)
  claim @expression(result) == (old self).expression(a).plus((old self).expression(b))
  claim @extends(old self) and @stores_only(result, old self)
  claim never panics
  claim terminates

  if a == Tag.zero() { return b }
  if b == Tag.zero() { return a }

  // Operands are never reordered or regrouped, here or in `times`. That would share a little more,
  // but would change how floats round and how a caller's semiring breaks ties.
  @intern(:sum(a.part, b.part))
}

// Returns the tag of a result that uses a and b together.
pub fn Graph.times(edit self, a: Tag, b: Tag) -> Tag {
  require @has(a), @has(b)
  claim @has(result)
  claim @expression(result) == (old self).expression(a).times((old self).expression(b))
  claim @extends(old self) and @stores_only(result, old self)
  claim never panics
  claim terminates

  if a == Tag.zero() or b == Tag.zero() { return Tag.zero() }
  if a == Tag.one() { return b }
  if b == Tag.one() { return a }
  @intern(:product(a.part, b.part))
}

// Adds the tags from left to right. The sum of no tags is zero.
pub fn Graph.sum(edit self, tags: [Tag]) -> Tag {
  require tags.all(tag => @has(tag))
  claim @has(result) and @expression(result) == (old self).sum_of(tags)
  claim @extends(old self) and @part_count() <= (old self).part_count() + tags.size
  claim never panics
  claim terminates

  var total = Tag.zero()
  for tag in tags {
    invariant @extends(old self)

    total = @plus(total, tag)
  }

  total
}

// Multiplies the tags from left to right. The product of no tags is one.
pub fn Graph.product(edit self, tags: [Tag]) -> Tag {
  require tags.all(tag => @has(tag))
  claim @has(result) and @expression(result) == (old self).product_of(tags)
  claim @extends(old self) and @part_count() <= (old self).part_count() + tags.size
  claim never panics
  claim terminates

  var total = Tag.one()
  for tag in tags {
    invariant @extends(old self)

    total = @times(total, tag)
  }

  total
}

// Every tag that this graph made passes this test, but so may one from another graph.
pub fn Graph.has(self, tag: Tag) -> Bool { tag.part.index < @nodes.size }

// Returns the node's tag, and stores the node if it's new.
fn Graph.intern(edit self, take node: Node<Label>) -> Tag {
  proved require has_valid_operands(node, @nodes.size)
  claim @has(result) and @nodes.key_at(result.part.index) == old node
  claim @extends(old self) by { appending_extends(old self, self) }
  claim @stores_only(result, old self)

  if @nodes.position(node) is some(index) { return Tag { part: Part { index } } }
  @nodes.put(node)
  Tag { part: Part { index: @nodes.size - 1 } }
}
