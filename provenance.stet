// Records where results came from.
//
// Tag each input with a label of your own, multiply tags when inputs are used together, and add
// them when either would do. Later, ask any tag what it stands for.

pub module

part src/meaning
part src/laws
part src/parts
part src/evaluation
part src/counting
part src/survival
part src/cost
part src/cheapest_uses
part src/confidence
part src/sources
part src/groups
part src/formula
part src/remains
part src/saving
part src/saved_meaning

import ./src/fingerprints

// What a label needs besides being a key. Text, numbers, and the tuples, lists, variants and `data`
// records that are made of them have it already, and so does a type that's `Bytes` and reads back
// as itself. Any other record with private fields needs `Row is Fingerprinted { may read }`.
pub trait Fingerprinted = fingerprints.Fingerprinted

// Stands for an expression in a Graph. It holds the expression's position and its fingerprint, so a
// graph that has something else in that position refuses it.
pub type Tag { part: Part, fingerprint: u64 }

pub Tag is Equal
pub Tag is Fingerprinted { may read }

// The tag of a result that has no derivation. It belongs to every graph.
pub fn Tag.zero() -> Tag { Tag { part: Part { index: 0 }, fingerprint: 0 } }

// The tag of a result that needs no source. It belongs to every graph.
pub fn Tag.one() -> Tag { Tag { part: Part { index: 1 }, fingerprint: 1 } }

// A node's position in its graph. Only a caller's tags have to be checked, so nodes and the tables
// of an evaluation hold just this.
data Part { index: Size }

type Node<Label: Key + Copy + Owned> =
  | zero
  | one
  | source(Label)
  | sum(Part, Part)
  | product(Part, Part)

// Holds the expressions of many results, with each common part stored once. A part is a position
// in the set of nodes, so the same set finds a node by its part and a part by its node.
pub type Graph<Label: Key + Copy + Owned> { nodes: Set<Node<Label>>, fingerprints: List<u64> }
  claim @fingerprints.size == @nodes.size
  claim @nodes.size >= 2 and @nodes.key_at(0) is :zero and @nodes.key_at(1) is :one
  claim @fingerprints[0] == 0 and @fingerprints[1] == 1
  claim every index in 0..@nodes.size { has_valid_operands(@nodes.key_at(index), index) }

pub fn Graph.new() -> Graph<Label> {
  claim result.part_count() == 0

  var nodes = Set<Node<Label>>()
  nodes.put(:zero)
  nodes.put(:one)
  Graph { nodes, fingerprints: [Tag.zero().fingerprint, Tag.one().fingerprint] }
}

// Returns how many different sources, sums and products the graph stores.
pub fn Graph.part_count(self) -> Int { @nodes.size - 2 }

// Returns the tag of an input. Equal labels are the same source, and get the same tag. It
// panics if the label can only be told from others by its bytes, and they leave something out.
pub fn Graph.source<Label: Key + Copy + Owned + Fingerprinted>(
  edit self,
  take label: Label,
) -> Tag {
  claim @has(result) and @expression(result) == :source(old label)
  claim @extends(old self) and @stores_only(result, old self)
  claim never panics
  claim terminates

  // A new source comes after all the others, and no source moves.
  claim every other: Label {
    if (old self).place_of(other) >= 0 {
      @place_of(other) == (old self).place_of(other)
        and ((old self).place_of(old label) >= 0 or @place_of(other) < @place_of(old label))
    }
  }

  fingerprint = fingerprints.of_source(label)
  @intern(:source(label), fingerprint)
}

// Returns the tag of a result for which either a or b would do.
pub fn Graph.plus(edit self, a: Tag, b: Tag) -> Tag {
  require @has(a), @has(b)
  claim @has(result)
  claim @expression(result) == (old self).expression(a).plus((old self).expression(b))
  claim @extends(old self) and @stores_only(result, old self)
  claim never panics
  claim terminates

  if a == Tag.zero() { return b }
  if b == Tag.zero() { return a }

  // Operands are never reordered or regrouped, here or in `times`. That would share a little more,
  // but would change how floats round and how a caller's semiring breaks ties.
  @intern(:sum(a.part, b.part), fingerprints.of_sum(a.fingerprint, b.fingerprint))
}

// Returns the tag of a result that uses a and b together.
pub fn Graph.times(edit self, a: Tag, b: Tag) -> Tag {
  require @has(a), @has(b)
  claim @has(result)
  claim @expression(result) == (old self).expression(a).times((old self).expression(b))
  claim @extends(old self) and @stores_only(result, old self)
  claim never panics
  claim terminates

  if a == Tag.zero() or b == Tag.zero() { return Tag.zero() }
  if a == Tag.one() { return b }
  if b == Tag.one() { return a }
  @intern(:product(a.part, b.part), fingerprints.of_product(a.fingerprint, b.fingerprint))
}

// Adds the tags from left to right. The sum of no tags is zero.
pub fn Graph.sum(edit self, tags: [Tag]) -> Tag {
  require tags.all(tag => @has(tag))
  claim @has(result) and @expression(result) == (old self).sum_of(tags)
  claim @extends(old self) and @part_count() <= (old self).part_count() + tags.size
  claim never panics
  claim terminates

  var total = Tag.zero()
  for tag in tags { total = @plus(total, tag) }

  total
}

// Multiplies the tags from left to right. The product of no tags is one.
pub fn Graph.product(edit self, tags: [Tag]) -> Tag {
  require tags.all(tag => @has(tag))
  claim @has(result) and @expression(result) == (old self).product_of(tags)
  claim @extends(old self) and @part_count() <= (old self).part_count() + tags.size
  claim never panics
  claim terminates

  var total = Tag.one()
  for tag in tags {
    invariant @extends(old self)

    total = @times(total, tag)
  }

  total
}

// Returns whether the tag is one of this graph's. Every call that takes a tag panics if it isn't. A
// tag from another graph only passes if this one has the same expression in the same position, or
// by the very small chance that two expressions have the same fingerprint.
pub fn Graph.has(self, tag: Tag) -> Bool { @fingerprints.get(tag.part.index) == tag.fingerprint }

// Returns the node's tag, and stores the node if it's new.
fn Graph.intern(edit self, take node: Node<Label>, fingerprint: u64) -> Tag {
  proved require has_valid_operands(node, @nodes.size)
  claim @has(result) and @nodes.key_at(result.part.index) == old node
  claim @extends(old self) by { appending_extends(old self, self) }
  claim @stores_only(result, old self)

  if @nodes.position(node) is some(index) {
    return Tag { part: Part { index }, fingerprint: @fingerprints[index] }
  }

  @nodes.put(node)
  @fingerprints.push(fingerprint)
  Tag { part: Part { index: @nodes.size - 1 }, fingerprint }
}
