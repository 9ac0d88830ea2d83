// Finds the sources that a result may use, and those that it can't do without.

part of provenance

import ./label_sets

// Returns the sources that some derivation uses, in the order they were first tagged.
pub fn Graph.sources(self, tag: Tag) -> List<Label> {
  require @has(tag)
  claim every label: Label {
    result.has(label) == any derivation in @derivations(tag) { derivation.sources.has(label) }
  } by {
    used_sources_are_parts(self, tag.part, label)
  }

  claim every j in 0..result.size {
    every i in 0..j { @place_of(result[i]) < @place_of(result[j]) }
  }

  claim never panics
  claim terminates

  parts = @parts_of(tag.part)
  var labels = List<Label>()
  for done, part in parts {
    invariant every label: Label {
      labels.has(label)
        == (@nodes.position(:source(label)) is some(index) and parts[..done].has(Part { index }))
    }

    if @nodes.key_at(part.index) is :source(label) { labels.push(label) }
  }

  labels
}

// Where a source is in the graph, which is later for one that was first tagged later.
pub spec fn Graph.place_of(self, label: Label) -> Int { @nodes.position(:source(label)) else -1 }

spec fn some_derivation_uses<Label: Key + Copy + Owned>(
  derivations: [Derivation<Label>],
  label: Label,
) -> Bool {
  any derivation in derivations { derivation.sources.has(label) }
}

proof fn used_sources_are_parts<Label: Key + Copy + Owned>(
  graph: Graph<Label>,
  whole: Part,
  label: Label,
) {
  require graph.has_part(whole)
  decreases whole.index
  claim some_derivation_uses(graph.derivations_of(whole), label)
    == (graph.nodes.position(:source(label)) is some(index)
      and graph.contains(whole, Part { index }))

  if graph.nodes.key_at(whole.index) is :sum(a, b) | :product(a, b) {
    used_sources_are_parts(graph, a, label)
    used_sources_are_parts(graph, b, label)

    // A product only uses one side's sources if the other side has a derivation to pair them with.
    has_a_derivation(graph, a)
    has_a_derivation(graph, b)
    some_pairing_uses(graph.derivations_of(a), graph.derivations_of(b), label)
  }
}

proof fn some_pairing_uses<Label: Key + Copy + Owned>(
  firsts: [Derivation<Label>],
  seconds: [Derivation<Label>],
  label: Label,
) {
  require firsts.size > 0, seconds.size > 0
  claim some_derivation_uses(pairings(firsts, seconds), label)
    == (some_derivation_uses(firsts, label) or some_derivation_uses(seconds, label))

  if firsts.size > 1 { some_pairing_uses(firsts[..firsts.size - 1], seconds, label) }
}

// Returns the sources that every derivation uses, so that withdrawing any one loses the result. It
// returns none if the result has no derivation, where an empty set would say that it's safe.
pub fn Graph.indispensable(self, tag: Tag) -> Set<Label>? {
  require @has(tag)
  claim (result is none) == (@derivations(tag).size == 0)
  claim if result is some(needed) {
    every label: Label {
      needed.has(label) == every derivation in @derivations(tag) { derivation.sources.has(label) }
    }
  } by {
    holds_by_a_derivation(@expression(tag), :all_but_one(label))
  }

  claim never panics
  claim terminates

  @indispensable_by(tag, label => some(label_sets.set_of(label)))
}

// A value is the set of indispensable sources, or none for a result with no derivation.
data Needing<Label: Key + Copy + Owned> {}

Needing<Label: Key + Copy + Owned> is Semiring {
  fn zero(self) -> Set<Label>? { none }
  fn one(self) -> Set<Label>? { Set<Label>() }

  fn plus(self, take a: Set<Label>?, take b: Set<Label>?) -> Set<Label>? {
    left = a else return b
    right = b else return left
    left.intersection(right)
  }

  fn times(self, take a: Set<Label>?, take b: Set<Label>?) -> Set<Label>? {
    label_sets.union(try a, try b)
  }
}

fn Graph.indispensable_by(self, tag: Tag, needs_of: fn(Label) -> Set<Label>?) -> Set<Label>? {
  proved require every label: Label {
    if try_source(label, needs_of) is some(needs) { are_needs_of(:source(label), needs) }
  }

  claim are_needs_of(@expression(tag), result)

  proof needing_is_right(@expression(tag), needs_of)
  @evaluate(tag, Needing<Label> {}, needs_of)
}

spec fn are_needs_of<Label: Key + Copy + Owned>(
  expression: Expression<Label>,
  needs: Set<Label>?,
) -> Bool {
  (needs is none) == (expression.derivations().size == 0) and every label: Label {
    expression.holds(:all_but_one(label)) == (needs is some(needed) and not needed.has(label))
  }
}

proof fn needing_is_right<Label: Key + Copy + Owned>(
  expression: Expression<Label>,
  needs_of: fn(Label) -> Set<Label>?,
) {
  require every label: Label {
    if try_source(label, needs_of) is some(needs) { are_needs_of(:source(label), needs) }
  }

  claim if expression.computed(Needing<Label> {}, needs_of) is some(needs) {
    are_needs_of(expression, needs)
  }

  if expression is :sum(a, b) | :product(a, b) {
    needing_is_right(a, needs_of)
    needing_is_right(b, needs_of)
  }
}
