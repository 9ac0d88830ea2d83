// Which parts a result is made of. None of this is compiled.

part of provenance

// Whether the part is the whole, or is inside one of its operands.
spec fn Graph.contains(self, whole: Tag, part: Tag) -> Bool {
  decreases whole.index
  claim if result { part.index <= whole.index and @has(whole) }

  if not @has(whole) { return false }
  whole == part
    or (@nodes.key_at(whole.index) is :sum(a, b) | :product(a, b)
      and (@contains(a, part) or @contains(b, part)))
}

spec fn Graph.is_needed(self, part: Tag, results: [Tag]) -> Bool {
  any whole in results { @contains(whole, part) }
}

spec fn Graph.has_operands_in(self, part: Tag, uses: Map<Tag, Int>) -> Bool {
  if @has(part) and @nodes.key_at(part.index) is :sum(a, b) | :product(a, b) {
    uses.has(a) and uses.has(b)
  } else {
    true
  }
}

spec fn are_in_order(parts: [Tag]) -> Bool {
  every j in 0..parts.size {
    every i in 0..j { parts[i].index < parts[j].index }
  }
}

proof fn contains_operands<Label: Key + Copy + Owned>(graph: Graph<Label>, whole: Tag, part: Tag) {
  require graph.contains(whole, part)
  decreases whole.index
  claim if graph.nodes.key_at(part.index) is :sum(a, b) | :product(a, b) {
    graph.contains(whole, a) and graph.contains(whole, b)
  }

  if whole != part and graph.nodes.key_at(whole.index) is :sum(a, b) | :product(a, b) {
    contains_operands(graph, if graph.contains(a, part) { a } else { b }, part)
  }
}

proof fn no_part_is_missed<Label: Key + Copy + Owned>(
  graph: Graph<Label>,
  uses: Map<Tag, Int>,
  whole: Tag,
  part: Tag,
) {
  require every each, _ in uses { graph.has_operands_in(each, uses) }
  require uses.has(whole), graph.contains(whole, part)
  decreases whole.index
  claim uses.has(part)

  if whole != part and graph.nodes.key_at(whole.index) is :sum(a, b) | :product(a, b) {
    no_part_is_missed(graph, uses, if graph.contains(a, part) { a } else { b }, part)
  }
}

// Zero is never an operand, so every other tag has a derivation.
proof fn has_a_derivation<Label: Key + Copy + Owned>(graph: Graph<Label>, tag: Tag) {
  require graph.has(tag), tag != Tag.zero()
  decreases tag.index
  claim graph.derivations(tag).size > 0

  if graph.nodes.key_at(tag.index) is :sum(a, b) | :product(a, b) {
    has_a_derivation(graph, a)
    has_a_derivation(graph, b)
  }
}
