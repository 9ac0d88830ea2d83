// Works out what's left of results when sources are withdrawn.

part of provenance

// What's left of each result, in a graph that has none of the withdrawn sources.
data Remains<Label: Key + Copy + Owned> { graph: Graph<Label>, tags: List<Tag> }

// Builds the results again, with zero for each withdrawn source. The new graph drops the steps with
// zero and one, and shares the parts that have become equal, just as it would for a pipeline.
fn Graph.remains(self, results: [Part], withdrawn: Set<Label>) -> Remains<Label> {
  proved require every whole in results { @has_part(whole) }

  var graph = Graph<Label>.new(), left_of = Map<Part, Tag>()
  for part in operands_first(@count_uses(results).keys()) {
    left_of[part] = match @nodes.key_at(part.index) {
      :zero => Tag.zero()
      :one => Tag.one()
      :source(label) if withdrawn.has(label) => Tag.zero()
      // Calling `source` would make generic code that saves ask for `Fingerprinted`.
      :source(label) => graph.intern(:source(label), @fingerprints[part.index])
      :sum(a, b) => graph.plus(left_of[a], left_of[b])
      :product(a, b) => graph.times(left_of[a], left_of[b])
    }
  }

  Remains { graph, tags: results.map(whole => left_of[whole]) }
}
