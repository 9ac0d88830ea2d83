// What a save means. The claims in saving.stet are written in these terms, and none of this is
// compiled.

part of provenance

// Whether the bytes hold these results, and no source that they don't use.
pub spec fn Graph.is_saved_as<Label: Key + Copy + Owned + Bytes<Anywhere>>(
  self,
  tags: [Tag],
  saved: [u8],
) -> Bool {
  any excerpt: Excerpt<Label> {
    excerpts.spells(saved, excerpt) and @is_excerpt(excerpt, tags.map(tag => tag.part))
  }
}

// Whether the bytes hold what the withdrawal leaves of these results, and no source that it doesn't
// use.
pub spec fn Graph.is_saved_without<Label: Key + Copy + Owned + Bytes<Anywhere>>(
  self,
  tags: [Tag],
  withdrawn: Set<Label>,
  saved: [u8],
) -> Bool {
  any remains: Remains<Label> {
    @leaves(remains, tags.map(tag => tag.part), withdrawn)
      and remains.graph.is_saved_as(remains.tags, saved)
  }
}

// Whether the bytes are a save with no step for any of these sources, even one that no result uses.
pub spec fn leaves_out<Label: Key + Copy + Owned + Bytes<Anywhere>>(
  saved: [u8],
  withdrawn: Set<Label>,
) -> Bool {
  any excerpt: Excerpt<Label> {
    excerpts.spells(saved, excerpt)
      and every label in withdrawn { not excerpt.steps.has(:source(label)) }
  }
}

// Whether each source of an earlier graph is where it was, so that any others come after them.
pub spec fn Graph.keeps_sources_in_place(self, earlier: Graph<Label>) -> Bool {
  every label: Label {
    if earlier.place_of(label) >= 0 { @place_of(label) == earlier.place_of(label) }
  }
}

// The expression that a step builds.
spec fn built_by<Label: Key + Copy + Owned>(steps: [Step<Label>], at: Int) -> Expression<Label> {
  decreases at

  if not 0 <= at < steps.size { return :zero }
  match steps[at] {
    :zero => :zero
    :one => :one
    :source(label) => :source(label)
    :sum(a, b) | :product(a, b) if a >= at or b >= at => :zero
    :sum(a, b) => built_by(steps, a).plus(built_by(steps, b))
    :product(a, b) => built_by(steps, a).times(built_by(steps, b))
  }
}

// Whether the excerpt builds the results, from just their own sources.
spec fn Graph.is_excerpt(self, excerpt: Excerpt<Label>, results: [Part]) -> Bool {
  excerpt.results.size == results.size
    and (every i, whole in results {
      built_by(excerpt.steps, excerpt.results[i]) == @expression_of(whole)
    })
    and have_distinct_labels(excerpt.steps)
    and every step in excerpt.steps {
      if step is :source(label) { @is_used_by(label, results) }
    }
}

spec fn Graph.is_used_by(self, label: Label, results: [Part]) -> Bool {
  any whole in results { some_derivation_uses(@derivations_of(whole), label) }
}

// Whether the step is the node of the part at this position, with its operands renumbered.
spec fn Graph.is_step_for(self, step: Step<Label>, parts: [Part], at: Int) -> Bool {
  0 <= at < parts.size and @has_part(parts[at]) and match @nodes.key_at(parts[at].index) {
    :zero => step is :zero
    :one => step is :one
    :source(label) => step == :source(label)
    :sum(a, b) => step is :sum(i, j) and i < at and j < at and parts[i] == a and parts[j] == b
    :product(a, b) =>
      step is :product(i, j) and i < at and j < at and parts[i] == a and parts[j] == b
  }
}

proof fn operands_come_first<Label: Key + Copy + Owned>(
  graph: Graph<Label>,
  results: [Part],
  parts: [Part],
  at: Int,
) {
  require 0 <= at < parts.size, are_in_order(parts)
  require every part: Part { parts.has(part) == graph.is_needed(part, results) }
  claim graph.has_part(parts[at])
  claim if graph.nodes.key_at(parts[at].index) is :sum(a, b) | :product(a, b) {
    parts[..at].has(a) and parts[..at].has(b)
  }

  if results.first_where(whole => graph.contains(whole, parts[at])) is some(whole) {
    contains_operands(graph, whole, parts[at])
  }
}

proof fn steps_are_faithful<Label: Key + Copy + Owned>(
  graph: Graph<Label>,
  results: [Part],
  parts: [Part],
  steps: [Step<Label>],
) {
  require steps.size == parts.size, are_in_order(parts)
  require every part in parts { graph.is_needed(part, results) }
  require every at in 0..steps.size { graph.is_step_for(steps[at], parts, at) }
  claim have_distinct_labels(steps)
  claim every at in 0..steps.size { built_by(steps, at) == graph.expression_of(parts[at]) } by {
    steps_build_their_parts(graph, steps, parts, at)
  }

  claim every at, step in steps {
    if step is :source(label) { graph.is_used_by(label, results) }
  } by {
    a_needed_source_is_used(graph, results, parts[at])
  }
}

proof fn steps_build_their_parts<Label: Key + Copy + Owned>(
  graph: Graph<Label>,
  steps: [Step<Label>],
  parts: [Part],
  at: Int,
) {
  require 0 <= at < steps.size
  require every each in 0..steps.size { graph.is_step_for(steps[each], parts, each) }
  decreases at
  claim built_by(steps, at) == graph.expression_of(parts[at])

  if steps[at] is :sum(a, b) | :product(a, b) {
    steps_build_their_parts(graph, steps, parts, a)
    steps_build_their_parts(graph, steps, parts, b)
  }
}

proof fn a_needed_source_is_used<Label: Key + Copy + Owned>(
  graph: Graph<Label>,
  results: [Part],
  part: Part,
) {
  require graph.is_needed(part, results)
  claim if graph.nodes.key_at(part.index) is :source(label) { graph.is_used_by(label, results) }

  if results.first_where(whole => graph.contains(whole, part)) is some(whole)
      and graph.nodes.key_at(part.index) is :source(label) {
    used_sources_are_parts(graph, whole, label)
  }
}
