// Saves results as bytes, and loads them into any graph.

part of provenance

import bytes { Anywhere, Bytes }
import ./excerpts { Excerpt, Step }
import ./frames

pub type LoadError = frames.LoadError
pub type UnsavableLabel = excerpts.UnsavableLabel

// Returns bytes that hold each part of these results once, and nothing else of the graph. It only
// fails if one of their labels wouldn't load as itself.
pub fn Graph.save<Label: Key + Copy + Owned + Bytes<Anywhere>>(self, tags: [Tag]) -> List<u8>
    fails UnsavableLabel {
  require tags.all(tag => @has(tag))

  excerpts.encode(@excerpt(tags.map(tag => tag.part)))
}

// Builds the saved results in this graph, and returns their tags in the order they were saved. A
// load that fails leaves the graph as it was.
pub fn Graph.load<Label: Key + Copy + Owned + Fingerprinted + Bytes<Anywhere>>(
  edit self,
  saved: [u8],
) -> List<Tag> fails LoadError {
  claim if fails { identical(self, old self) }
  claim if succeeds {
    every tag in result { @has(tag) }
  }

  claim @extends(old self) and @keeps_sources_in_place(old self)

  @build(excerpts.decode<Label>(saved))
}

// The parts stay in the order they were made, since `sources` and `formula` go by that.
fn Graph.excerpt(self, results: [Part]) -> Excerpt<Label> {
  proved require every whole in results { @has_part(whole) }
  claim @is_excerpt(result, results)
  claim never panics
  claim terminates

  parts = operands_first(@count_uses(results).keys())
  var steps = List<Step<Label>>(), positions = Map<Part, Size>()
  for done, part in parts {
    invariant steps.size == done
    invariant every each in parts[..done] { positions.has(each) }
    invariant every each, at in positions { at < done and parts[at] == each }
    invariant every at in 0..done { @is_step_for(steps[at], parts, at) }

    proof operands_come_first(self, results, parts, done)
    positions[part] = steps.size
    steps.push(match @nodes.key_at(part.index) {
      :zero => :zero
      :one => :one
      :source(label) => :source(label)
      :sum(a, b) => :sum(positions[a], positions[b])
      :product(a, b) => :product(positions[a], positions[b])
    })
  }

  prove every at in 0..steps.size { built_by(steps, at) == @expression_of(parts[at]) } by {
    steps_build_their_parts(self, steps, parts, at)
  }

  Excerpt { steps, results: results.map(whole => positions[whole]) }
}

// This makes the same calls as a pipeline would, so no excerpt can break the graph's rules.
fn Graph.build<Label: Key + Copy + Owned + Fingerprinted>(
  edit self,
  excerpt: Excerpt<Label>,
) -> List<Tag> {
  claim result.size == excerpt.results.size
  claim every i, tag in result {
    @has(tag) and @expression(tag) == built_by(excerpt.steps, excerpt.results[i])
  }

  claim @extends(old self) and @keeps_sources_in_place(old self)
  claim never panics
  claim terminates

  var tags = List<Tag>()
  for done, step in excerpt.steps {
    invariant @extends(old self) and @keeps_sources_in_place(old self)
    invariant tags.size == done
    invariant every at, tag in tags {
      @has(tag) and @expression(tag) == built_by(excerpt.steps, at)
    }

    tags.push(match step {
      :zero => Tag.zero()
      :one => Tag.one()
      :source(label) => @source(label)
      :sum(a, b) => @plus(tags[a], tags[b])
      :product(a, b) => @times(tags[a], tags[b])
    })
  }

  excerpt.results.map(at => tags[at])
}

// Whether each source of an earlier graph is where it was, so that any others come after them.
pub spec fn Graph.keeps_sources_in_place(self, earlier: Graph<Label>) -> Bool {
  every label: Label {
    if earlier.place_of(label) >= 0 { @place_of(label) == earlier.place_of(label) }
  }
}

// The expression that a step builds.
spec fn built_by<Label: Key + Copy + Owned>(steps: [Step<Label>], at: Int) -> Expression<Label> {
  decreases at

  if not 0 <= at < steps.size { return :zero }
  match steps[at] {
    :zero => :zero
    :one => :one
    :source(label) => :source(label)
    :sum(a, b) | :product(a, b) if a >= at or b >= at => :zero
    :sum(a, b) => built_by(steps, a).plus(built_by(steps, b))
    :product(a, b) => built_by(steps, a).times(built_by(steps, b))
  }
}

// Whether the excerpt builds the results, from just their own sources.
spec fn Graph.is_excerpt(self, excerpt: Excerpt<Label>, results: [Part]) -> Bool {
  excerpt.results.size == results.size
    and (every i, whole in results {
      built_by(excerpt.steps, excerpt.results[i]) == @expression_of(whole)
    })
    and excerpt.has_distinct_labels()
    and every step in excerpt.steps {
      if step is :source(label) {
        @nodes.position(:source(label)) is some(index) and @is_needed(Part { index }, results)
      }
    }
}

// Whether the step is the node of the part at this position, with its operands renumbered.
spec fn Graph.is_step_for(self, step: Step<Label>, parts: [Part], at: Int) -> Bool {
  0 <= at < parts.size and @has_part(parts[at]) and match @nodes.key_at(parts[at].index) {
    :zero => step is :zero
    :one => step is :one
    :source(label) => step == :source(label)
    :sum(a, b) => step is :sum(i, j) and i < at and j < at and parts[i] == a and parts[j] == b
    :product(a, b) =>
      step is :product(i, j) and i < at and j < at and parts[i] == a and parts[j] == b
  }
}

proof fn operands_come_first<Label: Key + Copy + Owned>(
  graph: Graph<Label>,
  results: [Part],
  parts: [Part],
  at: Int,
) {
  require 0 <= at < parts.size, are_in_order(parts)
  require every part: Part { parts.has(part) == graph.is_needed(part, results) }
  claim graph.has_part(parts[at])
  claim if graph.nodes.key_at(parts[at].index) is :sum(a, b) | :product(a, b) {
    parts[..at].has(a) and parts[..at].has(b)
  }

  if results.first_where(whole => graph.contains(whole, parts[at])) is some(whole) {
    contains_operands(graph, whole, parts[at])
  }
}

proof fn steps_build_their_parts<Label: Key + Copy + Owned>(
  graph: Graph<Label>,
  steps: [Step<Label>],
  parts: [Part],
  at: Int,
) {
  require 0 <= at < steps.size
  require every each in 0..steps.size { graph.is_step_for(steps[each], parts, each) }
  decreases at
  claim built_by(steps, at) == graph.expression_of(parts[at])

  if steps[at] is :sum(a, b) | :product(a, b) {
    steps_build_their_parts(graph, steps, parts, a)
    steps_build_their_parts(graph, steps, parts, b)
  }
}
