// Saves results as bytes, and loads them into any graph.

part of provenance

import bytes { Anywhere, Bytes }
import ./excerpts { Excerpt, Step }
import ./frames

pub type LoadError = frames.LoadError
pub type UnsavableLabel = excerpts.UnsavableLabel

// Returns bytes that hold each part of these results once, and nothing else of the graph. It only
// fails if one of their labels wouldn't load as itself.
pub fn Graph.save<Label: Key + Copy + Owned + Bytes<Anywhere>>(self, tags: [Tag]) -> List<u8>
    fails UnsavableLabel {
  require tags.all(tag => @has(tag))

  excerpts.encode(@excerpt(tags.map(tag => tag.part)))
}

// Builds the saved results in this graph, and returns their tags in the order they were saved. A
// load that fails leaves the graph as it was.
pub fn Graph.load<Label: Key + Copy + Owned + Fingerprinted + Bytes<Anywhere>>(
  edit self,
  saved: [u8],
) -> List<Tag> fails LoadError {
  @build(excerpts.decode<Label>(saved))
}

// The parts stay in the order they were made, since `sources` and `formula` go by that.
fn Graph.excerpt(self, results: [Part]) -> Excerpt<Label> {
  var steps = List<Step<Label>>(), positions = Map<Part, Size>()
  for part in operands_first(@count_uses(results).keys()) {
    positions[part] = steps.size
    steps.push(match @nodes.key_at(part.index) {
      :zero => :zero
      :one => :one
      :source(label) => :source(label)
      :sum(a, b) => :sum(positions[a], positions[b])
      :product(a, b) => :product(positions[a], positions[b])
    })
  }

  Excerpt { steps, results: results.map(whole => positions[whole]) }
}

// This makes the same calls as a pipeline would, so no excerpt can break the graph's rules.
fn Graph.build<Label: Key + Copy + Owned + Fingerprinted>(
  edit self,
  excerpt: Excerpt<Label>,
) -> List<Tag> {
  var tags = List<Tag>()
  for step in excerpt.steps {
    tags.push(match step {
      :zero => Tag.zero()
      :one => Tag.one()
      :source(label) => @source(label)
      :sum(a, b) => @plus(tags[a], tags[b])
      :product(a, b) => @times(tags[a], tags[b])
    })
  }

  excerpt.results.map(at => tags[at])
}
