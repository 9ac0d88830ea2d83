// Saves results as bytes, and loads them into any graph.

part of provenance

import bytes { Anywhere, Bytes }
import ./excerpts { Excerpt, Step }
import ./frames

pub type LoadError = frames.LoadError
pub type UnsavableLabel = excerpts.UnsavableLabel

// Returns bytes that hold each part of these results once, and nothing else of the graph. It only
// fails if one of their labels wouldn't load as itself.
pub fn Graph.save<Label: Key + Copy + Owned + Bytes<Anywhere>>(self, tags: [Tag]) -> List<u8>
    fails UnsavableLabel {
  require tags.all(tag => @has(tag))

  excerpts.encode(@excerpt(tags.map(tag => tag.part)))
}

// Builds the saved results in this graph, and returns their tags in the order they were saved. A
// load that fails leaves the graph as it was.
pub fn Graph.load<Label: Key + Copy + Owned + Fingerprinted + Bytes<Anywhere>>(
  edit self,
  saved: [u8],
) -> List<Tag> fails LoadError {
  claim if fails { identical(self, old self) }
  claim if succeeds {
    every tag in result { @has(tag) }
  }

  claim @extends(old self) and @keeps_sources_in_place(old self)

  @build(excerpts.decode<Label>(saved))
}

// The parts stay in the order they were made, since `sources` and `formula` go by that.
fn Graph.excerpt(self, results: [Part]) -> Excerpt<Label> {
  proved require every whole in results { @has_part(whole) }

  var steps = List<Step<Label>>(), positions = Map<Part, Size>()
  for part in operands_first(@count_uses(results).keys()) {
    positions[part] = steps.size
    steps.push(match @nodes.key_at(part.index) {
      :zero => :zero
      :one => :one
      :source(label) => :source(label)
      :sum(a, b) => :sum(positions[a], positions[b])
      :product(a, b) => :product(positions[a], positions[b])
    })
  }

  Excerpt { steps, results: results.map(whole => positions[whole]) }
}

// This makes the same calls as a pipeline would, so no excerpt can break the graph's rules.
fn Graph.build<Label: Key + Copy + Owned + Fingerprinted>(
  edit self,
  excerpt: Excerpt<Label>,
) -> List<Tag> {
  claim every tag in result { @has(tag) }
  claim @extends(old self) and @keeps_sources_in_place(old self)
  claim never panics
  claim terminates

  var tags = List<Tag>()
  for done, step in excerpt.steps {
    invariant @extends(old self) and @keeps_sources_in_place(old self)
    invariant tags.size == done
    invariant every tag in tags { @has(tag) }

    tags.push(match step {
      :zero => Tag.zero()
      :one => Tag.one()
      :source(label) => @source(label)
      :sum(a, b) => @plus(tags[a], tags[b])
      :product(a, b) => @times(tags[a], tags[b])
    })
  }

  excerpt.results.map(at => tags[at])
}

// Whether each source of an earlier graph is where it was, so that any others come after them.
pub spec fn Graph.keeps_sources_in_place(self, earlier: Graph<Label>) -> Bool {
  every label: Label {
    if earlier.place_of(label) >= 0 { @place_of(label) == earlier.place_of(label) }
  }
}
