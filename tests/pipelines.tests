// Generated pipelines, and a plain model of them that lists every derivation. The model is written
// from the spec's words, and calls nothing in the package.

import bytes { Bytes }
import provenance { Graph, Tag }

// With so few sources, derivations often overlap.
pub type Source = a | b | c | d | e

pub Source is Bytes

// A step makes one result. Its numbers pick earlier results, counting back from the latest.
pub type Step = zero | one | source(Source) | plus(u8, u8) | times(u8, u8)

// Every pipeline starts with its sources, so that even a short one has something to combine.
pub fn with_sources(steps: [Step]) -> List<Step> {
  Source.all.map(source => Step.source(source)) + steps
}

pub fn pick<T: Copy>(results: [T], back: u8) -> T {
  results[results.size - 1 - back % results.size]
}

pub fn apply(edit graph: Graph<Source>, tags: [Tag], step: Step) -> Tag {
  match step {
    :zero => Tag.zero()
    :one => Tag.one()
    :source(source) => graph.source(source)
    :plus(x, y) => graph.plus(pick(tags, x), pick(tags, y))
    :times(x, y) => graph.times(pick(tags, x), pick(tags, y))
  }
}

// The sources that one derivation uses, each as often as it uses it.
pub type Derivation = List<Source>

pub data Run { graph: Graph<Source>, tags: List<Tag>, derivations: List<List<Derivation>> }

// Runs a pipeline on tags and on the model. Derivations can square at each step, so it leaves out a
// step whose derivations would be too many to list.
pub fn run(steps: [Step]) -> Run {
  var graph = Graph<Source>.new(), tags = List<Tag>(), derivations = List<List<Derivation>>()
  for step in with_sources(steps) {
    ways: List<Derivation> = match step {
      :zero => []
      :one => [[]]
      :source(source) => [[source]]
      :plus(x, y) => pick(derivations, x) + pick(derivations, y)
      :times(x, y) =>
        pick(derivations, x).flat_map(left => pick(derivations, y).map(right => left + right))
    }

    if ways.sum(way => way.size + 1) > 600 { continue }
    tags.push(apply(edit graph, tags, step))
    derivations.push(ways)
  }

  Run { graph, tags, derivations }
}

// All 32 sets of sources, with the smallest first.
pub fn all_sets() -> List<Set<Source>> {
  sets =
    List.filled_by(32, bits => Set.of(Source.all.filter(source => (bits >> Int(source)) & 1 == 1)))
  sets.sorted_by(set => set.size)
}
