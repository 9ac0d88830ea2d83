// Saves the results of generated pipelines, and loads them into the graphs of others.

import provenance { Graph, Semiring, Tag }
import xxh
import ./pipelines { Derivation, Source, Step, all_sets, pick, run }
import ./written { WrittenRun, parts_in }

// Sources come in any order, and some never do.
data Pipeline { sources: List<Source>, steps: List<Step> }

fn Pipeline.built_in(self, take graph: Graph<Source>) -> WrittenRun {
  WrittenRun { graph }.after(@sources.map(source => Step.source(source)) + @steps)
}

fn Pipeline.built(self) -> WrittenRun { @built_in(Graph<Source>.new()) }

test "loading gives the tags that building would, and adds just the parts that are missing" (
  saving: Pipeline,
  loading: Pipeline,
  picks: List<u8>,
) {
  (saver, loader) = (saving.built(), loading.built())
  saved = saver.graph.save(saver.picked(picks))
  var graph = copy loader.graph
  loaded = graph.load(saved)

  expect saving.built_in(graph).picked(picks) == loaded
  expect graph.load(saved) == loaded
  expect graph.part_count() == parts_in(loader.written).union(saver.parts_of(picks)).size
  for tag in loader.tags { expect graph.formula(tag) == loader.graph.formula(tag) }
}

test "a graph's sources keep their order, and the new ones follow in the saving graph's" (
  saving: Pipeline,
  loading: Pipeline,
  picks: List<u8>,
) {
  (saver, loader) = (saving.built(), loading.built())
  var graph = copy loader.graph
  loaded = graph.load(saver.graph.save(saver.picked(picks)))

  used = saver.tagged().filter(source => saver.parts_of(picks).has(source.name))
  everything = graph.sum(loaded + loader.tags)
  expect graph.sources(everything) == Set.of(loader.tagged() + used).keys()
}

test "the bytes are the same as from a graph that has nothing else" (
  saving: Pipeline,
  picks: List<u8>,
) {
  saver = saving.built()
  saved = saver.graph.save(saver.picked(picks))
  var graph = Graph<Source>.new()
  loaded = graph.load(saved)
  expect graph.part_count() == saver.parts_of(picks).size
  expect graph.save(loaded) == saved
}

test "in an empty graph, every question has the answer that it had" (
  steps: List<Step>,
  picks: List<u8>,
  withdrawn: List<Source>,
) {
  pipeline = run(steps)
  (before, tags) = (pipeline.graph, picks.map(back => pick(pipeline.tags, back)))
  var after = Graph<Source>.new()
  loaded = after.load(before.save(tags))

  expect after.survivors(loaded, Set.of(withdrawn)) == before.survivors(tags, Set.of(withdrawn))
  for at, was in tags {
    now = loaded[at]
    expect after.formula(now) == before.formula(was)
    expect after.sources(now) == before.sources(was)
    expect after.count(now) == before.count(was)
    expect after.confidence(now, _ => 0.9) == before.confidence(was, _ => 0.9)
    expect after.cheapest(now, _ => 1) == before.cheapest(was, _ => 1)
    expect after.indispensable(now)?.keys() == before.indispensable(was)?.keys()
    expect after.sufficient_groups(now).map(group => group.keys())
      == before.sufficient_groups(was).map(group => group.keys())
  }
}

test "bytes that were changed to pass the check load soundly, or not at all" (
  saving: Pipeline,
  loading: Pipeline,
  value: u8,
) {
  (saver, loader) = (saving.built(), loading.built())
  saved = saver.graph.save(saver.tags.last_items(3))
  for at in 0..saved.size - 8 {
    var forged = copy saved[..saved.size - 8], graph = copy loader.graph
    forged[at] = value
    forged.put_le64(xxh.xxh64(forged))
    loaded = graph.load(forged) catch _ {
      expect graph.part_count() == loader.graph.part_count()
      continue
    }

    expect loader.tags.all(tag => graph.has(tag))
    for tag in loaded { expect graph.survives(tag, Set()) == (tag != Tag.zero()) }
    saved_again = graph.save(loaded)
    expect graph.load(saved_again) == loaded
  }
}

// The same pipeline, with zero for each withdrawn source.
fn without(built: WrittenRun, withdrawn: Set<Source>) -> Pipeline {
  steps = built.steps.map(step => match step {
    :source(source) if withdrawn.has(source) => Step.zero
    else => step
  })

  Pipeline { sources: [], steps }
}

test "a withdrawal saves what running the pipeline again would, and nothing else" (
  saving: Pipeline,
  picks: List<u8>,
) {
  saver = saving.built()
  for withdrawn in all_sets() {
    saved = saver.graph.save(saver.picked(picks), withdrawn)
    var graph = Graph<Source>.new()
    loaded = graph.load(saved)

    rerun = without(saver, withdrawn).built_in(graph)
    expect loaded == rerun.picked(picks)
    expect graph.part_count() == rerun.parts_of(picks).size

    // So the bytes have no step that the load dropped or found to be a repeat.
    expect graph.save(loaded) == saved

    left = saver.tagged().filter(source => rerun.parts_of(picks).has(source.name))
    everything = graph.sum(loaded)
    expect graph.sources(everything) == left
  }
}

test "withdrawing sources that the results don't use changes no byte" (
  saving: Pipeline,
  picks: List<u8>,
) {
  saver = saving.built()
  (tags, parts) = (saver.picked(picks.first_items(2)), saver.parts_of(picks.first_items(2)))
  unused = Set.of(Source.all.filter(source => not parts.has(source.name)))
  expect saver.graph.save(tags, unused) == saver.graph.save(tags)
}

data Listing {}

Listing is Semiring {
  fn zero(self) -> List<Derivation> { [] }
  fn one(self) -> List<Derivation> { [[]] }

  fn plus(self, take a: List<Derivation>, take b: List<Derivation>) -> List<Derivation> { a + b }

  fn times(self, take a: List<Derivation>, take b: List<Derivation>) -> List<Derivation> {
    a.flat_map(left => b.map(right => left + right))
  }
}

fn derivations_of(source: Source) -> List<Derivation> { [[source]] }

test "a result loads with just its derivations that avoid every withdrawn source" (
  steps: List<Step>,
  loading: Pipeline,
  withdrawn: List<Source>,
) {
  pipeline = run(steps)
  var graph = loading.built().graph
  loaded = graph.load(pipeline.graph.save(pipeline.tags, Set.of(withdrawn)))

  expect graph.evaluate_all(loaded, Listing {}, derivations_of) == pipeline.derivations.map(
    ways => ways.filter(way => way.all(source => not withdrawn.has(source)))
  )
}
