// Saves the results of generated pipelines, and loads them into the graphs of others.

import provenance { Graph, Tag }
import xxh
import ./pipelines { Source, Step, apply, pick, run }
import ./written { Written, written_step }

// A graph, the tag and the expression of each step, and the sources in the order they were tagged.
data Built {
  graph: Graph<Source>,
  tags: List<Tag> = [Tag.zero(), Tag.one()],
  written: List<Written> = [Written { text: "0" }, Written { text: "1" }],
  tagged: Set<Source> = Set(),
}

// Sources come in any order, and some never do.
data Pipeline { sources: List<Source>, steps: List<Step> }

// A text can double at each step, so this leaves out a step whose text would be too long.
fn Pipeline.built_in(self, take graph: Graph<Source>) -> Built {
  var built = Built { graph }
  for step in @sources.map(source => Step.source(source)) + @steps {
    next = written_step(built.written, step)
    if next.text.size > 1000 { continue }
    built.tags.push(apply(edit built.graph, built.tags, step))
    built.written.push(next)
    if step is :source(source) { built.tagged.add(source) }
  }

  built
}

fn Pipeline.built(self) -> Built { @built_in(Graph<Source>.new()) }

fn Built.picked(self, picks: [u8]) -> List<Tag> { picks.map(back => pick(@tags, back)) }

fn Built.parts_of(self, picks: [u8]) -> Set<Text> {
  Set.of(picks.flat_map(back => pick(@written, back).parts.keys()))
}

fn Built.all_parts(self) -> Set<Text> { Set.of(@written.flat_map(each => each.parts.keys())) }

test "loading gives the tags that building would, and adds just the parts that are missing" (
  saving: Pipeline,
  loading: Pipeline,
  picks: List<u8>,
) {
  (saver, loader) = (saving.built(), loading.built())
  saved = saver.graph.save(saver.picked(picks))
  var graph = copy loader.graph
  loaded = graph.load(saved)

  expect saving.built_in(graph).picked(picks) == loaded
  expect graph.load(saved) == loaded
  expect graph.part_count() == loader.all_parts().union(saver.parts_of(picks)).size
  for tag in loader.tags { expect graph.formula(tag) == loader.graph.formula(tag) }
}

test "a graph's sources keep their order, and the new ones follow in the saving graph's" (
  saving: Pipeline,
  loading: Pipeline,
  picks: List<u8>,
) {
  (saver, loader) = (saving.built(), loading.built())
  var graph = copy loader.graph
  loaded = graph.load(saver.graph.save(saver.picked(picks)))

  used = saver.tagged.keys().filter(source => saver.parts_of(picks).has(source.name))
  everything = graph.sum(loaded + loader.tags)
  expect graph.sources(everything) == Set.of(loader.tagged.keys() + used).keys()
}

test "the bytes are the same as from a graph that has nothing else" (
  saving: Pipeline,
  picks: List<u8>,
) {
  saver = saving.built()
  saved = saver.graph.save(saver.picked(picks))
  var graph = Graph<Source>.new()
  loaded = graph.load(saved)
  expect graph.part_count() == saver.parts_of(picks).size
  expect graph.save(loaded) == saved
}

test "in an empty graph, every question has the answer that it had" (
  steps: List<Step>,
  picks: List<u8>,
  withdrawn: List<Source>,
) {
  pipeline = run(steps)
  (before, tags) = (pipeline.graph, picks.map(back => pick(pipeline.tags, back)))
  var after = Graph<Source>.new()
  loaded = after.load(before.save(tags))

  expect after.survivors(loaded, Set.of(withdrawn)) == before.survivors(tags, Set.of(withdrawn))
  for at, was in tags {
    now = loaded[at]
    expect after.formula(now) == before.formula(was)
    expect after.sources(now) == before.sources(was)
    expect after.count(now) == before.count(was)
    expect after.confidence(now, _ => 0.9) == before.confidence(was, _ => 0.9)
    expect after.cheapest(now, _ => 1) == before.cheapest(was, _ => 1)
    expect after.indispensable(now)?.keys() == before.indispensable(was)?.keys()
    expect after.sufficient_groups(now).map(group => group.keys())
      == before.sufficient_groups(was).map(group => group.keys())
  }
}

test "bytes that were changed to pass the check load soundly, or not at all" (
  saving: Pipeline,
  loading: Pipeline,
  value: u8,
) {
  (saver, loader) = (saving.built(), loading.built())
  saved = saver.graph.save(saver.tags.last_items(3))
  for at in 0..saved.size - 8 {
    var forged = copy saved[..saved.size - 8], graph = copy loader.graph
    forged[at] = value
    forged.put_le64(xxh.xxh64(forged))
    loaded = graph.load(forged) catch _ {
      expect graph.part_count() == loader.graph.part_count()
      continue
    }

    expect loader.tags.all(tag => graph.has(tag))
    for tag in loaded { expect graph.survives(tag, Set()) == (tag != Tag.zero()) }
    saved_again = graph.save(loaded)
    expect graph.load(saved_again) == loaded
  }
}
