import provenance { Graph, Survival, Tag }
import ./pipelines { Step, all_sets, run }

test "a result survives exactly when a derivation avoids every withdrawn source" (
  steps: List<Step>,
) {
  pipeline = run(steps)
  for withdrawn in all_sets() {
    expected = pipeline.derivations.map(
      ways => ways.any(way => way.all(source => not withdrawn.has(source)))
    )
    expect pipeline.graph.survivors(pipeline.tags, withdrawn) == expected

    last = pipeline.tags.size - 1
    expect pipeline.graph.survives(pipeline.tags[last], withdrawn) == expected[last]
  }
}

test "zero never survives, one always does, and an unknown label withdraws nothing" {
  var graph = Graph<Text>.new()
  a = graph.source("a")
  expect graph.survivors([Tag.zero(), Tag.one(), a], Set()) == [false, true, true]
  expect graph.survivors([Tag.zero(), Tag.one(), a], Set<Text>.of(["a"])) == [false, true, false]
  expect graph.survives(a, Set<Text>.of(["never tagged"]))
}

test "sources can be withdrawn by a test on their labels" {
  var graph = Graph<Text>.new()
  ours = graph.source("ours/1")
  theirs = graph.source("vendor/1")
  tags = [graph.plus(ours, theirs), graph.times(ours, theirs)]
  expect graph.evaluate_all(tags, Survival {}, label => not label.starts_with("vendor/"))
    == [true, false]
}
