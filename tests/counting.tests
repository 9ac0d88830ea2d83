import big { Nat }
import provenance { Counting, Graph, Tag }
import ./pipelines { Step, run }

test "the count is the number of derivations" (steps: List<Step>) {
  pipeline = run(steps)
  for i, tag in pipeline.tags {
    expect pipeline.graph.count(tag).to_u64() == u64(pipeline.derivations[i].size)
  }
}

test "zero has no derivation, one has one, and a repeated alternative counts again" {
  var graph = Graph<Text>.new()
  a = graph.source("a")
  twice = graph.plus(a, a)
  expect [Tag.zero(), Tag.one(), twice].map(tag => "{graph.count(tag)}") == ["0", "1", "2"]
}

test "a count too large for an Int is exact" {
  var graph = Graph<Int>.new(), tag = Tag.one()
  for stage in 0..100 {
    main = graph.source(2 * stage)
    spare = graph.source(2 * stage + 1)
    either = graph.plus(main, spare)
    tag = graph.times(tag, either)
  }

  expect "{graph.count(tag)}" == "1267650600228229401496703205376"
}

test "a source can stand for several rows" {
  var graph = Graph<u64>.new()
  three = graph.source(3)
  four = graph.source(4)
  either = graph.plus(three, four)
  joined = graph.times(either, four)
  expect graph.evaluate(joined, Counting {}, rows => Nat.from_u64(rows)).to_u64() == 28
}
