import provenance { Confidence, Graph, Tag }
import ./pipelines { Source, Step, apply, pick, run, with_sources }

// Products of these are exact, so the model can multiply them in any order.
table Trust | confidence: Confidence {
  worthless | 0.0
  low       | 0.25
  even      | 0.5
  certain   | 1.0
}

test "confidence is that of the most confident derivation" (steps: List<Step>, trust: [Trust; 5]) {
  pipeline = run(steps)
  for i, tag in pipeline.tags {
    var best = 0.0
    for way in pipeline.derivations[i] {
      var product = 1.0
      for source in way { product *= trust[Int(source)].confidence }
      best = max(best, product)
    }

    expect pipeline.graph.confidence(tag, source => trust[Int(source)].confidence) == best
  }
}

test "it rounds just as computing from the start does" (steps: List<Step>, inputs: [u16; 5]) {
  confidences = inputs.map(input => F64(input % 1001) / 1000.0)
  var graph = Graph<Source>.new(), tags = List<Tag>(), direct = List<F64>()
  for step in with_sources(steps) {
    tag = apply(edit graph, tags, step)
    expected = match step {
      :zero => 0.0
      :one => 1.0
      :source(source) => confidences[Int(source)]
      :plus(x, y) => max(pick(direct, x), pick(direct, y))
      :times(x, y) => pick(direct, x) * pick(direct, y)
    }

    expect graph.confidence(tag, source => confidences[Int(source)]) == expected
    tags.push(tag)
    direct.push(expected)
  }
}

test "a confidence that's too small for an F64 is 0, though the result has a derivation" {
  var graph = Graph<Int>.new()
  rows = List.filled_by(1075, row => graph.source(row))
  (smallest, too_small) = (graph.product(rows[..1074]), graph.product(rows))

  expect graph.confidence(smallest, _ => 0.5) == 5e-324
  expect graph.confidence(too_small, _ => 0.5) == 0.0
  expect graph.count(too_small).to_u64() == 1 and graph.survives(too_small, Set())
}
