import provenance { Confidence, Graph, Tag }
import ./pipelines { Source, Step, apply, pick, run, with_sources }

// Products of these are exact, so the model can multiply them in any order.
table Trust | confidence: Confidence {
  worthless | 0.0
  low       | 0.25
  even      | 0.5
  certain   | 1.0
}

test "confidence is that of the most confident derivation" (steps: List<Step>, trust: [Trust; 5]) {
  pipeline = run(steps)
  for i, tag in pipeline.tags {
    var best = 0.0
    for way in pipeline.derivations[i] {
      var product = 1.0
      for source in way { product *= trust[Int(source)].confidence }
      best = max(best, product)
    }

    expect pipeline.graph.confidence(tag, source => trust[Int(source)].confidence) == best
  }
}

test "it rounds just as computing from the start does" (steps: List<Step>, inputs: [u16; 5]) {
  confidences = inputs.map(input => F64(input % 1001) / 1000.0)
  var graph = Graph<Source>.new(), tags = List<Tag>(), direct = List<F64>()
  for step in with_sources(steps) {
    tag = apply(edit graph, tags, step)
    expected = match step {
      :zero => 0.0
      :one => 1.0
      :source(source) => confidences[Int(source)]
      :plus(x, y) => max(pick(direct, x), pick(direct, y))
      :times(x, y) => pick(direct, x) * pick(direct, y)
    }

    expect graph.confidence(tag, source => confidences[Int(source)]) == expected
    tags.push(tag)
    direct.push(expected)
  }
}
