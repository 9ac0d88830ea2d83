import big { Nat }
import provenance { CostOverflow, Graph, Tag }
import ./pipelines { Source, Step, run }

test "the cheapest derivation is a real one, and none costs less" (
  steps: List<Step>,
  costs: [i8; 5],
) {
  pipeline = run(steps)
  for i, tag in pipeline.tags {
    cheapest = pipeline.graph.cheapest(tag, source => costs[Int(source)])
    best = pipeline.derivations[i].min_by(way => way.sum(source => Int(costs[Int(source)]))) else {
      expect cheapest is none
      continue
    }

    var uses = Map<Source, Nat>()
    for source in best {
      uses[source] = Nat.from_u64(u64(best.count(each => each == source)))
    }

    expect cheapest?.cost == best.sum(source => Int(costs[Int(source)]))
    expect cheapest?.uses == uses
  }
}

test "zero has no cheapest derivation, and one is free" {
  graph = Graph<Int>.new()
  expect graph.cheapest(Tag.zero(), cost => cost) is none
  expect graph.cheapest(Tag.one(), cost => cost) is some(free)
    and free.cost == 0
    and free.uses.is_empty()
}

test "only the cheapest derivation's cost has to fit in an Int" {
  var graph = Graph<Int>.new()
  dear = graph.source(Int.max_value())
  refund = graph.source(Int.min_value())
  cheap = graph.source(7)
  too_dear = graph.times(dear, dear)
  too_low = graph.times(refund, refund)
  either = graph.plus(too_dear, cheap)
  balanced = graph.times(too_dear, too_low)
  expect graph.cheapest(too_dear, cost => cost) fails CostOverflow {}
  expect graph.cheapest(too_low, cost => cost) fails CostOverflow {}
  expect graph.cheapest(either, cost => cost)?.cost == 7
  expect graph.cheapest(balanced, cost => cost)?.cost == -2
}

test "a derivation can use a source more times than an Int can count" {
  var graph = Graph<Text>.new()
  var tag = graph.source("free")
  for _ in 0..100 { tag = graph.times(tag, tag) }
  expect graph.cheapest(tag, _ => 0) is some(cheapest)
    and cheapest.uses["free"] == Nat.from_u64(2).pow(100)
}
