import big { Nat }
import provenance { Cheapest, CostOverflow, Graph, Tag }
import tasks
import ./joins { Joins, run_joins }
import ./pipelines { Source, Step, pick, run }

test "the cheapest derivation is a real one, and none costs less" (
  steps: List<Step>,
  costs: [i8; 5],
) {
  pipeline = run(steps)
  for i, tag in pipeline.tags {
    cheapest = pipeline.graph.cheapest(tag, source => costs[Int(source)])
    best = pipeline.derivations[i].min_by(way => way.sum(source => Int(costs[Int(source)]))) else {
      expect cheapest is none
      continue
    }

    var uses = Map<Source, Nat>()
    for source in best {
      uses[source] = Nat.from_u64(u64(best.count(each => each == source)))
    }

    expect cheapest?.cost == best.sum(source => Int(costs[Int(source)]))
    expect cheapest?.uses == uses
  }
}

test "zero has no cheapest derivation, and one is free" {
  graph = Graph<Int>.new()
  expect graph.cheapest(Tag.zero(), cost => cost) is none
  expect graph.cheapest(Tag.one(), cost => cost) is some(free)
    and free.cost == 0
    and free.uses.is_empty()
}

test "only the cheapest derivation's cost has to fit in an Int" {
  var graph = Graph<Int>.new()
  dear = graph.source(Int.max_value())
  refund = graph.source(Int.min_value())
  cheap = graph.source(7)
  too_dear = graph.times(dear, dear)
  too_low = graph.times(refund, refund)
  either = graph.plus(too_dear, cheap)
  balanced = graph.times(too_dear, too_low)
  expect graph.cheapest(too_dear, cost => cost) fails CostOverflow {}
  expect graph.cheapest(too_low, cost => cost) fails CostOverflow {}
  expect graph.cheapest(either, cost => cost)?.cost == 7
  expect graph.cheapest(balanced, cost => cost)?.cost == -2
}

test "a cost that doesn't fit is shown as that" {
  var graph = Graph<Int>.new()
  rows = List.filled_by(3, row => graph.source(row))
  product = graph.product(rows)
  expect graph.cheapest(product, _ => Int.max_value()) fails error
    and "{error}" == "the cheapest derivation's cost doesn't fit in an Int"
}

test "a derivation can use a source more times than an Int can count" {
  var graph = Graph<Text>.new()
  var tag = graph.source("free")
  for _ in 0..100 { tag = graph.times(tag, tag) }
  expect graph.cheapest(tag, _ => 0) is some(cheapest)
    and cheapest.uses["free"] == Nat.from_u64(2).pow(100)
}

// Each stage uses the two before it, so its cost grows as Fibonacci's numbers do.
fn forecast(edit graph: Graph<Text>, stages: Size) -> Tag {
  var earlier = graph.source("r0"), last = graph.source("r1")
  for stage in 2..stages {
    factors = [last, earlier, graph.source("r{stage}")]
    (earlier, last) = (last, graph.product(factors))
  }

  last
}

fn tally(uses: [(Str, u64)]) -> Map<Text, Nat> {
  Map.of(uses, ((label, times)) => ("{label}", Nat.from_u64(times)))
}

const long_run = 40_000

// The costs of every stage of a long run take several times this.
const limits = tasks.Limits { memory: 40 << 20 }

test "a long forecast's costs aren't all held at once" {
  var graph = Graph<Text>.new()
  (last, estimate) = (forecast(edit graph, long_run), graph.source("estimate"))
  either = graph.plus(last, estimate)

  expect tasks.isolated(limits: limits, () => graph.cheapest(either, _ => 1))
    == Cheapest { cost: 1, uses: tally([("estimate", 1)]) }
  expect tasks.isolated(limits: limits, () => graph.cheapest(last, _ => 1)) fails CostOverflow {}
}

test "a forecast wins a tie with the estimate that follows it" {
  var graph = Graph<Text>.new()
  (last, estimate) = (forecast(edit graph, 5), graph.source("estimate"))
  either = graph.plus(last, estimate)

  expect graph.cheapest(either, label => if label == "estimate" { 9 } else { 1 })
    == Cheapest { cost: 9, uses: tally([("r0", 2), ("r1", 3), ("r2", 2), ("r3", 1), ("r4", 1)]) }
  expect graph.cheapest(either, label => if label == "estimate" { 8 } else { 1 })
    == Cheapest { cost: 8, uses: tally([("estimate", 1)]) }
}

test "costs that are far too large for an Int cancel exactly" {
  var graph = Graph<Text>.new()
  var fees = graph.source("fee"), rebates = graph.source("rebate")
  for _ in 0..100 {
    (fees, rebates) = (graph.times(fees, fees), graph.times(rebates, rebates))
  }

  (estimate, balanced) = (graph.source("estimate"), graph.times(fees, rebates))
  either = graph.plus(estimate, balanced)

  times = Nat.from_u64(2).pow(100)
  expect graph.cheapest(either, label => if label == "rebate" { -1 } else { 1 })
    == Cheapest<Text> { cost: 0, uses: Map.of_pairs([("fee", times), ("rebate", times)]) }
}

test "a stage's memory doesn't grow with the digits of its cost" (joins: Joins<2>, price: i8) {
  var graph = Graph<Int>.new()
  var earlier = graph.source(0), last = graph.source(1)
  for _ in 0..long_run {
    values = run_joins(edit graph, [earlier, last], joins)
    (earlier, last) = (last, graph.times(pick(values, 0), last))
  }

  estimate = graph.source(-1)
  either = graph.plus(last, estimate)
  cheapest = tasks.isolated(
    limits: limits,
    () => graph.cheapest(either, _ => price),
  ) catch CostOverflow(_) {
    none
  }

  expect cheapest?.cost == if price < 0 { none } else { some(Int(price)) }
}
