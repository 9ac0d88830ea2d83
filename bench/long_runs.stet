// Builds long forecasts, batches, balances and sums of deliveries, and asks about each. That's
// promised within 10 seconds and 1 GB.
//
// The labels are Ints, for the reason that test/shares.stet gives. A row's label is its number.

import big { Nat }
import provenance { CostOverflow, Graph, Tag, TooManyGroups }
import random
import tasks
import ./checks { check_promptly }

const estimate = -1
const east = -2
const west = -3

fn check_within_limits(
  question: Str,
  is_right: concurrent fn() -> Bool fails CostOverflow | TooManyGroups,
) {
  limits = tasks.Limits { memory: 1_000_000_000 }
  check_promptly(question, () => tasks.isolated(limits: limits, () => is_right()))
}

fn forecast(edit graph: Graph<Int>) -> Tag {
  var earlier = graph.source(0), last = graph.source(1)
  for stage in 2..400_000 {
    (earlier, last) = (last, graph.product([last, earlier, graph.source(stage)]))
  }

  last
}

fn check_forecast() {
  check_within_limits("a forecast or an estimate", () => {
    var graph = Graph<Int>.new()
    last = forecast(edit graph)
    either = graph.plus(last, graph.source(estimate))
    graph.cheapest(either, _ => 1) is some(cheapest)
      and cheapest.cost == 1
      and cheapest.uses == Map.of_pairs([(estimate, Nat.from_u64(1))])
  })

  check_within_limits("a forecast alone", () => {
    var graph = Graph<Int>.new()
    last = forecast(edit graph)
    _ = graph.cheapest(last, _ => 1) catch CostOverflow(_) { return true }
    false
  })
}

// The groups are compared by their sorted labels, since a set can't be a key.
fn are_same(groups: [Set<Int>], expected: [List<Int>]) -> Bool {
  groups.map(group => group.size) == expected.map(labels => labels.size).sorted()
    and Set.of(groups.map(group => group.keys().sorted()))
      == Set.of(expected.map(labels => labels.sorted()))
}

fn check_batch(has_estimate: Bool) {
  check_within_limits(if has_estimate { "a batch or an estimate" } else { "a batch" }, () => {
    var graph = Graph<Int>.new()
    rows = List.filled_by(50_000, row => row)
    in_stock = graph.plus(graph.source(east), graph.source(west))
    orders = rows.map(row => graph.times(graph.source(row), in_stock))
    var tag = graph.product(orders)
    var expected: List<List<Int>> = [rows + [east], rows + [west]]
    if has_estimate {
      tag = graph.plus(tag, graph.source(estimate))
      expected.push([estimate])
    }

    are_same(graph.sufficient_groups(tag, max_groups: 1000), expected)
  })
}

fn check_balance(rates: [Int]) {
  check_within_limits("a balance with {rates.size} rates", () => {
    rows = 200_000
    var graph = Graph<Int>.new(), total = Tag.zero(), expected = List<List<Int>>()
    for row in 0..rows {
      with_row = graph.plus(total, graph.source(row))
      total = graph.times(with_row, graph.source(rates[row % rates.size]))
      expected.push(rates.last_items(rows - row) + [row])
    }

    are_same(graph.sufficient_groups(total, max_groups: 400_000), expected)
  })
}

fn check_deliveries(depots_used: Size) {
  check_within_limits("deliveries through {depots_used} depots", () => {
    var rng = random.new(1), depots = List.filled_by(10, depot => -1 - depot)
    var graph = Graph<Int>.new(), total = Tag.zero(), expected = List<List<Int>>()
    for row in 0..20_000 {
      rng.shuffle(edit depots)
      labels = depots[..depots_used] + [row]
      sources = labels.map(label => graph.source(label))
      total = graph.plus(total, graph.product(sources))
      expected.push(labels)
    }

    are_same(graph.sufficient_groups(total, max_groups: 40_000), expected)
  })
}

fn main() {
  check_forecast()
  check_batch(has_estimate: false)
  check_batch(has_estimate: true)
  check_balance(rates: [-1])
  check_balance(rates: [-1, -2])
  check_deliveries(10)
  check_deliveries(9)
}
