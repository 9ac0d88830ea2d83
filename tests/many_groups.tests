// Many short groups mustn't take time that's quadratic in their number.

import provenance { Graph, Tag }
import random
import ./budgets { expect_groups }

fn product_of(edit graph: Graph<Text>, labels: [Text]) -> Tag {
  sources = labels.map(label => graph.source(label))
  graph.product(sources)
}

fn sum_of_products(edit graph: Graph<Text>, terms: [List<Text>]) -> Tag {
  products = terms.map(labels => product_of(edit graph, labels))
  graph.sum(products)
}

test "deliveries that each shuffle the same depots are a group each" {
  used = each(10, 9)
  var rng = random.new(1), depots: List<Text> = List.filled_by(10, depot => "d{depot}")
  deliveries = List.filled_by(5000, row => {
    rng.shuffle(edit depots)
    depots[..used] + ["r{row}"]
  })

  var graph = Graph<Text>.new()
  sum = sum_of_products(edit graph, deliveries)
  expect_groups(graph, sum, 2 * deliveries.size, deliveries)
}

type Few = Int where 0 <= it <= 3

test "a term's work doesn't grow with the terms that use its sources in another order" (
  seed: u64,
  unused: Few,
  after_row: Few,
  has_two_routes: Bool,
) {
  var rng = random.new(seed)
  var depots: List<Text> = List.filled_by(10 + unused, depot => "d{depot}")
  var terms = List<List<Text>>()
  for at in 0..4000 {
    rng.shuffle(edit depots)
    var term = copy depots[..10]
    term.insert(10 - after_row, "r{if has_two_routes { at / 2 } else { at }}")
    if has_two_routes { term.push("route{at % 2}") }
    terms.push(term)
  }

  var graph = Graph<Text>.new()
  sum = sum_of_products(edit graph, terms)
  expect_groups(graph, sum, 2 * terms.size, terms)
}

const row_count = 20_000

fn balance(edit graph: Graph<Text>, rates: [Str]) -> Tag {
  var total = Tag.zero()
  for row in 0..row_count {
    with_row = graph.plus(total, graph.source("r{row}"))
    total = graph.times(with_row, graph.source(rates[row % rates.size]))
  }

  total
}

test "each row of a running balance is a group with the rate" {
  var graph = Graph<Text>.new()
  total = balance(edit graph, ["rate"])
  expect_groups<Text>(graph, total, 2 * row_count, List.filled_by(row_count, row => [
    "r{row}",
    "rate",
  ]))
}

test "only the last row of a balance does without one of two rates that take turns" {
  var graph = Graph<Text>.new()
  total = balance(edit graph, ["even", "odd"])
  expect_groups<Text>(graph, total, 2 * row_count, List.filled_by(row_count, row => {
    if row == row_count - 1 { ["r{row}", "odd"] } else { ["r{row}", "even", "odd"] }
  }))
}

// What a running total is multiplied by after a row. A note is that row's own, and is optional.
data Factor { rate: Few, fee: Few?, has_note: Bool }

type Cycle = List<Factor> where 1 <= it.size <= 3

fn Factor.labels(self) -> List<Text> {
  if @fee is some(fee) { ["rate{@rate}", "fee{fee}"] } else { ["rate{@rate}"] }
}

test "a factor's work doesn't grow with the rows that already have it" (
  cycle: Cycle,
  leans_left: Bool,
) {
  rows = 8000
  var graph = Graph<Text>.new(), total = Tag.zero(), expected = List<List<Text>>()
  for at in 0..rows {
    (row, next) = (graph.source("r{at}"), cycle[at % cycle.size])
    var factor = product_of(edit graph, next.labels())
    if next.has_note {
      factor = graph.times(factor, graph.plus(graph.source("note{at}"), Tag.one()))
    }

    total = if leans_left {
      graph.times(graph.plus(total, row), factor)
    } else {
      graph.times(factor, graph.plus(row, total))
    }

    var labels = Set.of(["r{at}"])
    for later in at..min(at + cycle.size, rows) {
      labels.extend(cycle[later % cycle.size].labels())
    }

    expected.push(labels.keys())
  }

  expect_groups(graph, total, 2 * rows, expected)
}
