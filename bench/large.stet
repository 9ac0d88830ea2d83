// Asks every question of results with a million sources, where a recursion would run out of stack
// and a quadratic step would run out of time.

import big { Nat }
import provenance { Graph, Survival, Tag }
import ./checks { check_promptly }

const row_count = 1_000_000

fn check_sum(graph: Graph<Int>, tag: Tag) {
  check_promptly("a sum's count", () => graph.count(tag).to_u64() == row_count)
  check_promptly("a sum's cheapest", () => {
    graph.cheapest(tag, row => if row == 7 { -1 } else { row })?.cost == -1
  })

  check_promptly("a sum's confidence", () => {
    graph.confidence(tag, row => if row == 7 { 0.5 } else { 0.0 }) == 0.5
  })

  check_survival("a sum", graph, tag, survives: true)
  check_promptly("a sum's sources", () => graph.sources(tag).size == row_count)
  check_promptly("a sum's needs", () => graph.indispensable(tag)?.size == 0)
  check_promptly("a sum's groups", () => graph.sufficient_groups(tag).size == row_count)
  check_promptly("a sum's formula", () => graph.formula(tag).count("+") == row_count - 1)
}

fn check_product(graph: Graph<Int>, tag: Tag) {
  check_promptly("a product's count", () => graph.count(tag).to_u64() == 1)
  check_promptly("a product's cheapest", () => graph.cheapest(tag, _ => 2)?.cost == 2 * row_count)
  check_promptly("a product's confidence", () => {
    graph.confidence(tag, row => if row == 7 { 0.5 } else { 1.0 }) == 0.5
  })

  check_survival("a product", graph, tag, survives: false)
  check_promptly("a product's sources", () => graph.sources(tag).size == row_count)
  check_promptly("a product's needs", () => graph.indispensable(tag)?.size == row_count)
  check_promptly("a product's groups", () => group_sizes(graph, tag) == [row_count])
  check_promptly("a product's formula", () => graph.formula(tag).count("*") == row_count - 1)
}

// Withdraws row 7 by each of the calls that can.
fn check_survival(name: Str, graph: Graph<Int>, tag: Tag, survives: Bool) {
  withdrawn = Set<Int>.of([7])
  check_promptly("{name}'s survival", () => graph.survives(tag, withdrawn) == survives)
  check_promptly("{name}'s survivors", () => graph.survivors([tag], withdrawn) == [survives])
  check_promptly("{name}'s value", () => {
    graph.evaluate(tag, Survival {}, row => row != 7) == survives
  })

  check_promptly("{name}'s values", () => {
    graph.evaluate_all([tag], Survival {}, row => row != 7) == [survives]
  })
}

// Long products whose parts have many groups, or a long one, and whose answers are short.
fn check_few_groups(edit graph: Graph<Int>, rows: [Tag], sum: Tag, product: Tag) {
  any_and_all = graph.times(sum, product)
  check_group_sizes("any row with all rows", graph, any_and_all, [row_count])

  backup = graph.source(-1)
  or_backup = graph.plus(any_and_all, backup)
  check_group_sizes("that or a backup", graph, or_backup, [1, row_count])

  backed_up = rows.map(row => graph.plus(row, backup))
  total = graph.product(backed_up)
  check_group_sizes("rows with a backup", graph, total, [1, row_count])
}

// These take about three times as long as the other questions.
fn check_group_sizes(name: Str, graph: Graph<Int>, tag: Tag, sizes: [Int]) {
  check_promptly("the groups of {name}", () => group_sizes(graph, tag) == sizes, limit: 30s)
}

fn group_sizes(graph: Graph<Int>, tag: Tag) -> List<Int> {
  graph.sufficient_groups(tag).map(group => group.size)
}

fn main() {
  var graph = Graph<Int>.new()
  rows = List.filled_by(row_count, row => graph.source(row))

  sum = graph.sum(rows)
  product = graph.product(rows)
  check_sum(graph, sum)
  check_product(graph, product)
  check_few_groups(edit graph, rows, sum, product)

  var right_leaning_sum = Tag.zero(), right_leaning_product = Tag.one()
  for row in rows {
    right_leaning_sum = graph.plus(row, right_leaning_sum)
    right_leaning_product = graph.times(row, right_leaning_product)
  }

  check_sum(graph, right_leaning_sum)
  check_product(graph, right_leaning_product)

  sides = [graph.sum(rows[..1000]), graph.sum(rows[1000..2000])]
  joined = graph.product(sides)
  pairs = 1000 * 1000
  check_promptly(
    "a join's groups",
    () => graph.sufficient_groups(joined, max_groups: pairs).size == pairs,
  )

  choices = List.filled_by(100_000, stage => graph.plus(rows[2 * stage], rows[2 * stage + 1]))
  staged = graph.product(choices)
  check_promptly("a count of 2^100,000", () => graph.count(staged) == Nat.from_u64(1).shl(100_000))

  // A small result costs no more for being in a large graph, and many results share one large part.
  withdrawn = Set<Int>.of([7])
  check_promptly(
    "each row's survival",
    () => rows.count(row => not graph.survives(row, withdrawn)) == 1,
  )
  shares = rows.map(row => graph.times(row, sum))
  check_promptly(
    "all rows' survival",
    () => graph.survivors(shares, withdrawn).count(survives => not survives) == 1,
  )
}
