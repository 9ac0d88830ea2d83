// Asks every question of results with a million sources, where a recursion would run out of stack
// and a quadratic step would never finish.

import big { Nat }
import provenance { Graph, Tag }
import /bench/checks { check }

const row_count = 1_000_000

fn check_sum(graph: Graph<Int>, tag: Tag) {
  check("a sum's count", graph.count(tag).to_u64() == row_count)
  check("a sum's cheapest", graph.cheapest(tag, row => if row == 7 { -1 } else { row })?.cost == -1)
  check("a sum's confidence", graph.confidence(tag, row => if row == 7 { 0.5 } else { 0.0 }) == 0.5)
  check("a sum's survival", graph.survives(tag, Set<Int>.of([7])))
  check("a sum's indispensable sources", graph.indispensable(tag)?.size == 0)
  check("a sum's groups", graph.sufficient_groups(tag).size == row_count)
  check("a sum's formula", graph.formula(tag).count("+") == row_count - 1)
}

fn check_product(graph: Graph<Int>, tag: Tag) {
  check("a product's count", graph.count(tag).to_u64() == 1)
  check("a product's cheapest", graph.cheapest(tag, _ => 2)?.cost == 2 * row_count)
  check("a product's survival", not graph.survives(tag, Set<Int>.of([7])))
  check("a product's sources", graph.sources(tag).size == row_count)
  check("a product's indispensable sources", graph.indispensable(tag)?.size == row_count)
  check("a product's groups", group_sizes(graph, tag) == [row_count])
}

// Long products whose parts have many groups, or a long one, and whose answers are short.
fn check_few_groups(edit graph: Graph<Int>, rows: [Tag], sum: Tag, product: Tag) {
  any_and_all = graph.times(sum, product)
  check("the groups of any row with all rows", group_sizes(graph, any_and_all) == [row_count])

  backup = graph.source(-1)
  or_backup = graph.plus(any_and_all, backup)
  check("the groups of that or a backup", group_sizes(graph, or_backup) == [1, row_count])

  backed_up = rows.map(row => graph.plus(row, backup))
  total = graph.product(backed_up)
  check("the groups of rows with a backup", group_sizes(graph, total) == [1, row_count])
}

fn group_sizes(graph: Graph<Int>, tag: Tag) -> List<Int> {
  graph.sufficient_groups(tag).map(group => group.size)
}

fn main() {
  var graph = Graph<Int>.new()
  rows = List.filled_by(row_count, row => graph.source(row))

  sum = graph.sum(rows)
  product = graph.product(rows)
  check_sum(graph, sum)
  check_product(graph, product)
  check_few_groups(edit graph, rows, sum, product)

  var right_leaning_sum = Tag.zero(), right_leaning_product = Tag.one()
  for row in rows {
    right_leaning_sum = graph.plus(row, right_leaning_sum)
    right_leaning_product = graph.times(row, right_leaning_product)
  }

  check_sum(graph, right_leaning_sum)
  check_product(graph, right_leaning_product)

  sides = [graph.sum(rows[..1000]), graph.sum(rows[1000..2000])]
  joined = graph.product(sides)
  pairs = 1000 * 1000
  check("a join's groups", graph.sufficient_groups(joined, max_groups: pairs).size == pairs)

  choices = List.filled_by(100_000, stage => graph.plus(rows[2 * stage], rows[2 * stage + 1]))
  staged = graph.product(choices)
  check("a count of 2^100,000", graph.count(staged) == Nat.from_u64(1).shl(100_000))

  // A small result costs no more for being in a large graph, and many results share one large part.
  withdrawn = Set<Int>.of([7])
  check("each row's survival", rows.count(row => not graph.survives(row, withdrawn)) == 1)
  shares = rows.map(row => graph.times(row, sum))
  check(
    "all rows' survival",
    graph.survivors(shares, withdrawn).count(survives => not survives) == 1,
  )
}
