// Rows that share a long part mustn't each pay for its length. test/shares.stet has these results
// at full size.

import provenance { Graph, Tag }
import tasks

const row_count = 20_000

// That's a few times what these answers need, and far less than a pass over the rows for each row.
const limits = tasks.Limits { cpu: :total(250ms), memory: 64 << 20 }

fn indispensable(graph: Graph<Int>, tag: Tag) -> Set<Int>? {
  tasks.isolated(limits: limits, () => graph.indispensable(tag))
}

fn all_rows() -> Set<Int> { Set.of(List.filled_by(row_count, row => row)) }

fn shares_of_a_total(edit graph: Graph<Int>) -> List<Tag> {
  rows = List.filled_by(row_count, row => graph.source(row))
  total = graph.product(rows)
  rows.map(row => graph.times(row, total))
}

fn stages_of_a_running_product(edit graph: Graph<Int>) -> List<Tag> {
  var stage = Tag.one()
  List.filled_by(row_count, day => {
    today = graph.source(day)
    stage = graph.times(stage, today)
    stage
  })
}

test "the sum and the product of the shares need every row" {
  var graph = Graph<Int>.new()
  shares = shares_of_a_total(edit graph)
  tag = if each(true, false) { graph.sum(shares) } else { graph.product(shares) }
  expect indispensable(graph, tag) == all_rows()
}

test "the sum of the shares can be part of a larger result" {
  var graph = Graph<Int>.new()
  shares = shares_of_a_total(edit graph)
  sum = graph.sum(shares)
  (east, west, estimate, row) =
    (graph.source(-1), graph.source(-2), graph.source(-3), graph.source(7))
  (either, by_estimate) = (graph.plus(east, west), graph.times(row, estimate))
  tags = [graph.times(sum, either), graph.plus(sum, by_estimate), graph.plus(sum, estimate)]

  expect indispensable(graph, tags[0]) == all_rows()
  expect indispensable(graph, tags[1]) == Set<Int>.of([7])
  expect indispensable(graph, tags[2]) == Set<Int>()
}

test "the sum of the stages of a running product only needs the first day" {
  var graph = Graph<Int>.new()
  stages = stages_of_a_running_product(edit graph)
  sum = graph.sum(stages)
  expect indispensable(graph, sum) == Set<Int>.of([0])
}
