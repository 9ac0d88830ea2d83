// Rows that share a long part mustn't each pay for its length. test/shares.stet has these results
// at full size.

import provenance { Graph, Tag }
import tasks
import ./budgets { budget, groups_in_budget }
import ./joins { Joins, join, run_joins }
import ./pipelines { pick }

const row_count = 20_000

fn indispensable(graph: Graph<Int>, tag: Tag) -> Set<Int>? {
  tasks.isolated(limits: budget, () => graph.indispensable(tag))
}

fn all_rows() -> Set<Int> { Set.of(List.filled_by(row_count, row => row)) }

fn shares_of_a_total(edit graph: Graph<Int>) -> List<Tag> {
  rows = List.filled_by(row_count, row => graph.source(row))
  total = graph.product(rows)
  rows.map(row => graph.times(row, total))
}

fn stages_of_a_running_product(edit graph: Graph<Int>) -> List<Tag> {
  var stage = Tag.one()
  List.filled_by(row_count, day => {
    today = graph.source(day)
    stage = graph.times(stage, today)
    stage
  })
}

test "the sum and the product of the shares need every row" {
  var graph = Graph<Int>.new()
  shares = shares_of_a_total(edit graph)
  tag = if each(true, false) { graph.sum(shares) } else { graph.product(shares) }
  expect indispensable(graph, tag) == all_rows()
}

test "the sum of the shares can be part of a larger result" {
  var graph = Graph<Int>.new()
  shares = shares_of_a_total(edit graph)
  sum = graph.sum(shares)
  (east, west, estimate, row) =
    (graph.source(-1), graph.source(-2), graph.source(-3), graph.source(7))
  (either, by_estimate) = (graph.plus(east, west), graph.times(row, estimate))
  tags = [graph.times(sum, either), graph.plus(sum, by_estimate), graph.plus(sum, estimate)]

  expect indispensable(graph, tags[0]) == all_rows()
  expect indispensable(graph, tags[1]) == Set<Int>.of([7])
  expect indispensable(graph, tags[2]) == Set<Int>()
}

test "the sum of the stages of a running product only needs the first day" {
  var graph = Graph<Int>.new()
  stages = stages_of_a_running_product(edit graph)
  sum = graph.sum(stages)
  expect indispensable(graph, sum) == Set<Int>.of([0])
}

// A report has a line for each row, and adds or multiplies them all.
data Report { joins: Joins<3>, is_product: Bool, leans_left: Bool, is_reversed: Bool }

const line_count = 5000

// A line can use its row, a detail of its own, the total, the running product and the line before.
fn Report.tag_in(self, edit graph: Graph<Int>) -> Tag {
  rows = List.filled_by(line_count, row => graph.source(row))
  total = graph.product(rows)
  var running = Tag.one(), lines = List<Tag>()
  for at, row in rows {
    running = graph.times(running, row)
    inputs = [lines.last() else row, graph.source(-1 - at), running, row, total]
    lines.push(pick(run_joins(edit graph, inputs, @joins), 0))
  }

  if @is_reversed { lines.reverse() }
  var whole = if @is_product { Tag.one() } else { Tag.zero() }
  for line in lines {
    (a, b) = if @leans_left { (whole, line) } else { (line, whole) }
    whole = join(edit graph, @is_product, a, b)
  }

  whole
}

test "a line's work doesn't grow with the totals that it uses" (report: Report, row: u16) {
  var graph = Graph<Int>.new()
  tag = report.tag_in(edit graph)
  needed = indispensable(graph, tag) else panic("a report has a derivation")
  for label in [0, Int(row) % line_count, -1] {
    expect needed.has(label) != graph.survives(tag, Set<Int>.of([label]))
  }
}

test "a report with one group takes no more work than its indispensable sources may" (
  report: Report,
  has_limit: Bool,
) {
  var graph = Graph<Int>.new()
  lines = report.tag_in(edit graph)

  // With all of its sources, or beside a cache, any report has one group.
  sources = graph.sources(lines)
  factors = [lines].list() + sources.map(label => graph.source(label))
  with_all = graph.product(factors)
  cache = graph.source(line_count)
  uncached = graph.times(cache, lines)
  cached = graph.plus(uncached, cache)

  max_groups: Size? = if has_limit { 1 } else { none }
  expect groups_in_budget(graph, with_all, max_groups) == [Set.of(sources)]
  expect groups_in_budget(graph, cached, max_groups) == [Set<Int>.of([line_count])]
}
