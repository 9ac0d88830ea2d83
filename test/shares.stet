// Asks about 100,000 rows' shares of their total, and 100,000 days of a running product. Each
// answer is promised within 10 seconds.
//
// The labels are Ints, since the claims are proved for each type of label that a script uses, and
// those of SubsetIndex can't yet be for Text.

import provenance { Graph, Tag }
import /bench/checks { check_promptly }

const row_count = 100_000

fn check_needs(name: Str, graph: Graph<Int>, tag: Tag, needed: [Int]) {
  check_promptly(
    "the indispensable sources of {name}",
    () => graph.indispensable(tag) == Set.of(needed),
  )
}

fn check_only_group(name: Str, graph: Graph<Int>, tag: Tag, group: [Int]) {
  check_needs(name, graph, tag, group)
  limits: List<Size?> = [1, none]
  for limit in limits {
    check_promptly(
      "the groups of {name}",
      () => graph.sufficient_groups(tag, limit) == [Set.of(group)],
    )
  }
}

fn check_shares() {
  var graph = Graph<Int>.new()
  labels = List.filled_by(row_count, row => row)
  rows = labels.map(label => graph.source(label))
  total = graph.product(rows)
  shares = rows.map(row => graph.times(row, total))
  (sum, product) = (graph.sum(shares), graph.product(shares))
  check_only_group("the sum of the shares", graph, sum, labels)
  check_only_group("the product of the shares", graph, product, labels)

  (east, west, estimate) = (graph.source(-1), graph.source(-2), graph.source(-3))
  (either, by_estimate) = (graph.plus(east, west), graph.times(rows[7], estimate))
  larger = [graph.times(sum, either), graph.plus(sum, by_estimate), graph.plus(sum, estimate)]
  check_needs("s * (east + west)", graph, larger[0], labels)
  check_needs("s + r7 * estimate", graph, larger[1], [7])
  check_needs("s + estimate", graph, larger[2], [])
}

fn check_stages() {
  var graph = Graph<Int>.new(), stage = Tag.one(), stages = List<Tag>()
  for day in 0..row_count {
    today = graph.source(day)
    stage = graph.times(stage, today)
    stages.push(stage)
  }

  (forward, backward) = (graph.sum(stages), graph.sum(stages.reversed()))
  check_only_group("the sum of the stages", graph, forward, [0])
  check_only_group("the sum of the stages, latest first", graph, backward, [0])
}

fn main() {
  check_shares()
  check_stages()
}
