// A long pipeline with a short answer mustn't take time or memory that's quadratic in its length.

import provenance { Graph, Tag }
import tasks

// That's far more than these answers need, and far less than a pass over the rows for each row.
const limits = tasks.Limits { cpu: :total(4s), memory: 32 << 20 }

fn group_sizes(graph: Graph<Int>, tag: Tag) -> List<Int> {
  tasks.isolated(limits: limits, () => graph.sufficient_groups(tag).map(group => group.size))
}

test "any of the rows, joined to all of them, is one group" {
  var graph = Graph<Int>.new()
  rows = List.filled_by(2000, row => graph.source(row))
  sides = [graph.sum(rows), graph.product(rows)]
  joined = graph.product(sides)
  expect group_sizes(graph, joined) == [2000]
}

test "rows that each have an optional detail are one group" {
  var graph = Graph<Int>.new(), tag = Tag.one()
  for row in 0..20_000 {
    detail = graph.source(2 * row + 1)
    factors = [tag, graph.source(2 * row), graph.plus(Tag.one(), detail)]
    tag = graph.product(factors)
  }

  expect group_sizes(graph, tag) == [20_000]
}
