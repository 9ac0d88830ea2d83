// A result with just one sufficient group is never refused, and is answered promptly.

import provenance { Graph, Tag, TooManyGroups }
import ./budgets { groups_in_budget }

fn stages_with_spares(edit graph: Graph<Text>) -> Tag {
  stages = List.filled_by(40, stage => {
    routes = [graph.source("a{stage}"), graph.source("b{stage}")]
    graph.sum(routes)
  })

  graph.product(stages)
}

test "a cache is the one group, though the other route has 2^40" {
  var graph = Graph<Text>.new()
  x = stages_with_spares(edit graph)
  cache = graph.source("cache")
  longer = graph.times(cache, x)
  tag = if each(true, false) { graph.plus(cache, longer) } else { graph.plus(longer, cache) }

  expect groups_in_budget(graph, tag, 1) == [Set<Text>.of(["cache"])]
  expect groups_in_budget(graph, tag, none) == [Set<Text>.of(["cache"])]
  expect groups_in_budget(graph, tag, 0) fails TooManyGroups { max_groups: 0 }
  expect groups_in_budget(graph, x, 1000) fails TooManyGroups { max_groups: 1000 }
}

test "the sum of the shares of a total is one group of all the rows" {
  var graph = Graph<Text>.new()
  labels = List.filled_by(20_000, row => "r{row}")
  rows = labels.map(label => graph.source(label))
  total = graph.product(rows)
  shares = rows.map(row => graph.times(row, total))
  sum = graph.sum(shares)
  expect groups_in_budget(graph, sum, each(some(1), none)) == [Set.of(labels)]
}
