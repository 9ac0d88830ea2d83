// Asks about 100,000 rows' shares of their total, and 100,000 days of a running product. Each
// answer is promised within 10 seconds.

import provenance { Graph, Tag }

const row_count = 100_000

data WrongAnswer { question: Text }
data SlowAnswer { question: Text, took: Duration }

fn check(question: Str, is_right: fn() -> Bool) {
  start = Clock.monotonic()
  if not is_right() { fail WrongAnswer { question } }
  took = Clock.monotonic() - start
  if took >= 10s { fail SlowAnswer { question, took } }
}

fn check_needs(name: Str, graph: Graph<Text>, tag: Tag, needed: [Text]) {
  check("the indispensable sources of {name}", () => graph.indispensable(tag) == Set.of(needed))
}

fn check_shares() {
  var graph = Graph<Text>.new()
  labels = List.filled_by(row_count, row => "r{row}")
  rows = labels.map(label => graph.source(label))
  total = graph.product(rows)
  shares = rows.map(row => graph.times(row, total))
  (sum, product) = (graph.sum(shares), graph.product(shares))
  check_needs("the sum of the shares", graph, sum, labels)
  check_needs("the product of the shares", graph, product, labels)

  (east, west, estimate) = (graph.source("east"), graph.source("west"), graph.source("estimate"))
  (either, by_estimate) = (graph.plus(east, west), graph.times(rows[7], estimate))
  larger = [graph.times(sum, either), graph.plus(sum, by_estimate), graph.plus(sum, estimate)]
  check_needs("s * (east + west)", graph, larger[0], labels)
  check_needs("s + r7 * estimate", graph, larger[1], ["r7"])
  check_needs("s + estimate", graph, larger[2], [])
}

fn check_stages() {
  var graph = Graph<Text>.new(), stage = Tag.one(), stages = List<Tag>()
  for day in 0..row_count {
    today = graph.source("d{day}")
    stage = graph.times(stage, today)
    stages.push(stage)
  }

  (forward, backward) = (graph.sum(stages), graph.sum(stages.reversed()))
  check_needs("the sum of the stages", graph, forward, ["d0"])
  check_needs("the sum of the stages, latest first", graph, backward, ["d0"])
}

fn main() {
  check_shares()
  check_stages()
}
