import provenance { Graph, Tag }
import ./pipelines { Source, Step, run }

test "a source is listed exactly when some derivation uses it" (steps: List<Step>) {
  pipeline = run(steps)
  for i, tag in pipeline.tags {
    used = Source.all.filter(source => pipeline.derivations[i].any(way => way.has(source)))
    expect pipeline.graph.sources(tag) == used
  }
}

test "sources are listed in the order they were first tagged, and not that of their use" {
  var graph = Graph<Text>.new()
  west = graph.source("west")
  east = graph.source("east")
  orders = graph.source("orders")
  routes = [graph.times(orders, east), graph.times(orders, west)]
  either = graph.sum(routes)
  expect graph.sources(either) == ["west", "east", "orders"]
}

test "a source is indispensable exactly when every derivation uses it" (steps: List<Step>) {
  pipeline = run(steps)
  for i, tag in pipeline.tags {
    ways = pipeline.derivations[i]
    needed = Set.of(Source.all.filter(source => ways.all(way => way.has(source))))
    expect pipeline.graph.indispensable(tag) == if ways.is_empty() { none } else { some(needed) }
  }
}

test "a source is indispensable if each alternative reaches it by its own route" {
  var graph = Graph<Text>.new()
  orders = graph.source("orders")
  east = graph.source("east")
  west = graph.source("west")
  routes = [graph.times(orders, east), graph.times(west, orders)]
  either = graph.sum(routes)
  expect graph.indispensable(either) == Set<Text>.of(["orders"])
}

test "a result with no derivation isn't mistaken for one that needs nothing" {
  graph = Graph<Text>.new()
  expect graph.indispensable(Tag.zero()) is none
  expect graph.indispensable(Tag.one()) == Set<Text>()
}
