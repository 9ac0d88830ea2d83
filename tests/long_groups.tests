// A long pipeline with a short answer mustn't take time or memory that's quadratic in its length.

import provenance { Graph, Tag }
import ./budgets { expect_groups, groups_in_budget }

fn group_sizes(graph: Graph<Int>, tag: Tag) -> List<Int> {
  groups_in_budget(graph, tag).map(group => group.size)
}

// A result with one group doesn't find those of its parts, so this also tries it beside another.
fn expect_one_group(edit graph: Graph<Int>, tag: Tag, size: Int) {
  expect group_sizes(graph, tag) == [size]
  estimate = graph.source(-100)
  either = graph.plus(tag, estimate)
  expect group_sizes(graph, either) == [1, size]
}

test "any of the rows, joined to all of them, is one group" {
  var graph = Graph<Int>.new()
  rows = List.filled_by(2000, row => graph.source(row))
  sides = [graph.sum(rows), graph.product(rows)]
  joined = graph.product(sides)
  expect_one_group(edit graph, joined, 2000)
}

test "rows that each have an optional detail are one group" {
  var graph = Graph<Int>.new(), tag = Tag.one()
  for row in 0..20_000 {
    detail = graph.source(2 * row + 1)
    factors = [tag, graph.source(2 * row), graph.plus(Tag.one(), detail)]
    tag = graph.product(factors)
  }

  expect_one_group(edit graph, tag, 20_000)
}

// Each stage has a row and a detail of its own. The other sources are the same for all stages.
type Input = row | detail | settings | backup

// Inputs that are used together.
type Term = List<Input> where it.size <= 3

fn label_of(input: Input, stage: Int) -> Int {
  match input {
    :row => 2 * stage
    :detail => 2 * stage + 1
    :settings => -1
    :backup => -2
  }
}

fn tag_of(edit graph: Graph<Int>, term: [Input], stage: Int) -> Tag {
  sources = term.map(input => graph.source(label_of(input, stage)))
  graph.product(sources)
}

test "a product doesn't fill in the groups that it's going to drop" (
  needed: Term,
  optional: Term,
  has_alternative: Bool,
  is_joined_first: Bool,
) {
  stages = 3000
  var graph = Graph<Int>.new(), any_row = Tag.zero(), factors = List<Tag>()
  for stage in 0..stages {
    term = tag_of(edit graph, needed, stage)
    longer = tag_of(edit graph, needed + optional, stage)
    factors.push(if has_alternative { graph.plus(longer, term) } else { term })

    with_settings = tag_of(edit graph, needed + [:settings], stage)
    any_row = graph.plus(any_row, with_settings)
  }

  factors.insert(if is_joined_first { 0 } else { stages }, any_row)
  joined = graph.product(factors)

  var labels = Set.of([label_of(:settings, 0)])
  for stage in 0..stages { labels.extend(needed.map(input => label_of(input, stage))) }
  expect_one_group(edit graph, joined, labels.size)
}

test "rows that could each come from a backup have two groups" {
  var graph = Graph<Int>.new(), tag = Tag.one()
  backup = graph.source(-1)
  for row in 0..10_000 {
    live = graph.source(row)
    either = graph.plus(live, backup)
    tag = graph.times(tag, either)
  }

  expect group_sizes(graph, tag) == [1, 10_000]
}

test "a chain with the same fallback at every stage has two groups" {
  var graph = Graph<Int>.new(), tag = Tag.one()
  fallback = graph.source(-1)
  for stage in 0..10_000 {
    input = graph.source(stage)
    next = graph.times(tag, input)
    tag = graph.plus(next, fallback)
  }

  expect group_sizes(graph, tag) == [1, 10_000]
}

// Alternatives that are the same for all stages.
table Fallback | terms: List<Term> {
  nothing      | []
  backup       | [[:backup]]
  either       | [[:settings], [:backup]]
  both         | [[:settings, :backup]]
  repeated     | [[:backup], [:backup, :settings], [:backup]]
}

fn with_fallback(edit graph: Graph<Int>, tag: Tag, fallback: Fallback, leans_left: Bool) -> Tag {
  terms = fallback.terms.map(term => tag_of(edit graph, term, 0))
  any_term = graph.sum(terms)
  if leans_left { graph.plus(tag, any_term) } else { graph.plus(any_term, tag) }
}

test "a stage's work doesn't grow with the one long group that passes through it" (
  needed: Term,
  for_input: Fallback,
  for_output: Fallback,
  leans_left: Bool,
) {
  var graph = Graph<Int>.new(), chain = Tag.one(), terms = List<Tag>()
  for stage in 0..3000 {
    term = tag_of(edit graph, needed + [:row], stage)
    terms.push(term)
    input = with_fallback(edit graph, term, for_input, leans_left)
    output = if leans_left { graph.times(chain, input) } else { graph.times(input, chain) }
    chain = with_fallback(edit graph, output, for_output, leans_left)
  }

  // It takes every stage's inputs, or else one of the fallbacks.
  var flat = graph.product(terms)
  for fallback in [for_input, for_output] { flat = with_fallback(edit graph, flat, fallback, true) }
  expect group_sizes(graph, chain) == group_sizes(graph, flat)
}

const order_count = 5000
const max_groups = 1000

test "a batch of orders that each ship from east or west has two groups" {
  (east, west, estimate) = (-1, -2, -3)
  var graph = Graph<Int>.new()
  in_stock = graph.plus(graph.source(east), graph.source(west))
  rows = List.filled_by(order_count, row => row)
  orders = rows.map(row => graph.times(graph.source(row), in_stock))
  batch = graph.product(orders)
  or_estimate = graph.plus(batch, graph.source(estimate))

  (by_east, by_west) = (rows + [east], rows + [west])
  expect_groups(graph, batch, max_groups, [by_east, by_west])
  expect_groups(graph, or_estimate, max_groups, [[estimate], by_east, by_west])
}

type Depot = Int where -4 <= it <= -1
type Route = List<Depot> where 1 <= it.size <= 2
type Routes = List<Route> where 2 <= it.size <= 3

// An order needs its row and any of the routes. Its row is in every route, or else is joined once.
data Order { routes: Routes, has_row_in_routes: Bool }

fn Order.tag_in(self, edit graph: Graph<Int>, row: Tag) -> Tag {
  routes = @routes.map(route => {
    depots = route.map(depot => graph.source(depot))
    graph.product(if @has_row_in_routes { depots + [row] } else { depots })
  })

  any_route = graph.sum(routes)
  if @has_row_in_routes { any_route } else { graph.times(row, any_route) }
}

test "a factor's work doesn't grow with the sources that every group has" (
  orders: [Order; 2],
  leans_left: Bool,
) {
  var graph = Graph<Int>.new(), batch = Tag.one()
  rows = List.filled_by(2000, row => row)
  for row in rows {
    source = graph.source(row)
    order = orders[row % 2].tag_in(edit graph, source)
    batch = if leans_left { graph.times(batch, order) } else { graph.times(order, batch) }
  }

  // Each group has all the rows, and a group of what's left without them.
  without_rows = orders.map(order => order.tag_in(edit graph, Tag.one()))
  both = graph.product(without_rows)
  expected = graph.sufficient_groups(both).map(group => group.keys() + rows)
  expect_groups(graph, batch, max_groups, expected)
}
