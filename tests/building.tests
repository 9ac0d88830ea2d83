import provenance { Fingerprinted, Graph, Tag }

test "equal labels are the same source" {
  var graph = Graph<Text>.new()
  orders = graph.source("orders")
  expect graph.source("orders") == orders
  expect graph.source("stock") != orders
  expect graph.part_count() == 2
}

data Row { file: Text, line: Int }

test "a label can be the caller's own type" {
  var graph = Graph<Row>.new()
  first = graph.source(Row { file: "orders", line: 1 })
  expect graph.source(Row { file: "orders", line: 2 }) != first
  expect graph.source(Row { file: "orders", line: 1 }) == first
}

type Account { number: Int }

Account is Fingerprinted { may read }

test "a label can have private fields, if its type lends them" {
  var graph = Graph<Account>.new(), other = Graph<Account>.new()
  first = graph.source(Account { number: 1 })
  _ = other.source(Account { number: 2 })
  expect graph.has(first) and not other.has(first)
}

test "one graph's results can be the labels of another" {
  var graph = Graph<Tag>.new()
  expect graph.source(Tag.zero()) != graph.source(Tag.one())
}

test "a common part is stored once" {
  var graph = Graph<Text>.new()
  a = graph.source("a")
  b = graph.source("b")
  either = graph.plus(a, b)
  both = graph.times(a, b)
  expect either != both
  expect graph.plus(a, b) == either and graph.times(a, b) == both
  expect graph.part_count() == 4
}

test "zero and one store nothing" {
  var graph = Graph<Text>.new()
  a = graph.source("a")
  expect graph.plus(a, Tag.zero()) == a and graph.plus(Tag.zero(), a) == a
  expect graph.times(a, Tag.one()) == a and graph.times(Tag.one(), a) == a
  expect graph.times(a, Tag.zero()) == Tag.zero() and graph.times(Tag.zero(), a) == Tag.zero()
  expect graph.part_count() == 1
}

test "a list is added or multiplied from left to right" {
  var graph = Graph<Text>.new()
  a = graph.source("a")
  b = graph.source("b")
  c = graph.source("c")
  expect graph.sum([]) == Tag.zero() and graph.product([]) == Tag.one()

  a_plus_b = graph.plus(a, b)
  expect graph.sum([a, b, c]) == graph.plus(a_plus_b, c)

  a_times_b = graph.times(a, b)
  expect graph.product([a, b, c]) == graph.times(a_times_b, c)
}
