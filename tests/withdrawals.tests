// Saves that leave withdrawn sources out.

import bytes { Anywhere, Bytes }
import codec
import provenance { Fingerprinted, Graph, Tag, UnsavableLabel }
import time
import ./calls { failed_check }
import ./labels { Forgetful }

// The results are ships, east and west.
data Shipping { graph: Graph<Text>, results: List<Tag> }

fn shipping() -> Shipping {
  var graph = Graph<Text>.new()
  (orders, east, west) = (graph.source("orders"), graph.source("east"), graph.source("west"))
  in_stock = graph.plus(east, west)
  ships = graph.times(orders, in_stock)
  Shipping { graph, results: [ships, east, west] }
}

fn Shipping.saved_without(self, labels: [Text]) -> List<u8> {
  @graph.save(@results, Set.of(labels))
}

test "what's left of each result is saved, and the saving graph stays as it was" {
  saver = shipping()
  saved = saver.saved_without(["east"])
  expect not saved.contains("east") and saved.contains("west")

  var graph = Graph<Text>.new()
  loaded = graph.load(saved)
  expect loaded.map(tag => graph.formula(tag)) == ["orders * west", "#zero", "west"]
  expect loaded[1] == Tag.zero() and graph.part_count() == 3
  expect saver.graph.part_count() == 5
  expect saver.graph.count(saver.results[0]).to_u64() == 2
}

// What saving the shipping results gave before a save could take a withdrawal.
const saved_before_withdrawals =
  "70726f76656e616e636501000000819e0b82ba26019d4304010265c1173247466f7264657273c117"
    + "32454465617374c11732454477657374c2e6e70102c264a400030974e06b2812d50b"

test "withdrawing nothing that the results use leaves the bytes as they were" {
  var saver = shipping()
  _ = saver.graph.source("payroll")
  expect codec.hex(saver.graph.save(saver.results)) == saved_before_withdrawals
  expect codec.hex(saver.saved_without([])) == saved_before_withdrawals
  expect codec.hex(saver.saved_without(["payroll", "refunds"])) == saved_before_withdrawals
}

test "the other sources keep their order, and a loaded result can lose another" {
  var graph = Graph<Text>.new(), later = Graph<Text>.new(), last = Graph<Text>.new()
  (c, b, a, d) = (graph.source("c"), graph.source("b"), graph.source("a"), graph.source("d"))
  costs = Map<Text, Int>.of_pairs([("c", 3), ("b", 2), ("a", 1), ("d", 10)])
  any_of_three = graph.sum([a, b, c])
  result = graph.times(any_of_three, d)

  without_a = later.load(graph.save([result], Set<Text>.of(["a"])))[0]
  expect later.formula(without_a) == "(b + c) * d"
  expect later.count(without_a).to_u64() == 2
  expect later.cheapest(without_a, label => costs[label]) is some(cheapest)
    and cheapest.cost == 12
    and cheapest.uses.keys().sorted() == ["b", "d"]
  expect later.sources(without_a) == ["c", "b", "d"]

  without_b = last.load(later.save([without_a], Set<Text>.of(["b"])))[0]
  expect last.formula(without_b) == "c * d"
  expect last.indispensable(without_b) == Set<Text>.of(["c", "d"])
}

test "a graph that loads keeps a withdrawn source of its own" {
  var graph = Graph<Text>.new()
  (east, orders) = (graph.source("east"), graph.source("orders"))
  own = graph.times(orders, east)

  loaded = graph.load(shipping().saved_without(["east"]))
  expect graph.part_count() == 5
  west = graph.source("west")
  expect loaded[0] == graph.times(orders, west)
  expect graph.count(own).to_u64() == 1
}

test "a withdrawal isn't remembered, and a misspelled one does nothing" {
  var graph = Graph<Text>.new(), later = Graph<Text>.new()
  (a, b, c) = (graph.source("a"), graph.source("b"), graph.source("c"))
  result = graph.plus(graph.times(a, b), c)

  without_a = later.load(graph.save([result], Set<Text>.of(["a"])))[0]
  with_a = later.load(graph.save([result]))[0]
  either = later.plus(without_a, with_a)
  expect later.formula(either) == "c + a * b + c"
  expect later.count(either).to_u64() == 3
  expect later.sources(either) == ["c", "a", "b"]
  expect later.sufficient_groups(either) == [Set<Text>.of(["c"]), Set<Text>.of(["a", "b"])]
  expect later.part_count() == 6

  expect graph.save([result], Set<Text>.of(["A"])) == graph.save([result])
}

test "a date needs no declaration to be tagged, withdrawn and loaded" {
  var graph = Graph<time.Date>.new(), later = Graph<time.Date>.new()
  dates = [7, 8, 9].map(day => time.Date.read("2027-01-0{day}") else panic("it's a date"))
  days = dates.map(date => graph.source(date))
  result = graph.times(graph.plus(days[0], days[1]), days[2])

  loaded = later.load(graph.save([result], Set.of([dates[0]])))
  expect later.formula(loaded[0]) == "2027-01-08 * 2027-01-09"
  expect later.part_count() == 3
}

fn expect_only_b_is_left<Label: Key + Copy + Owned + Fingerprinted + Bytes<Anywhere>>(
  a_label: Label,
  b_label: Label,
) {
  var graph = Graph<Label>.new(), later = Graph<Label>.new()
  (a, b) = (graph.source(a_label), graph.source(b_label))
  optional = graph.plus(a, Tag.one())
  results = [graph.times(optional, b), optional, graph.times(a, a)]

  loaded = later.load(graph.save(results, Set.of([a_label])))
  expect later.part_count() == 1
  expect loaded == [later.source(b_label), Tag.one(), Tag.zero()]
}

test "steps with zero and one drop out, even if the withdrawn label can't be saved" {
  expect_only_b_is_left<Text>("a", "b")
  expect_only_b_is_left(Forgetful { line: 7 }, Forgetful {})
}

test "a label that can't be saved stops the save only if what's left uses it" {
  var graph = Graph<Forgetful>.new()
  (savable, unsavable) = (graph.source(Forgetful {}), graph.source(Forgetful { line: 7 }))
  (either, both) = (graph.plus(savable, unsavable), graph.times(savable, unsavable))
  withdrawn = Set.of([Forgetful {}])
  expect graph.save([either], withdrawn) fails UnsavableLabel {}
  expect graph.save([both], withdrawn) == graph.save([Tag.zero()])
}

test "a source that was only used with a withdrawn one is left out too" {
  saver = shipping()
  saved = saver.saved_without(["east", "west"])
  expect not saved.contains("orders")
  expect saved == saver.graph.save([Tag.zero(); 3])
}

test "parts that become equal are saved once, in the place of the first" {
  var graph = Graph<Text>.new(), rerun = Graph<Text>.new()
  (a, b, c) = (graph.source("a"), graph.source("b"), graph.source("c"))
  a_or_b = graph.plus(a, b)
  results = [graph.times(a_or_b, c), graph.plus(b, c), graph.times(b, c)]

  (new_b, new_c) = (rerun.source("b"), rerun.source("c"))
  (both, either) = (rerun.times(new_b, new_c), rerun.plus(new_b, new_c))
  expect graph.save(results, Set<Text>.of(["a"])) == rerun.save([both, either, both])
}

test "what's left of a common part is worked out once" {
  var graph = Graph<Text>.new(), later = Graph<Text>.new()
  (a, b) = (graph.source("a"), graph.source("b"))
  var square = graph.plus(a, b)
  for _ in 0..100 { square = graph.times(square, square) }

  loaded = later.load(graph.save([square], Set<Text>.of(["a"])))
  expect later.part_count() == 101
  expect later.count(loaded[0]).to_u64() == 1
}

test "a withdrawal doesn't let another graph's tag be saved" {
  saver = shipping()
  var other = Graph<Text>.new()
  stranger = other.source("refund")
  expect failed_check(() => {
    _ = saver.graph.save([stranger], Set<Text>.of(["orders", "refund"])) catch _ { [] }
  }) == "Requires"
}

// This is written as a program could before withdrawals, with no `Fingerprinted`.
fn saved_by_generic_code<Label: Key + Copy + Owned + Bytes<Anywhere>>(
  graph: Graph<Label>,
  tags: [Tag],
) -> List<u8> {
  graph.save(tags)
}

test "saving asks no more of a label than it did" {
  saver = shipping()
  expect codec.hex(saved_by_generic_code(saver.graph, saver.results)) == saved_before_withdrawals
}
