// Explains which warehouses' stock lets an order ship, and what happens if a feed is withdrawn.

import provenance { Confidence, Graph, Semiring, Tag }

table Feed   | price: Int | confidence: Confidence | age_in_days: Int {
  orders     | 2          | 1.0                    | 0
  east_stock | 5          | 0.9                    | 1
  west_stock | 3          | 0.5                    | 7
  carriers   | 1          | 0.8                    | 2
}

// A semiring of the program's own. A result is as old as its oldest input, by its freshest route.
data Freshness {}

Freshness is Semiring {
  fn zero(self) -> Int { Int.max_value() }
  fn one(self) -> Int { 0 }
  fn plus(self, take a: Int, take b: Int) -> Int { min(a, b) }
  fn times(self, take a: Int, take b: Int) -> Int { max(a, b) }
}

// The pipeline. An order ships from the east, or from the west by a carrier.
fn tag_shipment(edit graph: Graph<Feed>) -> Tag {
  orders = graph.source(:orders)
  east = graph.source(:east_stock)
  west = graph.source(:west_stock)
  carriers = graph.source(:carriers)

  west_by_carrier = graph.times(west, carriers)
  in_stock = graph.plus(east, west_by_carrier)
  graph.times(orders, in_stock)
}

fn names(feeds: [Feed]) -> Text { feeds.map(feed => feed.name).sorted().join(", ") }

fn main() {
  var graph = Graph<Feed>.new()
  ships = tag_shipment(edit graph)

  Console.print("ships = {graph.formula(ships)}")
  Console.print("derivations: {graph.count(ships)}")
  Console.print("confidence: {graph.confidence(ships, feed => feed.confidence).to_fixed(2)}")
  Console.print("age in days: {graph.evaluate(ships, Freshness {}, feed => feed.age_in_days)}")

  if graph.cheapest(ships, feed => feed.price) is some(cheapest) {
    Console.print("cheapest: {names(cheapest.uses.keys())}, for {cheapest.cost}")
  }

  if graph.indispensable(ships) is some(needed) {
    Console.print("indispensable: {names(needed.keys())}")
  }

  for group in graph.sufficient_groups(ships, max_groups: 1000) {
    Console.print("enough: {names(group.keys())}")
  }

  withdrawals: List<List<Feed>> = [[:east_stock], [:east_stock, :carriers]]
  for withdrawn in withdrawals {
    outcome = if graph.survives(ships, Set.of(withdrawn)) { "survives" } else { "is lost" }
    Console.print("without {names(withdrawn)}: it {outcome}")
  }
}
