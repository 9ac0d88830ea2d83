import bytes { Anywhere, Bytes }
import codec
import provenance { Fingerprinted, Graph, Tag, UnsavableLabel }
import ./calls { failed_check }
import ./labels { Forgetful }

fn saved_ships(take graph: Graph<Text>) -> List<u8> {
  (orders, east, west) = (graph.source("orders"), graph.source("east"), graph.source("west"))
  in_stock = graph.plus(east, west)
  ships = graph.times(orders, in_stock)
  graph.save([ships, east, Tag.zero(), Tag.one(), ships])
}

fn expect_ships(saved: [u8]) {
  var graph = Graph<Text>.new()
  [ships, east, zero, one, again] = graph.load(saved) else panic("five results were saved")
  expect ships == again and zero == Tag.zero() and one == Tag.one()
  expect graph.part_count() == 5
  expect graph.formula(ships) == "orders * (east + west)" and graph.formula(east) == "east"
  expect graph.count(ships).to_u64() == 2
  expect graph.survives(ships, Set<Text>.of(["east"]))
  expect not graph.survives(ships, Set<Text>.of(["orders"]))
}

test "results load into an empty graph, and tell nothing of the rest of their own" {
  var graph = Graph<Text>.new()
  _ = graph.source("payroll")
  saved = saved_ships(graph)
  expect_ships(saved)
  expect saved == saved_ships(Graph<Text>.new())
}

// What `saved_ships` gave when saving was added. Never change it: people have bytes like these.
const first_saved_ships =
  "70726f76656e616e636501000000819e0b82ba26019d45060300010667c00c6cc0c8a3c1173247466f"
    + "7264657273c11732454465617374c11732454477657374c2e6e70304c264a40205bc467f26c4be31c7"

test "the first version's bytes still load" {
  expect_ships(codec.from_hex(first_saved_ships) else panic("it's hex"))
}

test "an empty list loads as no tags, and adds no part" {
  var graph = Graph<Text>.new()
  expect graph.load(tuesday().graph.save([])) == []
  expect graph.part_count() == 0
}

data Day { graph: Graph<Text>, result: Tag }

fn saved_monday() -> List<u8> {
  var graph = Graph<Text>.new()
  (orders, east) = (graph.source("orders"), graph.source("east"))
  result = graph.times(orders, east)
  graph.save([result])
}

fn tuesday() -> Day {
  var graph = Graph<Text>.new()
  (west, orders) = (graph.source("west"), graph.source("orders"))
  result = graph.times(orders, west)
  Day { graph, result }
}

test "Monday's result joins Tuesday's graph" {
  day = tuesday()
  var graph = copy day.graph
  loaded = graph.load(saved_monday())
  expect graph.part_count() == 5

  (orders, east) = (graph.source("orders"), graph.source("east"))
  expect loaded == [graph.times(orders, east)]
  expect graph.load(saved_monday()) == loaded
  expect graph.part_count() == 5

  either = graph.plus(loaded[0], day.result)
  expect graph.count(either).to_u64() == 2
  expect graph.indispensable(either) == Set<Text>.of(["orders"])
  expect graph.sources(either) == ["west", "orders", "east"]
}

test "operands keep their order and their groups, and sources their order" {
  var graph = Graph<Text>.new(), later = Graph<Text>.new()
  (c, b, a) = (graph.source("c"), graph.source("b"), graph.source("a"))
  (a_b, b_c) = (graph.times(a, b), graph.times(b, c))
  results = [graph.plus(a, b), graph.plus(b, a), graph.times(a_b, c), graph.times(a, b_c)]

  loaded = later.load(graph.save(results))
  expect Set.of(loaded).size == 4 and later.part_count() == 9
  expect later.cheapest(loaded[0], _ => 1) is some(first) and first.uses.keys() == ["a"]
  expect later.cheapest(loaded[1], _ => 1) is some(second) and second.uses.keys() == ["b"]
  expect later.sources(loaded[2]) == ["c", "b", "a"]
}

fn expect_not_a_save(damaged: [u8]) {
  var day = tuesday()
  expect day.graph.load(damaged) fails :not_a_save
  expect day.graph.part_count() == 3
  expect day.graph.formula(day.result) == "orders * west"
}

test "damaged bytes are refused, and change nothing" {
  saved = saved_ships(Graph<Text>.new())
  for at in 0..saved.size {
    expect_not_a_save(saved[..at])
    for bit in 0..8 {
      var changed = copy saved
      changed[at] ^= u8(1 << bit)
      expect_not_a_save(changed)
    }
  }

  expect_not_a_save(saved + [0])
  expect_not_a_save("hello")
}

fn expect_same_sources<Label: Key + Copy + Owned + Fingerprinted + Bytes<Anywhere>>(
  labels: [Label],
) {
  var graph = Graph<Label>.new(), later = Graph<Label>.new()
  sources = labels.map(label => graph.source(label))
  total = graph.sum(sources)
  loaded = later.load(graph.save([total]))
  expect later.sources(loaded[0]) == labels
}

data Row is Bytes { file: Text, line: Int }

type Feed = orders | stock(Text, Int) | copy_of(Feed)

Feed is Bytes

type Account { number: Int }

Account is Fingerprinted { may read }
Account is Bytes

test "labels of many types are saved" {
  expect_same_sources<Text>(["", "a + b", "Zürich", "two\nlines"])
  expect_same_sources([0, -1, Int.max_value(), Int.min_value()])
  expect_same_sources([u64(0), u64.max_value()])
  expect_same_sources([i128(-1), i128(1) << 100])
  expect_same_sources<(Text, Int)>([("orders", 2), ("orders", 1)])
  expect_same_sources([Row { file: "orders", line: 2 }, Row { file: "orders", line: 1 }])
  expect_same_sources<Feed>([:stock("east", 1), :orders, :copy_of(:orders)])
  expect_same_sources([Account { number: 2 }, Account { number: 1 }])
}

test "texts don't fit a graph of numbers" {
  var graph = Graph<Int>.new()
  expect graph.load(saved_ships(Graph<Text>.new())) fails :labels_dont_fit
  expect graph.part_count() == 0
}

test "nothing is added if only the last label doesn't fit" {
  var graph = Graph<Int>.new(), narrow = Graph<u8>.new()
  (a, b) = (graph.source(1), graph.source(2))
  results = [graph.plus(a, b), graph.source(256)]
  expect narrow.load(graph.save(results)) fails :labels_dont_fit
  expect narrow.part_count() == 0
}

test "a label that wouldn't load as itself only stops a save that uses it" {
  var graph = Graph<Forgetful>.new()
  (kept, lost) = (graph.source(Forgetful {}), graph.source(Forgetful { line: 7 }))
  expect graph.save([kept, lost]) fails UnsavableLabel {}
  saved = graph.save([kept])
  expect graph.load(saved) == [kept]
}

test "a label that can't be saved is shown as that" {
  var graph = Graph<Forgetful>.new()
  lost = graph.source(Forgetful { line: 7 })
  expect graph.save([lost]) fails error
    and "{error}" == "a label can't be saved, since it wouldn't be read back as itself"
}

test "saving refuses another graph's tag" {
  day = tuesday()
  var other = Graph<Text>.new()
  strangers = List.filled_by(10, at => other.source("refund {at}"))
  tags = [day.result, each(strangers[0], strangers[9])]
  expect failed_check(() => {
    _ = day.graph.save(tags) catch _ { [] }
  }) == "Requires"
}

test "a common part is saved once" {
  var graph = Graph<Text>.new(), later = Graph<Text>.new()
  (a, b) = (graph.source("a"), graph.source("b"))
  var square = graph.plus(a, b)
  for _ in 0..100 { square = graph.times(square, square) }

  saved = graph.save([square])
  loaded = later.load(saved)
  expect saved.size < 4000 and later.part_count() == 103
  expect later.survives(loaded[0], Set<Text>.of(["a"]))
  expect not later.survives(loaded[0], Set<Text>.of(["a", "b"]))
}
