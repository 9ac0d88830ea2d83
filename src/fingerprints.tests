import time

data OrderId { number: Int }
data RefundId { number: Int }

type Dollars = Decimal(2)
type LineNumber = distinct Int

test "labels of different types differ, even if they hold the same" {
  sources = [
    of_source(7),
    of_source(u8(7)),
    of_source(LineNumber(7)),
    of_source(OrderId { number: 7 }),
    of_source(RefundId { number: 7 }),
    of_source((1, OrderId { number: 7 })),
    of_source((1, RefundId { number: 7 })),
  ]

  expect Set.of(sources).size == sources.size
}

test "labels whose parts can't be read are told apart by their bytes" {
  expect of_source(Dollars.units(1)) != of_source(Dollars.units(2))
  expect of_source(i128(1) << 64) != of_source(i128(2) << 64)
  expect of_source(Moment.from_ms(1)) != of_source(Moment.from_ms(2))
  expect of_source(time.Date.read("2027-01-07")) != of_source(time.Date.read("2027-01-08"))
}

test "lists of bytes are only alike if they're equal" (lists: List<List<u8>>) {
  expect Set.of(lists.map(list => of_source(list))).size == Set.of(lists).size
}

test "no two of 100,000 pairs of small numbers are alike" {
  pairs = List.filled_by(100_000, at => of_source((at / 300 - 100, at % 300 - 100)))
  expect Set.of(pairs).size == pairs.size
}

test "no two expressions of up to three levels are alike" {
  // A graph's one is never scrambled, and can be an operand.
  leaves: List<u64> = [1, of_source(0), of_source(1)]
  var all = leaves
  for _ in 0..2 {
    all = leaves + all.flat_map(a => all.flat_map(b => [of_sum(a, b), of_product(a, b)].list()))
    expect Set.of(all).size == all.size
  }
}
