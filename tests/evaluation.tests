import provenance { Graph, Semiring, Tag }
import ./pipelines { Source, Step, apply, pick, with_sources }

// These operations obey the laws of zero and one, and no others. So the result shows if a step was
// reordered, regrouped, repeated or dropped.
data Scrambling {}

Scrambling is Semiring {
  fn zero(self) -> u64 { 0 }
  fn one(self) -> u64 { 1 }
  fn plus(self, take a: u64, take b: u64) -> u64 { scrambled_sum(a, b) }
  fn times(self, take a: u64, take b: u64) -> u64 { scrambled_product(a, b) }
}

fn scrambled_sum(a: u64, b: u64) -> u64 {
  if a == 0 { b } else if b == 0 { a } else { a *% 1_000_003 +% b *% 8191 +% 17 }
}

fn scrambled_product(a: u64, b: u64) -> u64 {
  if a <= 1 or b <= 1 { a * b } else { a *% 524_287 +% b *% 131_071 +% 29 }
}

test "evaluating gives what computing from the start gives" (steps: List<Step>, inputs: [u64; 5]) {
  var graph = Graph<Source>.new(), tags = List<Tag>(), direct = List<u64>()
  for step in with_sources(steps) {
    tags.push(apply(edit graph, tags, step))
    direct.push(match step {
      :zero => 0
      :one => 1
      :source(source) => inputs[Int(source)]
      :plus(x, y) => scrambled_sum(pick(direct, x), pick(direct, y))
      :times(x, y) => scrambled_product(pick(direct, x), pick(direct, y))
    })
  }

  expect graph.evaluate_all(tags, Scrambling {}, source => inputs[Int(source)]) == direct
  for i, tag in tags {
    expect graph.evaluate(tag, Scrambling {}, source => inputs[Int(source)]) == direct[i]
  }
}

test "only a tag's own sources are asked for, and each just once" {
  var graph = Graph<Text>.new()
  a = graph.source("a")
  _ = graph.source("unrelated")
  b = graph.source("b")
  both = graph.times(a, b)
  either = graph.sum([both, a, b])

  var asked = List<Text>()
  _ = graph.evaluate_all([either, both, either], Scrambling {}, label => {
    asked.push(label)
    5
  })

  expect asked == ["a", "b"]
}

data Overflow {}
data Arithmetic {}

Arithmetic is Semiring {
  fn zero(self) -> Int { 0 }
  fn one(self) -> Int { 1 }

  fn plus(self, take a: Int, take b: Int) -> Int fails Overflow {
    a.checked_add(b) else fail Overflow {}
  }

  fn times(self, take a: Int, take b: Int) -> Int fails Overflow {
    a.checked_mul(b) else fail Overflow {}
  }
}

test "a part is evaluated once, however many derivations pass through it" {
  var graph = Graph<Text>.new()
  var tag = graph.source("a")
  for _ in 0..62 { tag = graph.plus(tag, tag) }
  expect graph.part_count() == 63
  expect graph.evaluate(tag, Arithmetic {}, _ => 1) == 1 << 62
}

data Unknown { label: Text }

test "a failure of the semiring or of a lookup reaches the caller" {
  var graph = Graph<Text>.new()
  a = graph.source("a")
  squared = graph.times(a, a)
  expect graph.evaluate(squared, Arithmetic {}, _ => 1 << 32) fails Overflow {}

  known = Map<Text, Int>()
  expect graph.evaluate(squared, Arithmetic {}, label => known.get(label)
    else fail Unknown { label }) fails Unknown { label: "a" }
}

test "no tags have no values" {
  expect Graph<Text>.new().evaluate_all([], Arithmetic {}, _ => 1).is_empty()
}
