// A common part is stored once and evaluated once.

import provenance { Graph, Semiring, Tag }
import system { FakeStdout }
import ./pipelines { Source, Step, pick, with_sources }
import ./written { Written, WrittenRun, parts_in }

// Runs a pipeline twice in one graph, so that every part is built again.
fn run_twice(steps: [Step]) -> WrittenRun {
  first = WrittenRun {}.after(with_sources(steps))
  second = WrittenRun { graph: first.graph }.after(with_sources(steps))
  WrittenRun { ..second, tags: first.tags + second.tags, written: first.written + second.written }
}

fn sorted_parts(results: [Written]) -> List<Text> { parts_in(results).keys().sorted() }

test "tags are equal exactly when they were built alike, and each part is stored once" (
  steps: List<Step>,
) {
  WrittenRun { graph, tags, written, .. } = run_twice(steps)
  expect graph.part_count() == parts_in(written).size
  for i, tag in tags {
    expect tags.map(other => other == tag) == written.map(other => other.text == written[i].text)
  }
}

// Each part is printed as it's evaluated, since printing is an effect that a `cost_of` may have.
with Console = FakeStdout.new()

fn noted(take part: Text) -> Text {
  Console.print(part)
  part
}

// Returns the parts that the question evaluated, sorted, each as often as it was evaluated.
fn work_of(question: fn()) -> List<Text> {
  Console.out.clear()
  question()
  Console.out.utf8_lossy().lines().map(line => "{line}").sorted()
}

// Writes the expression out. A graph has dropped the steps that a zero or a one would change.
data Writing {}

Writing is Semiring {
  fn zero(self) -> Text { "0" }
  fn one(self) -> Text { "1" }
  fn plus(self, take a: Text, take b: Text) -> Text { noted("({a} + {b})") }
  fn times(self, take a: Text, take b: Text) -> Text { noted("({a} * {b})") }
}

test "evaluate does each of a result's parts once, and no others" (steps: List<Step>) {
  WrittenRun { graph, tags, written, .. } = run_twice(steps)
  for i, tag in tags[..tags.size / 2] {
    expect work_of(() => {
      expect graph.evaluate(tag, Writing {}, source => noted(source.name)) == written[i].text
    }) == sorted_parts([written[i]])
  }
}

test "evaluate_all does a part once for all the results that share it" (
  steps: List<Step>,
  chosen: List<u8>,
) {
  WrittenRun { graph, tags, written, .. } = run_twice(steps)
  results = chosen.map(back => pick(tags, back))
  expected = chosen.map(back => pick(written, back))
  expect work_of(() => {
    expect graph.evaluate_all(results, Writing {}, source => noted(source.name))
      == expected.map(each => each.text)
  }) == sorted_parts(expected)
}

test "cheapest and confidence ask once about each of a result's sources" (steps: List<Step>) {
  WrittenRun { graph, tags, written, .. } = run_twice(steps)
  for i, tag in tags[..tags.size / 2] {
    sources = sorted_parts([written[i]]).filter(part => Source.from_name(part) is not none)
    expect work_of(() => {
      _ = graph.cheapest(tag, source => {
        Console.print(source.name)
        Int(source)
      })
    }) == sources

    expect work_of(() => {
      _ = graph.confidence(tag, source => {
        Console.print(source.name)
        0.5
      })
    }) == sources
  }
}
