import provenance { Graph, Tag }
import ./pipelines { Source, Step, run }

test "only a sum inside a product needs parentheses" {
  var graph = Graph<Text>.new()
  orders = graph.source("orders")
  stock = [graph.source("east"), graph.source("west")]
  either = graph.sum(stock)
  ways = [graph.times(orders, either), orders, Tag.one()]
  any_way = graph.sum(ways)
  expect graph.formula(any_way) == "orders * (east + west) + orders + #one"
  expect graph.formula(orders) == "orders"
  expect graph.formula(Tag.zero()) == "#zero"
}

test "a common part is written once" {
  var graph = Graph<Int>.new()
  sources = [graph.source(7), graph.source(8)]
  var tag = graph.sum(sources)
  for _ in 0..2 { tag = graph.times(tag, tag) }
  expect graph.formula(tag) == "#2 * #2\n#1 = 7 + 8\n#2 = #1 * #1"

  for _ in 2..100 { tag = graph.times(tag, tag) }
  expect graph.formula(tag).lines().size == 101
}

test "a label isn't mistaken for a common part's name, or for a sum" {
  var graph = Graph<Text>.new()
  tickets = [graph.source("#1"), graph.source("#2")]
  either = graph.sum(tickets)
  joined = graph.product([either, either, tickets[0]])
  expect graph.formula(joined).lines() == [`#1 * #1 * "#1"`, `#1 = "#1" + "#2"`]

  inputs = [graph.source("soup"), graph.source("salt + pepper")]
  seasoned = graph.product(inputs)
  expect graph.formula(seasoned) == `soup * "salt + pepper"`
}

test "a label is only quoted if it could mislead" {
  var graph = Graph<Text>.new()
  plain = each("east stock", "row #7", "-1", `("orders", 1)`, "größe")
  tag = graph.source(plain)
  expect graph.formula(tag) == plain

  odd = [graph.source(""), graph.source("a "), graph.source("a\nb"), graph.source(")(")]
  expect odd.map(each => graph.formula(each)) == [`""`, `"a "`, `"a\nb"`, `")("`]
}

test "a formula reads back as the same derivations" (steps: List<Step>) {
  pipeline = run(steps)
  for i, tag in pipeline.tags {
    expect read_formula(pipeline.graph.formula(tag)).sorted()
      == pipeline.derivations[i].map(way => way.map(source => Int(source))).sorted()
  }
}

// Labels that look like a formula, or like any piece of one.
fn misleading_labels() -> List<Text> {
  var labels = Set<Text>.of(["#zero", "#one", "#1", "#1 * #1\n#1 = a + b", `"a`, `b"`, `"a + b"`])
  sample = "(a + b) * a"
  for end in 0..=sample.size {
    for start in 0..=end { labels.add(sample[start..end]) }
  }

  labels.keys()
}

test "results with different derivations never have the same formula" {
  var graph = Graph<Text>.new(), meanings = Map<Text, List<List<Text>>>()
  meanings[graph.formula(Tag.zero())] = []
  meanings[graph.formula(Tag.one())] = [[]]
  labels = misleading_labels()
  for x in labels {
    for y in labels {
      (first, second) = (graph.source(x), graph.source(y))
      either = graph.plus(first, second)
      squared = graph.times(either, either)
      results: List<(Tag, List<List<Text>>)> = [
        (first, [[x]]),
        (either, [[x], [y]]),
        (graph.times(first, second), [[x, y]]),
        (graph.times(either, first), [[x, x], [y, x]]),
        (squared, [[x, x], [x, y], [y, x], [y, y]]),
      ]

      for (tag, ways) in results {
        expect meanings.get_or_insert(graph.formula(tag), ways) == ways
      }
    }
  }
}

// Derivations whose sources are numbers, so that they can be sorted.
type Ways = List<List<Int>>

fn read_formula(text: Str) -> Ways {
  var known = Map<Text, Ways>()
  known["#zero"] = []
  known["#one"] = [[]]
  for source in Source.all { known[source.name] = [[Int(source)]] }

  lines = text.lines()
  for line in lines[1..] {
    (name, definition) = line.cut('=')
    known[name.trim()] = read_line(definition else panic("a name needs a definition"), known)
  }

  read_line(lines[0], known)
}

fn read_line(line: Str, known: Map<Text, Ways>) -> Ways {
  spaced = line.replace("(", "( ").replace(")", " )")
  var words = spaced.words().map(word => "{word}").reversed()
  ways = read_sum(edit words, known)
  expect words.is_empty()
  ways
}

// The next word is the last in the list.
fn read_sum(edit words: List<Text>, known: Map<Text, Ways>) -> Ways {
  var ways = read_factor(edit words, known)
  while skip(edit words, "*") {
    factor = read_factor(edit words, known)
    ways = ways.flat_map(left => factor.map(right => left + right))
  }

  if skip(edit words, "+") { ways + read_sum(edit words, known) } else { ways }
}

fn read_factor(edit words: List<Text>, known: Map<Text, Ways>) -> Ways {
  if not skip(edit words, "(") {
    return known[words.pop() else panic("an operand is missing")]
  }

  ways = read_sum(edit words, known)
  expect skip(edit words, ")")
  ways
}

fn skip(edit words: List<Text>, word: Str) -> Bool {
  if words.last() != word { return false }
  _ = words.pop()
  true
}
