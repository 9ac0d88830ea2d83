import provenance { Graph, Tag, TooManyGroups }
import ./pipelines { Source, Step, all_sets, apply, pick, run, with_sources }

test "the groups are the sufficient sets that have no source to spare" (steps: List<Step>) {
  pipeline = run(steps)
  sets = all_sets()
  for i, tag in pipeline.tags {
    sufficient =
      sets.filter(set => pipeline.derivations[i].any(way => way.all(source => set.has(source))))
    expected =
      sufficient.filter(set => sufficient.all(other => other == set or not set.has_all(other)))

    groups = pipeline.graph.sufficient_groups(tag)
    expect groups.map(group => group.size) == expected.map(group => group.size)
    expect expected.all(group => groups.has(group))
  }
}

test "a group that contains another isn't listed, but a larger one that doesn't is" {
  var graph = Graph<Text>.new()
  a = graph.source("a")
  b = graph.source("b")
  c = graph.source("c")
  ways = [graph.times(b, c), graph.times(a, b), a, graph.times(c, b)]
  either = graph.sum(ways)
  expect graph.sufficient_groups(either) == [Set<Text>.of(["a"]), Set<Text>.of(["b", "c"])]
}

test "zero has no groups, and the empty group leaves no room for others" {
  var graph = Graph<Text>.new()
  a = graph.source("a")
  optional = graph.plus(a, Tag.one())
  expect graph.sufficient_groups(Tag.zero()).is_empty()
  expect graph.sufficient_groups(optional) == [Set<Text>()]
}

test "repeated alternatives don't pile up" {
  var graph = Graph<Int>.new()
  sources = [graph.source(1), graph.source(2)]
  var tag = graph.sum(sources)
  for _ in 0..200 {
    doubled = graph.plus(tag, tag)
    tag = graph.times(doubled, doubled)
  }

  for _ in 0..200 { tag = graph.plus(tag, tag) }
  expect graph.sufficient_groups(tag).size == 2
}

test "a long sum that's joined to nearly itself doesn't make every pair" {
  var graph = Graph<Int>.new()
  rows = List.filled_by(20_000, row => graph.source(row))
  all_but_last = graph.sum(rows[..rows.size - 1])
  all_but_first = graph.sum(rows[1..])
  joined = graph.times(all_but_last, all_but_first)
  groups = graph.sufficient_groups(joined)
  expect groups.size == 19_999 and groups.last() == Set<Int>.of([0, 19_999])
}

test "a limit gives the whole answer or a failure, and never a shorter list" (
  steps: List<Step>,
  max_groups: u8,
) {
  limit = max_groups % 8
  pipeline = run(steps)
  for i, tag in pipeline.tags {
    all = pipeline.graph.sufficient_groups(tag)
    limited = pipeline.graph.sufficient_groups(tag, max_groups: limit) catch _ {
      expect pipeline.derivations[i].size > limit
      continue
    }

    expect limited == all and all.size <= limit
  }
}

test "a result with one group is only refused by a limit of 0" (steps: List<Step>) {
  pipeline = run(steps)
  sets = all_sets()
  for i, tag in pipeline.tags {
    sufficient =
      sets.filter(set => pipeline.derivations[i].any(way => way.all(source => set.has(source))))
    smallest = sufficient.first() else continue
    if not sufficient.all(set => set.has_all(smallest)) { continue }
    expect pipeline.graph.sufficient_groups(tag, max_groups: 1) == [smallest]
    expect pipeline.graph.sufficient_groups(tag, max_groups: 0) fails TooManyGroups { .. }
  }
}

// Each source is a table of 1 to 17 rows, so that results have hundreds of groups.
test "a limit of the number of derivations is enough, and one below the groups isn't" (
  steps: List<Step>,
) {
  var graph = Graph<(Int, Int)>.new(), tags = List<Tag>(), counts = List<Int>()
  for step in with_sources(steps) {
    (tag, count) = match step {
      :zero => (Tag.zero(), 0)
      :one => (Tag.one(), 1)
      :source(source) => {
        rows = List.filled_by(1 + 4 * Int(source), row => graph.source((Int(source), row)))
        (graph.sum(rows), rows.size)
      }
      :plus(x, y) => (graph.plus(pick(tags, x), pick(tags, y)), pick(counts, x) + pick(counts, y))
      :times(x, y) => (graph.times(pick(tags, x), pick(tags, y)), pick(counts, x) * pick(counts, y))
    }

    if count > 500 { continue }
    tags.push(tag)
    counts.push(count)

    all = graph.sufficient_groups(tag)
    expect graph.sufficient_groups(tag, max_groups: count) == all
    if all.is_empty() { continue }
    expect graph.sufficient_groups(tag, max_groups: all.size - 1) fails TooManyGroups { max_groups }
      and max_groups == all.size - 1
  }
}

// The groups that need a partner from the other side of a product.
fn unpaired(groups: [Set<Source>], others: [Set<Source>]) -> Int {
  groups.count(group => not others.any(other => group.has_all(other)))
}

test "a limit only refuses a result for a part with twice the groups, or a join with more" (
  steps: List<Step>,
) {
  var graph = Graph<Source>.new(), tags = List<Tag>(), limits = List<Int>()
  var groups = List<List<Set<Source>>>()
  for step in with_sources(steps) {
    tag = apply(edit graph, tags, step)
    all = graph.sufficient_groups(tag)
    var limit: Int = all.size.ceil_div(2)
    if step is :plus(x, y) | :times(x, y) {
      limit = max(limit, max(pick(limits, x), pick(limits, y)))
      (lefts, rights) = (pick(groups, x), pick(groups, y))
      if step is :times(_, _) and lefts.size > 1 and rights.size > 1 {
        pairs = unpaired(lefts, rights) * unpaired(rights, lefts)
        for count in [lefts.size, rights.size, pairs, all.size] { limit = max(limit, count) }
      }
    }

    expect graph.sufficient_groups(tag, max_groups: max(limit, all.size)) == all
    tags.push(tag)
    groups.push(all)
    limits.push(limit)
  }
}

test "a sum with twice the limit's groups is allowed, if a factor then brings them within it" {
  limit = each(2..20)
  var graph = Graph<Int>.new()
  rows = List.filled_by(2 * limit, row => graph.source(row))
  first_row = graph.times(graph.sum(rows), rows[0])
  either = graph.plus(first_row, graph.source(-1))
  expect graph.sufficient_groups(either, max_groups: limit).size == 2
}

test "a limit that's just enough allows a large sum, join or chain of choices" {
  var graph = Graph<Int>.new()
  rows = List.filled_by(1024, row => graph.source(row))
  sides = [graph.sum(rows[..16]), graph.sum(rows[16..80])]
  choices = List.filled_by(10, stage => graph.plus(rows[2 * stage], rows[2 * stage + 1]))
  tags = [graph.sum(rows), graph.product(sides), graph.product(choices)]

  tag = each(tags)
  expect graph.sufficient_groups(tag, max_groups: each(1024, 1 << 56)).size == 1024
  expect graph.sufficient_groups(tag, max_groups: 1023) fails TooManyGroups { max_groups: 1023 }
}

test "a limit stops groups that double at each stage, by a product or by a sum" {
  var graph = Graph<Int>.new(), factored = Tag.one(), expanded = Tag.one()
  for stage in 0..100 {
    main = graph.source(2 * stage)
    spare = graph.source(2 * stage + 1)
    either = graph.plus(main, spare)
    factored = graph.times(factored, either)
    routes = [graph.times(expanded, main), graph.times(expanded, spare)]
    expanded = graph.sum(routes)
  }

  expect graph.sufficient_groups(each(factored, expanded), max_groups: 1000) fails TooManyGroups {
    max_groups: 1000,
  }
}

test "a limit stops a large join before its pairs are made" {
  var graph = Graph<Int>.new()
  rows = List.filled_by(40_000, row => graph.source(row))
  sides = [graph.sum(rows[..20_000]), graph.sum(rows[20_000..])]
  joined = graph.product(sides)
  expect graph.sufficient_groups(joined, max_groups: 20_000) fails TooManyGroups { .. }
}

test "a refusal is shown with its limit" {
  var graph = Graph<Int>.new()
  rows = List.filled_by(3, row => graph.source(row))
  sum = graph.sum(rows)
  expect graph.sufficient_groups(sum, max_groups: 2) fails error
    and "{error}" == "finding the sufficient groups takes more than max_groups (2)"
}

test "a sum that's joined to itself through two other sources only needs a limit of its rows" {
  var graph = Graph<Text>.new()
  labels: List<Text> = List.filled_by(5000, row => "r{row}")
  rows = labels.map(label => graph.source(label))
  sum = graph.sum(rows)
  sides = [graph.times(sum, graph.source("a")), graph.times(sum, graph.source("b"))]
  joined = graph.product(sides)

  groups = graph.sufficient_groups(joined, max_groups: 5000)
  expected: List<List<Text>> = labels.map(label => ["a", "b", label])
  expect groups.map(group => group.keys().sorted()).sorted() == expected.sorted()
  expect graph.sufficient_groups(joined, max_groups: 4999) fails TooManyGroups { max_groups: 4999 }
}

test "an alternative can replace just one of a batch's two groups" {
  var graph = Graph<Text>.new()
  (r0, r1, east) = (graph.source("r0"), graph.source("r1"), graph.source("east"))
  in_stock = graph.plus(east, graph.source("west"))
  orders = [graph.times(r0, in_stock), graph.times(r1, in_stock)]
  ways = [graph.product(orders), graph.times(r0, east)]
  either = graph.sum(ways)

  expect graph.count(either).to_u64() == 5
  expect graph.indispensable(either) == Set<Text>.of(["r0"])
  expect graph.sufficient_groups(either)
    == [Set<Text>.of(["r0", "east"]), Set<Text>.of(["r0", "r1", "west"])]
}
