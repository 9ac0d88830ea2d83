// A tag is answered as the result that it was made for, or is refused.

import provenance { Graph, Tag }
import ./calls { Call, failed_check, make_call }
import ./pipelines { Step }
import ./written { WrittenRun }

fn expect_refused<Label: Key + Copy + Owned + Shown>(graph: Graph<Label>, tags: [Tag], call: Call) {
  for tag in tags {
    expect not graph.has(tag)
    expect failed_check(() => make_call(call, graph, tag)) == "Requires"
  }
}

test "a graph refuses another's tag, though it has a source in the same place" {
  var monday = Graph<Text>.new(), tuesday = Graph<Text>.new()
  orders = monday.source("orders")
  refunds = tuesday.source("refunds")
  expect orders != refunds
  expect_refused(tuesday, [orders], each(Call.all))
  expect not monday.survives(orders, Set<Text>.of(["orders"]))
}

test "a graph and its copy share the tags from before, and refuse each other's new ones" {
  var original = Graph<Text>.new()
  a = original.source("a")
  b = original.source("b")
  var copied = copy original
  both = original.times(a, b)
  either = copied.plus(a, b)

  call = each(Call.all)
  expect_refused(original, [either], call)
  expect_refused(copied, [both], call)
  for tag in [a, b, Tag.zero(), Tag.one()] {
    make_call(call, original, tag)
    make_call(call, copied, tag)
  }

  expect original.count(both).to_u64() == 1 and copied.count(either).to_u64() == 2
}

// The two sources are in the same place, and so are their products with the shared one.
fn expect_products_refused<Label: Key + Copy + Owned + Shown>(
  shared: Tag,
  take original: Graph<Label>,
  originals: Tag,
  take copied: Graph<Label>,
  copys: Tag,
) {
  in_original = [originals, original.times(shared, originals)]
  in_copy = [copys, copied.times(shared, copys)]
  call = each(Call.all)
  expect_refused(original, in_copy, call)
  expect_refused(copied, in_original, call)
}

test "a copy's product is refused if it only differs in a text label" {
  var original = Graph<Text>.new()
  a = original.source("a")
  var copied = copy original
  (x, y) = (original.source("x"), copied.source("y"))
  expect_products_refused(a, original, x, copied, y)
}

test "a copy's product is refused if it only differs in a number label" {
  var original = Graph<Int>.new()
  a = original.source(1)
  var copied = copy original
  (x, y) = (original.source(2), copied.source(3))
  expect_products_refused(a, original, x, copied, y)
}

data Row { file: Text, line: Int }

// Rows of one file print alike, so their text doesn't tell them apart.
Row is Shown {
  fn text(self) -> Text { @file }
}

test "a copy's product is refused if it only differs in a label of the caller's own type" {
  var original = Graph<Row>.new()
  a = original.source(Row { file: "orders", line: 1 })
  var copied = copy original
  x = original.source(Row { file: "orders", line: 2 })
  y = copied.source(Row { file: "orders", line: 3 })
  expect_products_refused(a, original, x, copied, y)
}

fn expect_no_tag_misread(maker: WrittenRun, reader: WrittenRun) {
  for i, tag in maker.tags {
    expect maker.graph.has(tag)
    expect reader.graph.has(tag) == reader.tags.has(tag)
    for j, other in reader.tags {
      if other == tag { expect reader.written[j].text == maker.written[i].text }
    }
  }
}

// With no steps before the copy, the two graphs are unrelated. The same steps at the end of both
// make parts that look alike, and only differ far down.
test "a graph only accepts a tag as the expression that it was made for" (
  before_copy: List<Step>,
  in_original: List<Step>,
  in_copy: List<Step>,
  in_both: List<Step>,
) {
  shared = WrittenRun {}.after(before_copy)
  original = shared.after(in_original + in_both)
  copied = shared.after(in_copy + in_both)
  expect_no_tag_misread(original, copied)
  expect_no_tag_misread(copied, original)
  expect shared.tags.all(tag => original.graph.has(tag) and copied.graph.has(tag))
}

// Labels of many shapes. They have so few values that two often differ in just one place.
type Small = Int where -1 <= it <= 1
type Word = Text where it == "" or it == "a" or it == "aa"

type Shaped =
  | nothing
  | number(Small)
  | other_number(Small)
  | words(Word, Word)
  | tuple((Bool, Small?))
  | array([Small; 2])
  | lists(List<List<Small>>)
  | row(Row)
  | nested(Shaped)

test "the first sources of two graphs only have the same tag if their labels are equal" (
  labels: List<Shaped>,
) {
  tags = labels.map(label => {
    var graph = Graph<Shaped>.new()
    graph.source(label)
  })

  for i, tag in tags {
    for j, other in tags { expect tag != other or labels[i] == labels[j] }
  }
}
