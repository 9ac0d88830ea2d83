import provenance { Graph, MostConfident, Tag }
import ./calls { Call, failed_check, make_call }

fn graph_of_sources(count: Size) -> Graph<Int> {
  var graph = Graph<Int>.new()
  for label in 0..count { _ = graph.source(label) }
  graph
}

// The tag of the last source in `graph_of_sources(count)`.
fn last_tag(count: Size) -> Tag {
  var graph = graph_of_sources(count)
  graph.source(count - 1)
}

test "every call refuses a tag that's out of range" {
  call = each(Call.all)
  graph = graph_of_sources(3)
  stranger = last_tag(each(4, 100))
  expect not graph.has(stranger)
  expect failed_check(() => make_call(call, graph, stranger)) == "Requires"
}

test "every call accepts the last tag that's in range" {
  call = each(Call.all)
  graph = graph_of_sources(3)
  expect graph.has(last_tag(3))
  make_call(call, graph, last_tag(3))
}

test "a confidence that isn't from 0 to 1 is refused, even where it wouldn't show" {
  var graph = Graph<Text>.new()
  odd = graph.source("odd")
  worthless = graph.source("worthless")
  hidden = [graph.times(odd, worthless), graph.plus(Tag.one(), odd)]

  tag = each(odd, hidden[0], hidden[1])
  given = each(-1e-300, 1.0 + F64.epsilon(), F64.infinity(), -F64.infinity(), 0.0 / 0.0)
  expect failed_check(() => {
    _ = graph.confidence(tag, label => if label == "odd" { given } else { 0.0 })
  }) == "Where"

  expect failed_check(() => {
    _ = graph.evaluate(tag, MostConfident {}, label => if label == "odd" { given } else { 0.0 })
  }) == "Where"
}

test "the ends of a confidence's range are accepted" {
  var graph = Graph<Text>.new()
  tag = graph.source("a")
  given = each(0.0, 5e-324, 1.0)
  expect graph.confidence(tag, _ => given) == given
}
