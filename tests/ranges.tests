import provenance { Graph, MostConfident, Survival, Tag }
import runtime
import sim
import tasks

// Returns the kind of check that made the call panic, or none if it didn't.
fn failed_check(call: concurrent fn()) -> Text? {
  sim.allow_panics(1)
  tasks.isolated(() => call()) catch _ { return runtime.last_stop()?.kind }
  none
}

fn graph_of_sources(count: Size) -> Graph<Int> {
  var graph = Graph<Int>.new()
  for label in 0..count { _ = graph.source(label) }
  graph
}

// The tag of the last source in `graph_of_sources(count)`.
fn last_tag(count: Size) -> Tag {
  var graph = graph_of_sources(count)
  graph.source(count - 1)
}

type Call =
  | plus_left
  | plus_right
  | times_left
  | times_right
  | sum
  | product
  | evaluate
  | evaluate_all
  | survives
  | survivors
  | count
  | cheapest
  | confidence
  | sources
  | indispensable
  | sufficient_groups
  | formula

// The other operand is zero, since a graph has no other reason to look at the tag then.
fn make_call(call: Call, take graph: Graph<Int>, tag: Tag) {
  zero = Tag.zero()
  match call {
    :plus_left => _ = graph.plus(tag, zero)
    :plus_right => _ = graph.plus(zero, tag)
    :times_left => _ = graph.times(tag, zero)
    :times_right => _ = graph.times(zero, tag)
    :sum => _ = graph.sum([zero, tag])
    :product => _ = graph.product([zero, tag])
    :evaluate => _ = graph.evaluate(tag, Survival {}, _ => true)
    :evaluate_all => _ = graph.evaluate_all([zero, tag], Survival {}, _ => true)
    :survives => _ = graph.survives(tag, Set())
    :survivors => _ = graph.survivors([zero, tag], Set())
    :count => _ = graph.count(tag)
    :cheapest => _ = graph.cheapest(tag, _ => 1) catch _ { none }
    :confidence => _ = graph.confidence(tag, _ => 0.5)
    :sources => _ = graph.sources(tag)
    :indispensable => _ = graph.indispensable(tag)
    :sufficient_groups => _ = graph.sufficient_groups(tag) catch _ { [] }
    :formula => _ = graph.formula(tag)
  }
}

test "every call refuses a tag that's out of range" {
  call = each(Call.all)
  graph = graph_of_sources(3)
  stranger = last_tag(each(4, 100))
  expect not graph.has(stranger)
  expect failed_check(() => make_call(call, graph, stranger)) == "Requires"
}

test "every call accepts the last tag that's in range" {
  call = each(Call.all)
  graph = graph_of_sources(3)
  expect graph.has(last_tag(3))
  make_call(call, graph, last_tag(3))
}

test "a confidence that isn't from 0 to 1 is refused, even where it wouldn't show" {
  var graph = Graph<Text>.new()
  odd = graph.source("odd")
  worthless = graph.source("worthless")
  hidden = [graph.times(odd, worthless), graph.plus(Tag.one(), odd)]

  tag = each(odd, hidden[0], hidden[1])
  given = each(-1e-300, 1.0 + F64.epsilon(), F64.infinity(), -F64.infinity(), 0.0 / 0.0)
  expect failed_check(() => {
    _ = graph.confidence(tag, label => if label == "odd" { given } else { 0.0 })
  }) == "Where"

  expect failed_check(() => {
    _ = graph.evaluate(tag, MostConfident {}, label => if label == "odd" { given } else { 0.0 })
  }) == "Where"
}

test "the ends of a confidence's range are accepted" {
  var graph = Graph<Text>.new()
  tag = graph.source("a")
  given = each(0.0, 5e-324, 1.0)
  expect graph.confidence(tag, _ => given) == given
}
