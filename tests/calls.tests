// Passes a tag to each call that takes one, and says whether it was refused. `save` asks more of a
// label, so saving.tests tries that one.

import provenance { Graph, Survival, Tag }
import runtime
import sim
import tasks

// Returns the kind of check that made the call panic, or none if it didn't.
pub fn failed_check(call: concurrent fn()) -> Text? {
  sim.allow_panics(1)
  tasks.isolated(() => call()) catch _ { return runtime.last_stop()?.kind }
  none
}

pub type Call =
  | plus_left
  | plus_right
  | times_left
  | times_right
  | sum
  | product
  | evaluate
  | evaluate_all
  | survives
  | survivors
  | count
  | cheapest
  | confidence
  | sources
  | indispensable
  | sufficient_groups
  | formula

// The other operand is zero, since a graph has no other reason to look at the tag then.
pub fn make_call<Label: Key + Copy + Owned + Shown>(
  call: Call,
  take graph: Graph<Label>,
  tag: Tag,
) {
  zero = Tag.zero()
  match call {
    :plus_left => _ = graph.plus(tag, zero)
    :plus_right => _ = graph.plus(zero, tag)
    :times_left => _ = graph.times(tag, zero)
    :times_right => _ = graph.times(zero, tag)
    :sum => _ = graph.sum([zero, tag])
    :product => _ = graph.product([zero, tag])
    :evaluate => _ = graph.evaluate(tag, Survival {}, _ => true)
    :evaluate_all => _ = graph.evaluate_all([zero, tag], Survival {}, _ => true)
    :survives => _ = graph.survives(tag, Set())
    :survivors => _ = graph.survivors([zero, tag], Set())
    :count => _ = graph.count(tag)
    :cheapest => _ = graph.cheapest(tag, _ => 1) catch _ { none }
    :confidence => _ = graph.confidence(tag, _ => 0.5)
    :sources => _ = graph.sources(tag)
    :indispensable => _ = graph.indispensable(tag)
    :sufficient_groups => _ = graph.sufficient_groups(tag) catch _ { [] }
    :formula => _ = graph.formula(tag)
  }
}
