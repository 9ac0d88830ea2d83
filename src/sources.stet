// Finds the sources that a result may use, and those that it can't do without.

part of provenance

import ./number_sets { NumberSet }

// Returns the sources that some derivation uses, in the order they were first tagged.
pub fn Graph.sources(self, tag: Tag) -> List<Label> {
  require @has(tag)
  claim every label: Label {
    result.has(label) == any derivation in @derivations(tag) { derivation.sources.has(label) }
  } by {
    used_sources_are_parts(self, tag.part, label)
  }

  claim every j in 0..result.size {
    every i in 0..j { @place_of(result[i]) < @place_of(result[j]) }
  }

  claim never panics
  claim terminates

  parts = @parts_of([tag.part])
  var labels = List<Label>()
  for done, part in parts {
    invariant every label: Label {
      labels.has(label)
        == (@nodes.position(:source(label)) is some(index) and parts[..done].has(Part { index }))
    }

    if @nodes.key_at(part.index) is :source(label) { labels.push(label) }
  }

  labels
}

// Where a source is in the graph, which is later for one that was first tagged later.
pub spec fn Graph.place_of(self, label: Label) -> Int { @nodes.position(:source(label)) else -1 }

spec fn some_derivation_uses<Label: Key + Copy + Owned>(
  derivations: [Derivation<Label>],
  label: Label,
) -> Bool {
  any derivation in derivations { derivation.sources.has(label) }
}

proof fn used_sources_are_parts<Label: Key + Copy + Owned>(
  graph: Graph<Label>,
  whole: Part,
  label: Label,
) {
  require graph.has_part(whole)
  decreases whole.index
  claim some_derivation_uses(graph.derivations_of(whole), label)
    == (graph.nodes.position(:source(label)) is some(index)
      and graph.contains(whole, Part { index }))

  if graph.nodes.key_at(whole.index) is :sum(a, b) | :product(a, b) {
    used_sources_are_parts(graph, a, label)
    used_sources_are_parts(graph, b, label)

    // A product only uses one side's sources if the other side has a derivation to pair them with.
    has_a_derivation(graph, a)
    has_a_derivation(graph, b)
    some_pairing_uses(graph.derivations_of(a), graph.derivations_of(b), label)
  }
}

proof fn some_pairing_uses<Label: Key + Copy + Owned>(
  firsts: [Derivation<Label>],
  seconds: [Derivation<Label>],
  label: Label,
) {
  require firsts.size > 0, seconds.size > 0
  claim some_derivation_uses(pairings(firsts, seconds), label)
    == (some_derivation_uses(firsts, label) or some_derivation_uses(seconds, label))

  if firsts.size > 1 { some_pairing_uses(firsts[..firsts.size - 1], seconds, label) }
}

// Returns the sources that every derivation uses, so that withdrawing any one loses the result. It
// returns none if the result has no derivation, where an empty set would say that it's safe.
pub fn Graph.indispensable(self, tag: Tag) -> Set<Label>? {
  require @has(tag)
  claim (result is none) == (@derivations(tag).size == 0)
  claim if result is some(needed) {
    every label: Label {
      needed.has(label) == every derivation in @derivations(tag) { derivation.sources.has(label) }
    }
  }

  claim never panics
  claim terminates

  @indispensable_of(tag.part, @plan([tag.part]))
}

// A part that many rows use hands each of them its set of indispensable sources. So those sets hold
// the sources' numbers, and not their labels, which makes them cheap to share.
fn Graph.indispensable_of(self, whole: Part, take plan: Plan) -> Set<Label>? {
  proved require @has_part(whole) and @is_plan_for(plan, [whole])
  claim (result is none) == (@derivations_of(whole).size == 0)
  claim if result is some(needed) {
    every label: Label {
      needed.has(label)
        == every derivation in @derivations_of(whole) { derivation.sources.has(label) }
    }
  } by {
    holds_by_a_derivation(@expression_of(whole), :all_but_one(label))
  }

  sources = @sources_in(plan.order)
  prove every label: Label {
    if not sources.has(label) and @derivations_of(whole).size > 0 {
      @expression_of(whole).holds(:all_but_one(label))
    }
  } by {
    other_sources_are_not_needed(self, whole, plan.order, label)
  }

  numbers = try @needed_numbers_by(whole, plan, sources, label => some(number_of(label, sources)))
  var needed = Set<Label>()
  for number in 0..sources.size {
    invariant every label: Label {
      needed.has(label) == (sources.position(label) is some(at) and at < number and numbers.has(at))
    }

    if numbers.has(number) { needed.add(sources.key_at(number)) }
  }

  needed
}

// A source's number is its position here. In the order of an evaluation, a part's sources are
// mostly close together, whatever else the graph holds.
fn Graph.sources_in(self, order: [Part]) -> Set<Label> {
  proved require every part in order { @has_part(part) }
  claim every label: Label {
    if @nodes.position(:source(label)) is some(index) and order.has(Part { index }) {
      result.has(label)
    }
  }

  var sources = Set<Label>()
  for part in order {
    if @nodes.key_at(part.index) is :source(label) { sources.add(label) }
  }

  sources
}

fn number_of<Label: Key + Copy + Owned>(label: Label, sources: Set<Label>) -> NumberSet {
  if sources.position(label) is some(number) { NumberSet.only(number) } else { NumberSet.empty() }
}

// A value has the numbers of the indispensable sources, or is none for a result with no derivation.
data Needing {}

Needing is Semiring {
  fn zero(self) -> NumberSet? { none }
  fn one(self) -> NumberSet? { NumberSet.empty() }

  fn plus(self, take a: NumberSet?, take b: NumberSet?) -> NumberSet? {
    left = a else return b
    right = b else return left
    left.intersection(right)
  }

  fn times(self, take a: NumberSet?, take b: NumberSet?) -> NumberSet? { (try a).union(try b) }
}

fn Graph.needed_numbers_by(
  self,
  whole: Part,
  take plan: Plan,
  _sources: Set<Label>,
  needs_of: fn(Label) -> NumberSet?,
) -> NumberSet? {
  proved require @has_part(whole) and @is_plan_for(plan, [whole])
  proved require every label: Label {
    if try_source(label, needs_of) is some(needs) { are_needs_of(:source(label), _sources, needs) }
  }

  claim are_needs_of(@expression_of(whole), _sources, result)

  proof needing_is_right(@expression_of(whole), _sources, needs_of)
  @value(whole, plan, Needing {}, needs_of)
}

// Whether these are the numbers of just those sources that the expression can't do without.
spec fn are_needs_of<Label: Key + Copy + Owned>(
  expression: Expression<Label>,
  sources: Set<Label>,
  needs: NumberSet?,
) -> Bool {
  (needs is none) == (expression.derivations().size == 0) and every label: Label {
    if sources.position(label) is some(number) {
      expression.holds(:all_but_one(label)) == (needs is some(needed) and not needed.has(number))
    }
  }
}

proof fn needing_is_right<Label: Key + Copy + Owned>(
  expression: Expression<Label>,
  sources: Set<Label>,
  needs_of: fn(Label) -> NumberSet?,
) {
  require every label: Label {
    if try_source(label, needs_of) is some(needs) { are_needs_of(:source(label), sources, needs) }
  }

  claim if expression.computed(Needing {}, needs_of) is some(needs) {
    are_needs_of(expression, sources, needs)
  }

  if expression is :sum(a, b) | :product(a, b) {
    needing_is_right(a, sources, needs_of)
    needing_is_right(b, sources, needs_of)
  }
}

proof fn other_sources_are_not_needed<Label: Key + Copy + Owned>(
  graph: Graph<Label>,
  whole: Part,
  order: [Part],
  label: Label,
) {
  require graph.has_part(whole),
    graph.is_schedule(order, [whole]),
    graph.derivations_of(whole).size > 0
  claim graph.expression_of(whole).holds(:all_but_one(label))
    or (graph.nodes.position(:source(label)) is some(index) and order.has(Part { index }))

  used_sources_are_parts(graph, whole, label)
  holds_by_a_derivation(graph.expression_of(whole), :all_but_one(label))
}
