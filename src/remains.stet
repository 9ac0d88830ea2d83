// Works out what's left of results when sources are withdrawn.

part of provenance

// What's left of each result, in a graph that has none of the withdrawn sources.
data Remains<Label: Key + Copy + Owned> { graph: Graph<Label>, tags: List<Tag> }

// Builds the results again, with zero for each withdrawn source. The new graph drops the steps with
// zero and one, and shares the parts that have become equal, just as it would for a pipeline.
fn Graph.remains(self, results: [Part], withdrawn: Set<Label>) -> Remains<Label> {
  proved require every whole in results { @has_part(whole) }
  claim @leaves(result, results, withdrawn)
  claim never panics
  claim terminates

  parts = @parts_of(results)
  var graph = Graph<Label>.new(), left_of = Map<Part, Tag>()
  for done, part in parts {
    invariant every each in parts[..done] { left_of.has(each) }
    invariant every each, tag in left_of {
      graph.has(tag) and graph.expression(tag) == @expression_of(each).without(withdrawn)
    }

    proof operands_come_first(self, results, parts, done)
    left_of[part] = match @nodes.key_at(part.index) {
      :zero => Tag.zero()
      :one => Tag.one()
      :source(label) if withdrawn.has(label) => Tag.zero()
      // Calling `source` would make generic code that saves ask for `Fingerprinted`.
      :source(label) => graph.intern(:source(label), @fingerprints[part.index])
      :sum(a, b) => graph.plus(left_of[a], left_of[b])
      :product(a, b) => graph.times(left_of[a], left_of[b])
    }
  }

  Remains { graph, tags: results.map(whole => left_of[whole]) }
}

// The expression that the pipeline would have built, had each withdrawn source been zero.
pub spec fn Expression.without(self, withdrawn: Set<Label>) -> Expression<Label> {
  match self {
    :zero | :one => self
    :source(label) => if withdrawn.has(label) { :zero } else { self }
    :sum(a, b) => a.without(withdrawn).plus(b.without(withdrawn))
    :product(a, b) => a.without(withdrawn).times(b.without(withdrawn))
  }
}

// Whether the remains are what the withdrawal leaves of each result.
spec fn Graph.leaves(
  self,
  remains: Remains<Label>,
  results: [Part],
  withdrawn: Set<Label>,
) -> Bool {
  remains.tags.size == results.size and every i, tag in remains.tags {
    remains.graph.has(tag)
      and remains.graph.expression(tag) == @expression_of(results[i]).without(withdrawn)
  }
}

pub spec fn derivations_avoiding<Label: Key + Copy + Owned>(
  derivations: [Derivation<Label>],
  withdrawn: Set<Label>,
) -> [Derivation<Label>] {
  derivations.filter(derivation => derivation.avoids(withdrawn))
}

// What's left has just the derivations that avoid every withdrawn source, in the order they had.
pub proof fn a_withdrawal_keeps_the_other_derivations<Label: Key + Copy + Owned>(
  expression: Expression<Label>,
  withdrawn: Set<Label>,
) {
  claim expression.without(withdrawn).derivations()
    == derivations_avoiding(expression.derivations(), withdrawn)

  if expression is :sum(a, b) | :product(a, b) {
    a_withdrawal_keeps_the_other_derivations(a, withdrawn)
    a_withdrawal_keeps_the_other_derivations(b, withdrawn)

    // Dropping a step with zero or one changes no derivation.
    plus_has_the_derivations_of_either(a.without(withdrawn), b.without(withdrawn))
    times_pairs_up_derivations(a.without(withdrawn), b.without(withdrawn))
    pairings_avoid(a.derivations(), b.derivations(), withdrawn)
  }
}

// So a source is only left if one of those derivations uses it.
pub proof fn a_source_that_is_left_is_used<Label: Key + Copy + Owned>(
  expression: Expression<Label>,
  withdrawn: Set<Label>,
  label: Label,
) {
  claim if some_derivation_uses(expression.without(withdrawn).derivations(), label) {
    not withdrawn.has(label) and any derivation in expression.derivations() {
      derivation.avoids(withdrawn) and derivation.sources.has(label)
    }
  }

  a_withdrawal_keeps_the_other_derivations(expression, withdrawn)
}

// A pairing avoids the withdrawn sources exactly when both of its halves do.
proof fn pairings_avoid<Label: Key + Copy + Owned>(
  firsts: [Derivation<Label>],
  seconds: [Derivation<Label>],
  withdrawn: Set<Label>,
) {
  claim derivations_avoiding(pairings(firsts, seconds), withdrawn)
    == pairings(derivations_avoiding(firsts, withdrawn), derivations_avoiding(seconds, withdrawn))

  if firsts.last() is some(last) {
    pairings_avoid(firsts[..firsts.size - 1], seconds, withdrawn)
    joinings_avoid(last, seconds, withdrawn)
  }
}

proof fn joinings_avoid<Label: Key + Copy + Owned>(
  first: Derivation<Label>,
  seconds: [Derivation<Label>],
  withdrawn: Set<Label>,
) {
  claim derivations_avoiding(seconds.map(second => first.joined(second)), withdrawn)
    == if first.avoids(withdrawn) {
      derivations_avoiding(seconds, withdrawn).map(second => first.joined(second))
    } else {
      []
    }

  if seconds.size > 0 {
    joinings_avoid(first, seconds[..seconds.size - 1], withdrawn)
  }
}

proof fn withdrawing_nothing<Label: Key + Copy + Owned>(
  graph: Graph<Label>,
  part: Part,
  withdrawn: Set<Label>,
) {
  require graph.has_part(part), withdrawn.is_empty()
  decreases part.index
  claim graph.expression_of(part).without(withdrawn) == graph.expression_of(part)

  if graph.nodes.key_at(part.index) is :sum(a, b) | :product(a, b) {
    withdrawing_nothing(graph, a, withdrawn)
    withdrawing_nothing(graph, b, withdrawn)
  }
}
