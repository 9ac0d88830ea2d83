// A graph drops the steps that add zero or multiply by zero or one. These laws say that no answer
// is changed by that, so that a tag stands for all that the pipeline did, and that what's left is
// stored once.

part of provenance

pub proof fn zero_and_one_are_in_every_graph<Label: Key + Copy + Owned>(graph: Graph<Label>) {
  claim graph.has(Tag.zero()) and graph.expression(Tag.zero()) is :zero
  claim graph.has(Tag.one()) and graph.expression(Tag.one()) is :one
}

// No two tags stand for the same expression.
pub proof fn a_part_is_stored_once<Label: Key + Copy + Owned>(graph: Graph<Label>, a: Tag, b: Tag) {
  require graph.has(a), graph.has(b)
  claim (graph.expression(a) == graph.expression(b)) == (a == b)

  parts_differ(graph, a.part, b.part)
}

proof fn parts_differ<Label: Key + Copy + Owned>(graph: Graph<Label>, a: Part, b: Part) {
  require graph.has_part(a), graph.has_part(b)
  decreases a.index
  claim (graph.expression_of(a) == graph.expression_of(b)) == (a == b)

  if graph.nodes.key_at(a.index) is :sum(a_left, a_right) | :product(a_left, a_right)
      and graph.nodes.key_at(b.index) is :sum(b_left, b_right) | :product(b_left, b_right) {
    parts_differ(graph, a_left, b_left)
    parts_differ(graph, a_right, b_right)
  }
}

pub proof fn plus_has_the_derivations_of_either<Label: Key + Copy + Owned>(
  a: Expression<Label>,
  b: Expression<Label>,
) {
  claim a.plus(b).derivations() == a.derivations() + b.derivations()
}

pub proof fn times_pairs_up_derivations<Label: Key + Copy + Owned>(
  a: Expression<Label>,
  b: Expression<Label>,
) {
  claim a.times(b).derivations() == pairings(a.derivations(), b.derivations())

  if b is :one { pairing_with_one(a.derivations(), b.derivations()) }
}

proof fn pairing_with_one<Label: Key + Copy + Owned>(
  firsts: [Derivation<Label>],
  seconds: [Derivation<Label>],
) {
  require seconds.size == 1, seconds[0].sources.size == 0
  claim pairings(firsts, seconds) == firsts

  if firsts.size > 0 { pairing_with_one(firsts[..firsts.size - 1], seconds) }
}

// Adding tags and then evaluating gives the same as evaluating and then adding.
pub proof fn plus_computes_the_sum<Label: Key + Copy + Owned, S: Semiring>(
  a: Expression<Label>,
  b: Expression<Label>,
  semiring: S,
  value_of: fn(Label) -> S.Value,
) {
  claim if a.computed(semiring, value_of) is some(left)
      and b.computed(semiring, value_of) is some(right)
      and obeys_identities(semiring, left)
      and obeys_identities(semiring, right) {
    identical(a.plus(b).computed(semiring, value_of), try_plus(semiring, left, right))
  }
}

pub proof fn times_computes_the_product<Label: Key + Copy + Owned, S: Semiring>(
  a: Expression<Label>,
  b: Expression<Label>,
  semiring: S,
  value_of: fn(Label) -> S.Value,
) {
  claim if a.computed(semiring, value_of) is some(left)
      and b.computed(semiring, value_of) is some(right)
      and obeys_identities(semiring, left)
      and obeys_identities(semiring, right) {
    identical(a.times(b).computed(semiring, value_of), try_times(semiring, left, right))
  }
}

// What `Semiring` asks of its zero and its one, for a single value.
spec fn obeys_identities<S: Semiring>(semiring: S, value: S.Value) -> Bool {
  try_zero(semiring) is some(zero)
    and try_one(semiring) is some(one)
    and identical(try_plus(semiring, zero, value), some(value))
    and identical(try_plus(semiring, value, zero), some(value))
    and identical(try_times(semiring, one, value), some(value))
    and identical(try_times(semiring, value, one), some(value))
    and identical(try_times(semiring, zero, value), some(zero))
    and identical(try_times(semiring, value, zero), some(zero))
}

// An expression with a failing step has no value, so `evaluate` never fails where it could answer.
pub proof fn a_failing_step_leaves_no_value<Label: Key + Copy + Owned, S: Semiring, E>(
  expression: Expression<Label>,
  semiring: S,
  value_of: fn(Label) -> S.Value fails E,
) {
  claim if expression.has_failing_step(semiring, value_of) {
    expression.computed(semiring, value_of) is none
  }
}
