// Finds how far a result can be trusted.

part of provenance

pub type Confidence = F64 where 0.0 <= it <= 1.0

// Confidences multiply when inputs are used together, and the best alternative wins.
pub data MostConfident {}

pub MostConfident is Semiring {
  fn zero(self) -> Confidence { 0.0 }
  fn one(self) -> Confidence { 1.0 }
  fn plus(self, take a: Confidence, take b: Confidence) -> Confidence { max(a, b) }
  fn times(self, take a: Confidence, take b: Confidence) -> Confidence {
    claim never panics

    a * b
  }
}

// Returns the confidence of the most confident derivation, or 0 if there's none. That's not the
// chance that the result holds, which a second alternative would raise.
pub fn Graph.confidence(self, tag: Tag, confidence_of: fn(Label) -> Confidence) -> Confidence {
  require @has(tag)
  claim identical(some(result), @expression(tag).computed(MostConfident {}, confidence_of))
  claim is_highest(result, @expression(tag).grouped_derivations(), confidence_of)
  claim never panics
  claim terminates

  proof most_confident_is_highest(@expression(tag), confidence_of)
  @evaluate(tag, MostConfident {}, confidence_of)
}

// A derivation, with its products grouped as the pipeline grouped them. That decides how its
// confidence rounds.
pub spec type GroupedDerivation<Label: Key + Copy + Owned> =
  | one
  | source(Label)
  | product(GroupedDerivation<Label>, GroupedDerivation<Label>)

pub spec fn GroupedDerivation.ungrouped(self) -> Derivation<Label> {
  match self {
    :one => Derivation { sources: [] }
    :source(label) => Derivation { sources: [label] }
    :product(a, b) => a.ungrouped().joined(b.ungrouped())
  }
}

// The product of its sources' confidences. If `confidence_of` panics on one of them, so does
// `Graph.confidence`, and the 0 doesn't matter.
pub spec fn GroupedDerivation.confidence(self, confidence_of: fn(Label) -> Confidence) -> F64 {
  claim 0.0 <= result <= 1.0

  match self {
    :one => 1.0
    :source(label) => try_source(label, confidence_of) else 0.0
    :product(a, b) => a.confidence(confidence_of) * b.confidence(confidence_of)
  }
}

pub spec fn Expression.grouped_derivations(self) -> [GroupedDerivation<Label>] {
  match self {
    :zero => []
    :one => [:one]
    :source(label) => [:source(label)]
    :sum(a, b) => a.grouped_derivations() + b.grouped_derivations()
    :product(a, b) => grouped_pairings(a.grouped_derivations(), b.grouped_derivations())
  }
}

spec fn grouped_pairings<Label: Key + Copy + Owned>(
  firsts: [GroupedDerivation<Label>],
  seconds: [GroupedDerivation<Label>],
) -> [GroupedDerivation<Label>] {
  claim result.size == firsts.size * seconds.size

  last = firsts.last() else return []
  grouped_pairings(firsts[..firsts.size - 1], seconds)
    + seconds.map(second => GroupedDerivation<Label>.product(last, second))
}

// Whether some derivation has this confidence and none has more, or there are none and it's 0.
pub spec fn is_highest<Label: Key + Copy + Owned>(
  confidence: F64,
  derivations: [GroupedDerivation<Label>],
  confidence_of: fn(Label) -> Confidence,
) -> Bool {
  if derivations.size == 0 { return confidence == 0.0 }
  (any derivation in derivations { derivation.confidence(confidence_of) == confidence })
    and every derivation in derivations { derivation.confidence(confidence_of) <= confidence }
}

// The grouped derivations are the same ones that the other claims speak of.
pub proof fn grouping_keeps_the_derivations<Label: Key + Copy + Owned>(
  expression: Expression<Label>,
) {
  claim are_grouped(expression.grouped_derivations(), expression.derivations())

  if expression is :sum(a, b) | :product(a, b) {
    grouping_keeps_the_derivations(a)
    grouping_keeps_the_derivations(b)
    pairings_are_grouped(
      a.grouped_derivations(),
      b.grouped_derivations(),
      a.derivations(),
      b.derivations(),
    )
  }
}

pub spec fn are_grouped<Label: Key + Copy + Owned>(
  grouped: [GroupedDerivation<Label>],
  derivations: [Derivation<Label>],
) -> Bool {
  grouped.size == derivations.size
    and every i, each in grouped { each.ungrouped() == derivations[i] }
}

proof fn pairings_are_grouped<Label: Key + Copy + Owned>(
  grouped_firsts: [GroupedDerivation<Label>],
  grouped_seconds: [GroupedDerivation<Label>],
  firsts: [Derivation<Label>],
  seconds: [Derivation<Label>],
) {
  require are_grouped(grouped_firsts, firsts), are_grouped(grouped_seconds, seconds)
  claim are_grouped(grouped_pairings(grouped_firsts, grouped_seconds), pairings(firsts, seconds))

  if firsts.size > 0 {
    pairings_are_grouped(
      grouped_firsts[..firsts.size - 1],
      grouped_seconds,
      firsts[..firsts.size - 1],
      seconds,
    )
  }
}

proof fn most_confident_is_highest<Label: Key + Copy + Owned>(
  expression: Expression<Label>,
  confidence_of: fn(Label) -> Confidence,
) {
  claim if expression.computed(MostConfident {}, confidence_of) is some(confidence) {
    is_highest(confidence, expression.grouped_derivations(), confidence_of)
  }

  if expression is :sum(a, b) | :product(a, b) {
    most_confident_is_highest(a, confidence_of)
    most_confident_is_highest(b, confidence_of)
    if a.computed(MostConfident {}, confidence_of) is some(left)
        and b.computed(MostConfident {}, confidence_of) is some(right) {
      no_pairing_is_higher(
        a.grouped_derivations(),
        b.grouped_derivations(),
        confidence_of,
        left,
        right,
      )
      some_pairing_is_as_high(
        a.grouped_derivations(),
        b.grouped_derivations(),
        confidence_of,
        left,
        right,
      )
    }
  }
}

proof fn no_pairing_is_higher<Label: Key + Copy + Owned>(
  firsts: [GroupedDerivation<Label>],
  seconds: [GroupedDerivation<Label>],
  confidence_of: fn(Label) -> Confidence,
  left: Confidence,
  right: Confidence,
) {
  require every first in firsts { first.confidence(confidence_of) <= left }
  require every second in seconds { second.confidence(confidence_of) <= right }
  claim every both in grouped_pairings(firsts, seconds) {
    both.confidence(confidence_of) <= left * right
  }

  if firsts.last() is some(last) {
    no_pairing_is_higher(firsts[..firsts.size - 1], seconds, confidence_of, left, right)
    prove every second in seconds {
      last.confidence(confidence_of) * second.confidence(confidence_of) <= left * right
    }
  }
}

proof fn some_pairing_is_as_high<Label: Key + Copy + Owned>(
  firsts: [GroupedDerivation<Label>],
  seconds: [GroupedDerivation<Label>],
  confidence_of: fn(Label) -> Confidence,
  left: Confidence,
  right: Confidence,
) {
  claim if (any first in firsts { first.confidence(confidence_of) == left })
      and (any second in seconds { second.confidence(confidence_of) == right }) {
    any both in grouped_pairings(firsts, seconds) { both.confidence(confidence_of) == left * right }
  }

  if firsts.last() is some(last) {
    some_pairing_is_as_high(firsts[..firsts.size - 1], seconds, confidence_of, left, right)
    if last.confidence(confidence_of) == left
        and seconds.find_where(second => second.confidence(confidence_of) == right) is some(at) {
      prove last.confidence(confidence_of) * seconds[at].confidence(confidence_of) == left * right
      prove grouped_pairings(firsts, seconds)[(firsts.size - 1) * seconds.size + at]
          .confidence(confidence_of)
        == left * right
    }
  }
}
