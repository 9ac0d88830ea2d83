// Says which results are left when sources are withdrawn.

part of provenance

// Whether a result can be derived. Evaluate with it to withdraw sources by a test on their labels.
pub data Survival {}

pub Survival is Semiring {
  fn zero(self) -> Bool { false }
  fn one(self) -> Bool { true }
  fn plus(self, take a: Bool, take b: Bool) -> Bool { a or b }
  fn times(self, take a: Bool, take b: Bool) -> Bool { a and b }
}

// Returns whether some derivation avoids every withdrawn source. The graph isn't changed.
pub fn Graph.survives(self, tag: Tag, withdrawn: Set<Label>) -> Bool {
  require @has(tag)
  claim result == any derivation in @derivations(tag) { derivation.avoids(withdrawn) }
  claim never panics
  claim terminates

  @survivors([tag], withdrawn)[0]
}

// Says for each tag whether it survives. A part that they share is visited once for all of them.
pub fn Graph.survivors(self, tags: [Tag], withdrawn: Set<Label>) -> List<Bool> {
  require tags.all(tag => @has(tag))
  claim result.size == tags.size
  claim every i, tag in tags {
    result[i] == any derivation in @derivations(tag) { derivation.avoids(withdrawn) }
  } by {
    holds_by_a_derivation(@expression(tag), :all_but(withdrawn))
  }

  claim never panics
  claim terminates

  @survivors_by(tags, withdrawn, label => not withdrawn.has(label))
}

fn Graph.survivors_by(
  self,
  tags: [Tag],
  _withdrawn: Set<Label>,
  is_kept: fn(Label) -> Bool,
) -> List<Bool> {
  proved require every label: Label {
    if try_source(label, is_kept) is some(kept) { kept != _withdrawn.has(label) }
  }

  claim result.size == tags.size
  claim every i, tag in tags { result[i] == @expression(tag).holds(:all_but(_withdrawn)) } by {
    survival_is_right(@expression(tag), :all_but(_withdrawn), is_kept)
  }

  @evaluate_all(tags, Survival {}, is_kept)
}

pub spec fn Derivation.avoids(self, withdrawn: Set<Label>) -> Bool {
  every label in @sources { not withdrawn.has(label) }
}

// Which sources there are to derive a result from.
spec type Supply<Label: Key + Copy + Owned> =
  | all_but(Set<Label>)
  | only(Set<Label>)
  | all_but_one(Label)

spec fn Supply.has(self, label: Label) -> Bool {
  match self {
    :all_but(withdrawn) => not withdrawn.has(label)
    :only(available) => available.has(label)
    :all_but_one(withdrawn) => label != withdrawn
  }
}

spec fn Supply.allows(self, derivation: Derivation<Label>) -> Bool {
  every label in derivation.sources { @has(label) }
}

// Whether the supply allows some derivation, in a form that suits an induction.
spec fn Expression.holds(self, supply: Supply<Label>) -> Bool {
  match self {
    :zero => false
    :one => true
    :source(label) => supply.has(label)
    :sum(a, b) => a.holds(supply) or b.holds(supply)
    :product(a, b) => a.holds(supply) and b.holds(supply)
  }
}

proof fn holds_by_a_derivation<Label: Key + Copy + Owned>(
  expression: Expression<Label>,
  supply: Supply<Label>,
) {
  claim expression.holds(supply)
    == any derivation in expression.derivations() { supply.allows(derivation) }

  if expression is :sum(a, b) | :product(a, b) {
    holds_by_a_derivation(a, supply)
    holds_by_a_derivation(b, supply)
    allows_a_pairing(a.derivations(), b.derivations(), supply)
  }
}

proof fn allows_a_pairing<Label: Key + Copy + Owned>(
  firsts: [Derivation<Label>],
  seconds: [Derivation<Label>],
  supply: Supply<Label>,
) {
  claim (any both in pairings(firsts, seconds) { supply.allows(both) })
    == ((any first in firsts { supply.allows(first) })
      and (any second in seconds { supply.allows(second) }))

  if firsts.size > 0 { allows_a_pairing(firsts[..firsts.size - 1], seconds, supply) }
}

proof fn survival_is_right<Label: Key + Copy + Owned>(
  expression: Expression<Label>,
  supply: Supply<Label>,
  is_kept: fn(Label) -> Bool,
) {
  require every label: Label {
    if try_source(label, is_kept) is some(kept) { kept == supply.has(label) }
  }

  claim if expression.computed(Survival {}, is_kept) is some(survives) {
    survives == expression.holds(supply)
  }
}
