// Counts a result's derivations.

part of provenance

import big { Nat }

// Natural numbers of any size. Evaluate with it to count a source as more or less than one row.
pub data Counting {}

pub Counting is Semiring {
  fn zero(self) -> Nat { Nat.zero() }
  fn one(self) -> Nat { Nat.from_u64(1) }
  fn plus(self, take a: Nat, take b: Nat) -> Nat { a.add(b) }
  fn times(self, take a: Nat, take b: Nat) -> Nat { a.mul(b) }
}

// Returns the number of derivations. It's a Nat, since 64 joins of two alternatives overflow an
// Int.
pub fn Graph.count(self, tag: Tag) -> Nat {
  require @has(tag)
  claim result.value() == @derivations(tag).size
  claim never panics except ["deep recursion"]
  claim terminates

  @count_by(tag, _ => Nat.from_u64(1))
}

// To the prover, two closures differ even if they're written alike. So here and in the other
// questions, a helper takes the closure, and gives the same one to the lemma and to `evaluate`.
fn Graph.count_by(self, tag: Tag, copies_of: fn(Label) -> Nat) -> Nat {
  proved require every label: Label {
    if try_source(label, copies_of) is some(copies) { copies.value() == 1 }
  }

  claim result.value() == @derivations(tag).size

  proof counting_is_right(@expression(tag), copies_of)
  @evaluate(tag, Counting {}, copies_of)
}

proof fn counting_is_right<Label: Key + Copy + Owned>(
  expression: Expression<Label>,
  copies_of: fn(Label) -> Nat,
) {
  require every label: Label {
    if try_source(label, copies_of) is some(copies) { copies.value() == 1 }
  }

  claim if expression.computed(Counting {}, copies_of) is some(count) {
    count.value() == expression.derivations().size
  }
}
