// What a tag means. The package's claims are written in these terms, and none of this is compiled.

part of provenance

// An expression written out in full, with nothing shared.
pub spec type Expression<Label: Key + Copy + Owned> =
  | zero
  | one
  | source(Label)
  | sum(Expression<Label>, Expression<Label>)
  | product(Expression<Label>, Expression<Label>)

pub spec fn Expression.plus(self, other: Expression<Label>) -> Expression<Label> {
  if self is :zero { other } else if other is :zero { self } else { :sum(self, other) }
}

pub spec fn Expression.times(self, other: Expression<Label>) -> Expression<Label> {
  if self is :zero or other is :zero { return :zero }
  if self is :one { other } else if other is :one { self } else { :product(self, other) }
}

// One way to derive a result. It lists a source as often as it uses it.
pub spec data Derivation<Label: Key + Copy + Owned> { sources: List<Label> }

pub spec fn Derivation.joined(self, other: Derivation<Label>) -> Derivation<Label> {
  Derivation { sources: @sources + other.sources }
}

pub spec fn Expression.derivations(self) -> [Derivation<Label>] {
  match self {
    :zero => []
    :one => [Derivation { sources: [] }]
    :source(label) => [Derivation { sources: [label] }]
    :sum(a, b) => a.derivations() + b.derivations()
    :product(a, b) => pairings(a.derivations(), b.derivations())
  }
}

// Each of the first derivations, joined to each of the second.
spec fn pairings<Label: Key + Copy + Owned>(
  firsts: [Derivation<Label>],
  seconds: [Derivation<Label>],
) -> [Derivation<Label>] {
  claim result.size == firsts.size * seconds.size

  last = firsts.last() else return []
  pairings(firsts[..firsts.size - 1], seconds) + seconds.map(second => last.joined(second))
}

// The expression that a tag stands for.
pub spec fn Graph.expression(self, tag: Tag) -> Expression<Label> { @expression_of(tag.part) }

spec fn Graph.expression_of(self, part: Part) -> Expression<Label> {
  decreases part.index

  if part.index >= @nodes.size { return :zero }
  match @nodes.key_at(part.index) {
    :zero => :zero
    :one => :one
    :source(label) => :source(label)
    :sum(a, b) => :sum(@expression_of(a), @expression_of(b))
    :product(a, b) => :product(@expression_of(a), @expression_of(b))
  }
}

pub spec fn Graph.derivations(self, tag: Tag) -> [Derivation<Label>] {
  @expression(tag).derivations()
}

spec fn Graph.derivations_of(self, part: Part) -> [Derivation<Label>] {
  @expression_of(part).derivations()
}

spec fn Graph.has_part(self, part: Part) -> Bool { part.index < @nodes.size }

pub spec fn Graph.sum_of(self, tags: [Tag]) -> Expression<Label> {
  last = tags.last() else return :zero
  @sum_of(tags[..tags.size - 1]).plus(@expression(last))
}

pub spec fn Graph.product_of(self, tags: [Tag]) -> Expression<Label> {
  last = tags.last() else return :one
  @product_of(tags[..tags.size - 1]).times(@expression(last))
}

// Whether this graph has all the tags of an earlier one, with the same meanings.
pub spec fn Graph.extends(self, earlier: Graph<Label>) -> Bool {
  @nodes.size >= earlier.nodes.size and every tag: Tag {
    if earlier.has(tag) { @has(tag) and @expression(tag) == earlier.expression(tag) }
  }
}

// Whether this graph has one more part than an earlier one if the tag is new, and else no more.
pub spec fn Graph.stores_only(self, tag: Tag, earlier: Graph<Label>) -> Bool {
  @part_count() == earlier.part_count() + if earlier.has(tag) { 0 } else { 1 }
}

// A node's operands come before it, and neither is zero. Nor is a product's ever one.
spec fn has_valid_operands<Label: Key + Copy + Owned>(node: Node<Label>, index: Int) -> Bool {
  match node {
    :zero | :one | :source(_) => true
    :sum(a, b) => 0 < a.index < index and 0 < b.index < index
    :product(a, b) => 1 < a.index < index and 1 < b.index < index
  }
}

spec fn Graph.starts_with(self, earlier: Graph<Label>) -> Bool {
  @nodes.size >= earlier.nodes.size and every index in 0..earlier.nodes.size {
    identical(@nodes.key_at(index), earlier.nodes.key_at(index))
      and @fingerprints[index] == earlier.fingerprints[index]
  }
}

proof fn appending_extends<Label: Key + Copy + Owned>(earlier: Graph<Label>, later: Graph<Label>) {
  require later.starts_with(earlier)
  claim later.extends(earlier)

  prove every tag: Tag {
    if earlier.has(tag) { later.expression(tag) == earlier.expression(tag) }
  } by {
    appending_keeps_part(earlier, later, tag.part)
  }
}

proof fn appending_keeps_part<Label: Key + Copy + Owned>(
  earlier: Graph<Label>,
  later: Graph<Label>,
  part: Part,
) {
  require later.starts_with(earlier), earlier.has_part(part)
  decreases part.index
  claim later.expression_of(part) == earlier.expression_of(part)
}

// The result of computing with the semiring's values from the start, or none if a step of that
// fails or panics.
pub spec fn Expression.computed<Label: Key + Copy + Owned, S: Semiring, E>(
  self,
  semiring: S,
  value_of: fn(Label) -> S.Value fails E,
) -> S.Value? {
  match self {
    :zero => try_zero(semiring)
    :one => try_one(semiring)
    :source(label) => try_source(label, value_of)
    :sum(a, b) =>
      try_plus(semiring, try a.computed(semiring, value_of), try b.computed(semiring, value_of))
    :product(a, b) =>
      try_times(semiring, try a.computed(semiring, value_of), try b.computed(semiring, value_of))
  }
}

// Whether computing from the start comes to a step that fails: `value_of` a source, or a sum or a
// product of two values that were computed.
pub spec fn Expression.has_failing_step<Label: Key + Copy + Owned, S: Semiring, E>(
  self,
  semiring: S,
  value_of: fn(Label) -> S.Value fails E,
) -> Bool {
  match self {
    :zero | :one => false
    :source(label) => source_fails(label, value_of) == true
    :sum(a, b) | :product(a, b) => a.has_failing_step(semiring, value_of)
      or b.has_failing_step(semiring, value_of)
      or (a.computed(semiring, value_of) is some(left)
        and b.computed(semiring, value_of) is some(right)
        and (if self is :sum(_, _) {
          plus_fails(semiring, left, right)
        } else {
          times_fails(semiring, left, right)
        }) == true)
  }
}

// A recursive spec can only call code that may not return by way of an optional, which is then
// none.

fn try_zero<S: Semiring>(semiring: S) -> S.Value? { semiring.zero() }

fn try_one<S: Semiring>(semiring: S) -> S.Value? { semiring.one() }

fn try_source<Label, Value, E>(label: Label, value_of: fn(Label) -> Value fails E) -> Value? {
  some(value_of(label)) catch _ { none }
}

fn try_plus<S: Semiring>(semiring: S, a: S.Value, b: S.Value) -> S.Value? {
  some(semiring.plus(a, b)) catch _ { none }
}

fn try_times<S: Semiring>(semiring: S, a: S.Value, b: S.Value) -> S.Value? {
  some(semiring.times(a, b)) catch _ { none }
}

fn source_fails<Label, Value, E>(label: Label, value_of: fn(Label) -> Value fails E) -> Bool? {
  _ = value_of(label) catch _ { return true }
  false
}

fn plus_fails<S: Semiring>(semiring: S, a: S.Value, b: S.Value) -> Bool? {
  _ = semiring.plus(a, b) catch _ { return true }
  false
}

fn times_fails<S: Semiring>(semiring: S, a: S.Value, b: S.Value) -> Bool? {
  _ = semiring.times(a, b) catch _ { return true }
  false
}
