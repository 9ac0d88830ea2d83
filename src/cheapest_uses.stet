// Finds the sources of the cheapest derivation, once the cheaper side of each sum is known.

part of provenance

import big { Nat }

// Walks from the result to its sources, by the cheaper side of each sum. A part is reached after
// all that use it, so it's visited once even if the derivation uses it many times.
fn Graph.cheapest_uses(
  self,
  whole: Part,
  by_second: Set<Part>,
  _cost_of: readonly fn(Label) -> Int,
) -> Map<Label, Nat> {
  proved require @has_part(whole) and @are_choices_of(whole, by_second, _cost_of)
  claim @expression_of(whole).cheapest_derivation(_cost_of).is_tallied_by(result)

  parts = @parts_of([whole])
  var pending = Map<Part, Nat>(), sources = List<(Label, Nat)>()
  pending[whole] = Nat.from_u64(1)
  for at, part in reverse parts {
    invariant every each, uses in pending { parts[..at].has(each) and uses.value() > 0 }
    invariant sources.all_distinct(source => source.0)
    invariant every source in sources {
      source.1.value() > 0
        and @place_of(source.0) >= 0
        and every each in parts[..at] { each.index < @place_of(source.0) }
    }

    // Each use of a source has been found, or is inside a pending part.
    invariant every label: Label {
      @cheapest_count(whole, label, _cost_of)
        == found_count(sources, label) + @pending_count(pending, label, _cost_of)
    }

    spec before = pending
    uses = pending.swap_remove(part) else continue
    proof contains_operands(self, whole, part)
    prove every label: Label {
      @pending_count(before, label, _cost_of)
        == @pending_count(pending, label, _cost_of)
          + uses.value() * @cheapest_count(part, label, _cost_of)
    }

    spec rest = pending
    match @nodes.key_at(part.index) {
      :zero | :one => {}
      :source(label) => sources.push((label, uses))
      :sum(a, b) => {
        cheaper = if by_second.has(part) { b } else { a }
        prove every label: Label {
          @cheapest_count(part, label, _cost_of) == @cheapest_count(cheaper, label, _cost_of)
        }

        add_uses(edit pending, cheaper, uses)
        proof adding_uses(self, rest, pending, cheaper, uses, _cost_of)
      }
      :product(a, b) => {
        proof a_product_uses_both(self, part, a, b, uses, _cost_of)
        add_uses(edit pending, a, uses)
        proof adding_uses(self, rest, pending, a, uses, _cost_of)
        spec with_a = pending
        add_uses(edit pending, b, uses)
        proof adding_uses(self, with_a, pending, b, uses, _cost_of)
      }
    }
  }

  prove pending.size == 0
  tally(sources)
}

// Returns the pairs as a map, with the last first.
fn tally<Label: Key + Copy + Owned>(take sources: List<(Label, Nat)>) -> Map<Label, Nat> {
  proved require sources.all_distinct(source => source.0)
  proved require every source in sources { source.1.value() > 0 }
  claim every label: Label {
    if result.get(label) is some(times) {
      times.value() > 0 and found_count(old sources, label) == times.value()
    } else {
      found_count(old sources, label) == 0
    }
  }

  sources.reverse()
  Map.of_pairs(sources)
}

fn add_uses(edit pending: Map<Part, Nat>, part: Part, uses: Nat) {
  claim were_added(old pending, pending, part, uses)

  edit total = pending.get_or_insert(part, Nat.zero())
  total = total.add(uses)
}

// Whether the map has just this derivation's sources, each with how many times it's used.
pub spec fn Derivation.is_tallied_by(self, uses: Map<Label, Nat>) -> Bool {
  every label: Label {
    if uses.get(label) is some(times) {
      times.value() > 0 and @sources.count_of(label) == times.value()
    } else {
      @sources.count_of(label) == 0
    }
  }
}

// The derivation that takes the cheaper side of each sum, or the first if they cost the same.
pub spec fn Expression.cheapest_derivation(self, cost_of: fn(Label) -> Int) -> Derivation<Label> {
  match self {
    :zero | :one => Derivation { sources: [] }
    :source(label) => Derivation { sources: [label] }
    :sum(a, b) => if b.is_cheaper_than(a, cost_of) {
      b.cheapest_derivation(cost_of)
    } else {
      a.cheapest_derivation(cost_of)
    }
    :product(a, b) => a.cheapest_derivation(cost_of).joined(b.cheapest_derivation(cost_of))
  }
}

spec fn Expression.is_cheaper_than(
  self,
  other: Expression<Label>,
  cost_of: fn(Label) -> Int,
) -> Bool {
  mine = @least_cost(cost_of) else return false
  theirs = other.least_cost(cost_of) else return true
  mine < theirs
}

// How many times the part's cheapest derivation uses the source.
spec fn Graph.cheapest_count(self, part: Part, label: Label, cost_of: fn(Label) -> Int) -> Int {
  @expression_of(part).cheapest_derivation(cost_of).sources.count_of(label)
}

spec fn Graph.pending_count(
  self,
  pending: Map<Part, Nat>,
  label: Label,
  cost_of: fn(Label) -> Int,
) -> Int {
  pending.entry_list()
    .sum(entry => entry.value.value() * @cheapest_count(entry.key, label, cost_of))
}

spec fn found_count<Label: Key + Copy + Owned>(sources: [(Label, Nat)], label: Label) -> Int {
  sources.sum(source => if source.0 == label { source.1.value() } else { 0 })
}

proof fn cheapest_derivation_is_real<Label: Key + Copy + Owned>(
  expression: Expression<Label>,
  cost_of: fn(Label) -> Int,
) {
  claim if expression.least_cost(cost_of) is some(least) {
    expression.derivations().has(expression.cheapest_derivation(cost_of))
      and expression.cheapest_derivation(cost_of).cost(cost_of) == least
  }

  if expression is :sum(a, b) | :product(a, b) {
    cheapest_derivation_is_real(a, cost_of)
    cheapest_derivation_is_real(b, cost_of)
    every_pair_is_joined(
      a.derivations(),
      b.derivations(),
      a.cheapest_derivation(cost_of),
      b.cheapest_derivation(cost_of),
    )
  }
}

proof fn every_pair_is_joined<Label: Key + Copy + Owned>(
  firsts: [Derivation<Label>],
  seconds: [Derivation<Label>],
  first: Derivation<Label>,
  second: Derivation<Label>,
) {
  claim if firsts.has(first) and seconds.has(second) {
    pairings(firsts, seconds).has(first.joined(second))
  }

  if firsts.size > 0 {
    every_pair_is_joined(firsts[..firsts.size - 1], seconds, first, second)
  }
}

spec fn were_added(before: Map<Part, Nat>, after: Map<Part, Nat>, part: Part, uses: Nat) -> Bool {
  total = after.get(part) else return false
  total.value()
      == (if before.get(part) is some(earlier) { earlier.value() } else { 0 }) + uses.value()
    and identical(after.entry_list(), map_with_entry(before.entry_list(), part, total))
}

proof fn adding_uses<Label: Key + Copy + Owned>(
  graph: Graph<Label>,
  before: Map<Part, Nat>,
  after: Map<Part, Nat>,
  part: Part,
  uses: Nat,
  cost_of: fn(Label) -> Int,
) {
  require were_added(before, after, part, uses)
  claim every label: Label {
    graph.pending_count(after, label, cost_of)
      == graph.pending_count(before, label, cost_of)
        + uses.value() * graph.cheapest_count(part, label, cost_of)
  } by {
    spec count = graph.cheapest_count(part, label, cost_of)
    if before.get(part) is some(earlier) and after.get(part) is some(total) {
      prove total.value() * count == earlier.value() * count + uses.value() * count
    }
  }
}

proof fn a_product_uses_both<Label: Key + Copy + Owned>(
  graph: Graph<Label>,
  product: Part,
  a: Part,
  b: Part,
  uses: Nat,
  cost_of: fn(Label) -> Int,
) {
  require graph.has_part(product), graph.nodes.key_at(product.index) == :product(a, b)
  claim every label: Label {
    uses.value() * graph.cheapest_count(product, label, cost_of)
      == uses.value() * graph.cheapest_count(a, label, cost_of)
        + uses.value() * graph.cheapest_count(b, label, cost_of)
  }
}
