// Finds a result's cheapest derivation.

part of provenance

import big { Integer, Nat }

// A derivation's cost, and how many times it uses each of its sources.
pub data Cheapest<Label: Key + Copy + Owned> { cost: Int, uses: Map<Label, Nat> }

pub data CostOverflow {}

CostOverflow is Shown {
  fn text(self) -> Text { "the cheapest derivation's cost doesn't fit in an Int" }
}

// Returns a cheapest derivation, or none if the result has no derivation. A derivation pays for a
// source each time it uses it, and a cost may be negative. Of two alternatives that cost the same,
// the first is chosen.
pub fn Graph.cheapest(self, tag: Tag, cost_of: readonly fn(Label) -> Int) -> Cheapest<Label>?
    fails CostOverflow {
  require @has(tag)
  claim if succeeds { (result is none) == (@derivations(tag).size == 0) }
  claim if succeeds and result is some(cheapest) {
    (any derivation in @derivations(tag) {
      derivation.cost(cost_of) == cheapest.cost and derivation.is_tallied_by(cheapest.uses)
    }) and every derivation in @derivations(tag) { derivation.cost(cost_of) >= cheapest.cost }
  }

  // It's the derivation that takes the first of two alternatives that cost the same.
  claim if succeeds and result is some(cheapest) {
    @expression(tag).cheapest_derivation(cost_of).is_tallied_by(cheapest.uses)
  }

  claim fails
    == (@expression(tag).least_cost(cost_of) is some(least)
      and not Int.min_value() <= least <= Int.max_value())

  claim never panics
  claim terminates

  proof least_cost_is_least(@expression(tag), cost_of)
  proof cheapest_derivation_is_real(@expression(tag), cost_of)

  choices = @choose(tag.part, cost_of, label => :reachable(Integer.from_int(cost_of(label))))
  :reachable(total) = choices.cost else return none
  cost = total.to_int() else fail CostOverflow {}
  Cheapest { cost, uses: @cheapest_uses(tag.part, choices.by_second, cost_of) }
}

// Costs are exact, so that an alternative too dear for an Int doesn't spoil a cheap one.
type Cost = unreachable | reachable(Integer)

fn Cost.is_less_than(self, other: Cost) -> Bool {
  :reachable(mine) = self else return false
  :reachable(theirs) = other else return true
  mine.compare(theirs) < 0
}

data Costing {}

Costing is Semiring {
  fn zero(self) -> Cost { :unreachable }
  fn one(self) -> Cost { :reachable(Integer.from_int(0)) }

  fn plus(self, take a: Cost, take b: Cost) -> Cost {
    if b.is_less_than(a) { b } else { a }
  }

  fn times(self, take a: Cost, take b: Cost) -> Cost {
    if a is :reachable(left) and b is :reachable(right) {
      :reachable(left.add(right))
    } else {
      :unreachable
    }
  }
}

// A result's least cost, and the sums in it that are cheaper by their second side.
data Choices { cost: Cost, by_second: Set<Part> }

// A cost can have as many digits as the result has parts. So each sum's choice is noted as it's
// made, and a cost is dropped after its last use, as in any other evaluation.
fn Graph.choose(
  self,
  whole: Part,
  _cost_of: readonly fn(Label) -> Int,
  exact_cost_of: readonly fn(Label) -> Cost,
) -> Choices {
  proved require @has_part(whole)
  proved require every label: Label {
    if try_source(label, exact_cost_of) is some(cost) { cost.amount() == _cost_of(label) }
  }

  claim result.cost.amount() == @expression_of(whole).least_cost(_cost_of)
  claim @are_choices_of(whole, result.by_second, _cost_of)

  var evaluation = Evaluation<Cost>.of(@plan([whole])), by_second = Set<Part>()
  while evaluation.next_part() is some(part) {
    invariant @is_under_way(evaluation, [whole], Costing {}, exact_cost_of)
    invariant every each: Part {
      by_second.has(each)
        == (evaluation.order[..evaluation.done].has(each) and @is_cheaper_by_second(each, _cost_of))
    }

    decreases evaluation.order.size - evaluation.done

    if @nodes.key_at(part.index) is :sum(a, b) {
      proof taking_the_next(self, [whole], evaluation.order, evaluation.done)
      proof costing_is_right(@expression_of(a), _cost_of, exact_cost_of)
      proof costing_is_right(@expression_of(b), _cost_of, exact_cost_of)
      if evaluation.values[b].is_less_than(evaluation.values[a]) { by_second.add(part) }
    }

    @evaluate_next(edit evaluation, [whole], Costing {}, exact_cost_of)
  }

  proof results_are_scheduled(self, evaluation.order, [whole])
  proof costing_is_right(@expression_of(whole), _cost_of, exact_cost_of)
  Choices { cost: evaluation.values[whole], by_second }
}

spec fn Graph.is_cheaper_by_second(self, part: Part, cost_of: fn(Label) -> Int) -> Bool {
  @has_part(part)
    and @nodes.key_at(part.index) is :sum(a, b)
    and @expression_of(b).is_cheaper_than(@expression_of(a), cost_of)
}

spec fn Graph.are_choices_of(
  self,
  whole: Part,
  by_second: Set<Part>,
  cost_of: fn(Label) -> Int,
) -> Bool {
  every part: Part {
    if @contains(whole, part) { by_second.has(part) == @is_cheaper_by_second(part, cost_of) }
  }
}

pub spec fn Derivation.cost(self, cost_of: fn(Label) -> Int) -> Int { @sources.sum(cost_of) }

// The least cost of any derivation, as `least_cost_is_least` shows.
pub spec fn Expression.least_cost(self, cost_of: fn(Label) -> Int) -> Int? {
  match self {
    :zero => none
    :one => 0
    :source(label) => cost_of(label)
    :sum(a, b) => {
      left = a.least_cost(cost_of) else return b.least_cost(cost_of)
      min(left, b.least_cost(cost_of) else left)
    }
    :product(a, b) => (try a.least_cost(cost_of)) + (try b.least_cost(cost_of))
  }
}

spec fn Cost.amount(self) -> Int? {
  if self is :reachable(cost) { cost.value() } else { none }
}

spec fn is_least<Label: Key + Copy + Owned>(
  amount: Int?,
  derivations: [Derivation<Label>],
  cost_of: fn(Label) -> Int,
) -> Bool {
  least = amount else return derivations.size == 0
  (any derivation in derivations { derivation.cost(cost_of) == least })
    and every derivation in derivations { derivation.cost(cost_of) >= least }
}

proof fn least_cost_is_least<Label: Key + Copy + Owned>(
  expression: Expression<Label>,
  cost_of: fn(Label) -> Int,
) {
  claim is_least(expression.least_cost(cost_of), expression.derivations(), cost_of)

  if expression is :sum(a, b) | :product(a, b) {
    least_cost_is_least(a, cost_of)
    least_cost_is_least(b, cost_of)
    if a.least_cost(cost_of) is some(left) and b.least_cost(cost_of) is some(right) {
      pairings_cost_at_least(a.derivations(), b.derivations(), cost_of, left, right)
      some_pairing_costs(a.derivations(), b.derivations(), cost_of, left, right)
    }
  }
}

proof fn pairings_cost_at_least<Label: Key + Copy + Owned>(
  firsts: [Derivation<Label>],
  seconds: [Derivation<Label>],
  cost_of: fn(Label) -> Int,
  left: Int,
  right: Int,
) {
  require every first in firsts { first.cost(cost_of) >= left }
  require every second in seconds { second.cost(cost_of) >= right }
  claim every both in pairings(firsts, seconds) { both.cost(cost_of) >= left + right }

  if firsts.size > 0 {
    pairings_cost_at_least(firsts[..firsts.size - 1], seconds, cost_of, left, right)
  }
}

proof fn some_pairing_costs<Label: Key + Copy + Owned>(
  firsts: [Derivation<Label>],
  seconds: [Derivation<Label>],
  cost_of: fn(Label) -> Int,
  left: Int,
  right: Int,
) {
  require any first in firsts { first.cost(cost_of) == left }
  require any second in seconds { second.cost(cost_of) == right }
  claim any both in pairings(firsts, seconds) { both.cost(cost_of) == left + right }

  if firsts.last() is some(last) and last.cost(cost_of) != left {
    some_pairing_costs(firsts[..firsts.size - 1], seconds, cost_of, left, right)
  }
}

proof fn costing_is_right<Label: Key + Copy + Owned>(
  expression: Expression<Label>,
  cost_of: fn(Label) -> Int,
  exact_cost_of: fn(Label) -> Cost,
) {
  require every label: Label {
    if try_source(label, exact_cost_of) is some(cost) { cost.amount() == cost_of(label) }
  }

  claim if expression.computed(Costing {}, exact_cost_of) is some(cost) {
    cost.amount() == expression.least_cost(cost_of)
  }
}
