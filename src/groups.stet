// Lists the smallest groups of sources that are enough for a result.

part of provenance

import ./families { Family }
import ./label_sets
import ./minimal_sets { are_smallest_first, none_contains_another }

pub type TooManyGroups = families.TooManyGroups

// Returns every group of sources that's enough for the result and has no source to spare, with the
// smallest first. A result with no derivation has no groups, and one that needs no source has just
// the empty group.
//
// A short expression can have more groups than memory can hold. With `max_groups`, this fails if
// the result has more than that many. It may also fail if a part has, or if a product has to try
// more pairs than that.
pub fn Graph.sufficient_groups(self, tag: Tag, max_groups: Size? = none) -> List<Set<Label>>
    fails TooManyGroups {
  require @has(tag)

  // A set of sources is enough exactly when it has all of a listed group.
  claim if succeeds {
    every available: Set<Label> {
      (any group in result { available.has_all(group) })
        == any derivation in @derivations(tag) { derivation.uses_only(available) }
    }
  }

  claim if succeeds { none_contains_another(result) and are_smallest_first(result) }
  claim if succeeds and max_groups is some(limit) { result.size <= limit }

  prove every available: Set<Label> {
    @expression(tag).holds(:only(available))
      == any derivation in @derivations(tag) { derivation.uses_only(available) }
  } by {
    holds_by_a_derivation(@expression(tag), :only(available))
  }

  family = @family_by(tag, Grouping { max_groups }, label => Family.of([label_sets.set_of(label)]))
  family.into_minimal(max_groups)
}

data Grouping<Label: Key + Copy + Owned> { max_groups: Size? }

Grouping<Label: Key + Copy + Owned> is Semiring {
  fn zero(self) -> Family<Label> { Family.of([]) }
  fn one(self) -> Family<Label> { Family.of([Set<Label>()]) }

  fn plus(self, take a: Family<Label>, take b: Family<Label>) -> Family<Label> fails TooManyGroups {
    a.plus(b, @max_groups)
  }

  fn times(self, take a: Family<Label>, take b: Family<Label>) -> Family<Label>
      fails TooManyGroups {
    a.times(b, @max_groups)
  }
}

fn Graph.family_by(
  self,
  tag: Tag,
  grouping: Grouping<Label>,
  family_of: fn(Label) -> Family<Label>,
) -> Family<Label> fails TooManyGroups {
  proved require every label: Label {
    if try_source(label, family_of) is some(family) { is_family_of(:source(label), family) }
  }

  claim if succeeds { is_family_of(@expression(tag), result) }

  proof grouping_is_right(@expression(tag), grouping, family_of)
  @evaluate(tag, grouping, family_of)
}

pub spec fn Derivation.uses_only(self, available: Set<Label>) -> Bool {
  every label in @sources { available.has(label) }
}

spec fn is_family_of<Label: Key + Copy + Owned>(
  expression: Expression<Label>,
  family: Family<Label>,
) -> Bool {
  every available: Set<Label> {
    family.is_met_by(available) == expression.holds(:only(available))
  }
}

proof fn grouping_is_right<Label: Key + Copy + Owned>(
  expression: Expression<Label>,
  grouping: Grouping<Label>,
  family_of: fn(Label) -> Family<Label>,
) {
  require every label: Label {
    if try_source(label, family_of) is some(family) { is_family_of(:source(label), family) }
  }

  claim if expression.computed(grouping, family_of) is some(family) {
    is_family_of(expression, family)
  }

  if expression is :sum(a, b) | :product(a, b) {
    grouping_is_right(a, grouping, family_of)
    grouping_is_right(b, grouping, family_of)
  }
}
