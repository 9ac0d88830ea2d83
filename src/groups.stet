// Lists the smallest groups of sources that are enough for a result.

part of provenance

import ./families { Family, is_over }
import ./label_sets
import ./minimal_sets { are_smallest_first, none_contains_another }

pub type TooManyGroups = families.TooManyGroups

// Returns every group of sources that's enough for the result and has no source to spare, with the
// smallest first. A result with no derivation has no groups, and one that needs no source has just
// the empty group.
//
// A short expression can have more groups than memory can hold. With `max_groups`, this fails if
// the result has more than that many. If it has two or more, it may also fail if a part has too
// many, or if a product has to try more pairs than that.
pub fn Graph.sufficient_groups(self, tag: Tag, max_groups: Size? = none) -> List<Set<Label>>
    fails TooManyGroups {
  require @has(tag)

  // A set of sources is enough exactly when it has all of a listed group.
  claim if succeeds {
    every available: Set<Label> {
      (any group in result { available.has_all(group) })
        == any derivation in @derivations(tag) { derivation.uses_only(available) }
    }
  }

  claim if succeeds { none_contains_another(result) and are_smallest_first(result) }
  claim if succeeds and max_groups is some(limit) { result.size <= limit }

  // It never fails without a limit, or for a result that has no more derivations than that.
  claim if fails { max_groups is some(limit) and @derivations(tag).size > limit }

  // A result with one group is only refused by a limit of 0.
  claim if fails and max_groups != 0 {
    every group: Set<Label> { not is_only_group(group, @derivations(tag)) }
  }

  claim never panics
  claim terminates

  prove every available: Set<Label> {
    @expression(tag).holds(:only(available))
      == any derivation in @derivations(tag) { derivation.uses_only(available) }
  } by {
    holds_by_a_derivation(@expression(tag), :only(available))
  }

  // One group is found directly, since the result's parts may have any number of them.
  plan = @plan([tag.part])
  grouping = Grouping<Label> { max_groups }
  family = if @only_group(tag.part, plan) is some(group) {
    Family.of([group])
  } else {
    @family_by(tag.part, plan, grouping, label => Family.of([label_sets.set_of(label)]))
  }

  family.into_minimal(max_groups)
}

// Every group has all the indispensable sources. So there's just one exactly when those are enough.
fn Graph.only_group(self, whole: Part, plan: Plan) -> Set<Label>? {
  proved require @has_part(whole) and @is_plan_for(plan, [whole])
  claim if result is some(group) {
    is_only_group(group, @derivations_of(whole))
  } else {
    every group: Set<Label> { not is_only_group(group, @derivations_of(whole)) }
  }

  needed = try @indispensable_of(whole, plan)
  if @is_enough_by(whole, plan, needed, label => needed.has(label)) { needed } else { none }
}

fn Graph.is_enough_by(
  self,
  whole: Part,
  take plan: Plan,
  _group: Set<Label>,
  is_in_group: fn(Label) -> Bool,
) -> Bool {
  proved require @has_part(whole) and @is_plan_for(plan, [whole])
  proved require every label: Label {
    if try_source(label, is_in_group) is some(is_in) { is_in == _group.has(label) }
  }

  claim result == any derivation in @derivations_of(whole) { derivation.uses_only(_group) }

  proof survival_is_right(@expression_of(whole), :only(_group), is_in_group)
  proof holds_by_a_derivation(@expression_of(whole), :only(_group))
  @value(whole, plan, Survival {}, is_in_group)
}

data Grouping<Label: Key + Copy + Owned> { max_groups: Size? }

Grouping<Label: Key + Copy + Owned> is Semiring {
  fn zero(self) -> Family<Label> { Family.of([]) }
  fn one(self) -> Family<Label> { Family.of([Set<Label>()]) }

  fn plus(self, take a: Family<Label>, take b: Family<Label>) -> Family<Label> fails TooManyGroups {
    a.plus(b, @max_groups)
  }

  fn times(self, take a: Family<Label>, take b: Family<Label>) -> Family<Label>
      fails TooManyGroups {
    a.times(b, @max_groups)
  }
}

fn Graph.family_by(
  self,
  whole: Part,
  take plan: Plan,
  grouping: Grouping<Label>,
  family_of: fn(Label) -> Family<Label>,
) -> Family<Label> fails TooManyGroups {
  proved require @has_part(whole) and @is_plan_for(plan, [whole])
  proved require every label: Label {
    if try_source(label, family_of) is some(family) {
      is_family_of(:source(label), family) and family.size() <= 1
    }
  }

  claim if succeeds { is_family_of(@expression_of(whole), result) }
  claim if succeeds {
    result.size() <= @derivations_of(whole).size
  } else {
    is_over(@derivations_of(whole).size, grouping.max_groups)
  }

  proof groups_are_no_more_than_derivations(self, whole, grouping, family_of)
  proof grouping_is_right(@expression_of(whole), grouping, family_of)
  @value(whole, plan, grouping, family_of)
}

pub spec fn Derivation.uses_only(self, available: Set<Label>) -> Bool {
  every label in @sources { available.has(label) }
}

// Whether the group is enough, and every derivation uses all of it, so that there's no other.
pub spec fn is_only_group<Label: Key + Copy + Owned>(
  group: Set<Label>,
  derivations: [Derivation<Label>],
) -> Bool {
  (any derivation in derivations { derivation.uses_only(group) }) and every label in group {
    every derivation in derivations { derivation.sources.has(label) }
  }
}

spec fn is_family_of<Label: Key + Copy + Owned>(
  expression: Expression<Label>,
  family: Family<Label>,
) -> Bool {
  every available: Set<Label> {
    family.is_met_by(available) == expression.holds(:only(available))
  }
}

proof fn grouping_is_right<Label: Key + Copy + Owned>(
  expression: Expression<Label>,
  grouping: Grouping<Label>,
  family_of: fn(Label) -> Family<Label>,
) {
  require every label: Label {
    if try_source(label, family_of) is some(family) { is_family_of(:source(label), family) }
  }

  claim if expression.computed(grouping, family_of) is some(family) {
    is_family_of(expression, family)
  }

  if expression is :sum(a, b) | :product(a, b) {
    grouping_is_right(a, grouping, family_of)
    grouping_is_right(b, grouping, family_of)
  }
}

proof fn groups_are_no_more_than_derivations<Label: Key + Copy + Owned>(
  graph: Graph<Label>,
  part: Part,
  grouping: Grouping<Label>,
  family_of: fn(Label) -> Family<Label>,
) {
  require every label: Label {
    if try_source(label, family_of) is some(family) { family.size() <= 1 }
  }

  decreases part.index
  claim if graph.expression_of(part).computed(grouping, family_of) is some(family) {
    family.size() <= graph.derivations_of(part).size
  }

  claim if graph.expression_of(part).has_failing_step(grouping, family_of) {
    is_over(graph.derivations_of(part).size, grouping.max_groups)
  }

  if graph.has_part(part) and graph.nodes.key_at(part.index) is :sum(a, b) | :product(a, b) {
    groups_are_no_more_than_derivations(graph, a, grouping, family_of)
    groups_are_no_more_than_derivations(graph, b, grouping, family_of)
    has_a_derivation(graph, a)
    has_a_derivation(graph, b)
    spec firsts = graph.derivations_of(a).size
    spec seconds = graph.derivations_of(b).size
    prove firsts <= firsts * seconds and seconds <= firsts * seconds
    if graph.expression_of(a).computed(grouping, family_of) is some(left)
        and graph.expression_of(b).computed(grouping, family_of) is some(right) {
      prove max(left.size(), 1) * max(right.size(), 1) <= firsts * seconds
    }
  }
}
