// Adds and multiplies the groups of sources that are enough for a result.

import ./baselines { Baseline }
import ./group_lists { GroupList }
import ./label_sets
import ./minimal_sets { are_smallest_first, covers, minimal, none_contains_another, split_by_cover }

// Each of the groups is enough for a result, but some may contain others. The baseline says when to
// drop those.
pub type Family<Label: Key + Copy + Owned> {
  // Some labels that every group has. They're left out of the list, so that a product doesn't copy
  // or compare them.
  common: Set<Label>,
  list: GroupList<Label>,
  baseline: Baseline,
}

pub data TooManyGroups { max_groups: Size }

TooManyGroups is Shown {
  fn text(self) -> Text {
    "finding the sufficient groups takes more than max_groups ({@max_groups})"
  }
}

fn check_limit(count: i128, max_groups: Size?) fails TooManyGroups {
  if max_groups is some(limit) and count > limit { fail TooManyGroups { max_groups: limit } }
}

pub fn Family.of(take groups: List<Set<Label>>) -> Family<Label> {
  claim every set: Set<Label> { result.is_met_by(set) == covers(old groups, set) }
  claim result.size() <= (old groups).size

  Family.reduced(Set(), minimal(groups))
}

fn Family.reduced(take common: Set<Label>, take groups: List<Set<Label>>) -> Family<Label> {
  list = GroupList.of(groups)
  Family { baseline: Baseline.new(list.groups.size, list.weight), common, list }
}

// Returns how many groups it holds, including those that contain another.
pub fn Family.size(self) -> Size { @list.groups.size }

// Returns the groups that contain no other, with the smallest first.
pub fn Family.into_minimal(take self, max_groups: Size?) -> List<Set<Label>> fails TooManyGroups {
  claim if succeeds {
    every set: Set<Label> { covers(result, set) == (old self).is_met_by(set) }
  }

  claim if succeeds { none_contains_another(result) and are_smallest_first(result) }
  claim if succeeds {
    result.size <= (old self).size()
  } else {
    is_over((old self).size(), max_groups)
  }

  @spread_common()
  groups = minimal(@list.into_groups())
  check_limit(groups.size, max_groups)
  groups
}

pub fn Family.plus(take self, take other: Family<Label>, max_groups: Size?) -> Family<Label>
    fails TooManyGroups {
  claim if succeeds {
    every set: Set<Label> {
      result.is_met_by(set) == ((old self).is_met_by(set) or (old other).is_met_by(set))
    }
  }

  spec most = (old self).size() + (old other).size()
  claim if succeeds { result.size() <= most } else { is_over(most, max_groups) }

  var larger = self, smaller = other
  if larger.size() < smaller.size() { swap(edit larger, edit smaller) }
  larger.spread_common()
  smaller.spread_common()
  larger.list.append(take smaller.list)
  larger.baseline.allow_for_sum(smaller.baseline)
  if not larger.baseline.is_doubled_in_size(larger.size()) { return larger }

  // A sum can reach twice the limit without being reduced. Allowing that many here too means that
  // reducing it sooner never gets it refused.
  family = Family.of(larger.list.into_groups())
  check_limit(family.size().ceil_div(2), max_groups)
  family
}

pub fn Family.times(take self, take other: Family<Label>, max_groups: Size?) -> Family<Label>
    fails TooManyGroups {
  claim if succeeds {
    every set: Set<Label> {
      result.is_met_by(set) == ((old self).is_met_by(set) and (old other).is_met_by(set))
    }
  }

  spec most = max((old self).size(), 1) * max((old other).size(), 1)
  claim if succeeds { result.size() <= most } else { is_over(most, max_groups) }

  // A side that comes down to one group makes no pairs. The smaller is tried first, so that such a
  // factor doesn't cost a pass over a long sum.
  var larger = self, smaller = other
  if larger.size() < smaller.size() { swap(edit larger, edit smaller) }
  var rights = minimal(smaller.list.into_groups())
  if rights.size == 1 {
    return larger.with_group(label_sets.union(take smaller.common, rights.remove(0)))
  }

  var lefts = minimal(larger.list.into_groups())
  if lefts.size == 1 {
    group = label_sets.union(take larger.common, lefts.remove(0))
    return Family.reduced(take smaller.common, rights).with_group(group)
  }

  check_limit(max(lefts.size, rights.size), max_groups)
  lefts = factor_out(lefts, edit larger.common)
  rights = factor_out(rights, edit smaller.common)

  // A group that's enough for both sides needs no partner. So a sum that's joined to itself, or to
  // one that's nearly the same, doesn't make every pair only to drop it.
  (left, right) =
    split_by_cover(each_without(lefts, smaller.common), each_without(rights, larger.common))
  proof no_more_than_all_pairs(
    left.covered.size,
    left.others.size,
    right.covered.size,
    right.others.size,
    max((old self).size(), (old other).size()),
    min((old self).size(), (old other).size()),
  )
  check_limit(i128(left.others.size) * right.others.size, max_groups)
  pairs = unions_of_pairs(left.others, right.others)
  groups = minimal(left.covered + right.covered + pairs)
  check_limit(groups.size, max_groups)
  Family.reduced(label_sets.union(take larger.common, take smaller.common), groups)
}

// Moves the labels that every group has to the common ones.
fn factor_out<Label: Key + Copy + Owned>(
  take groups: List<Set<Label>>,
  edit common: Set<Label>,
) -> List<Set<Label>> {
  claim every set: Set<Label> {
    (set.has_all(common) and covers(result, set))
      == (set.has_all(old common) and covers(old groups, set))
  }

  claim result.size == (old groups).size

  shared = label_sets.in_all(groups)
  common.add_all(shared)
  each_without(groups, shared)
}

// Moves the common labels into each group.
fn Family.spread_common(edit self) {
  claim every set: Set<Label> { covers(@list.groups, set) == (old self).is_met_by(set) }
  claim @common.is_empty() and @size() == (old self).size()

  if @common.is_empty() { return }
  @baseline.allow_for_copies(@list.copies_for(@common))
  @list.add_to_each(replace(edit @common, Set()))
}

// Multiplies by a single group.
fn Family.with_group(take self, take labels: Set<Label>) -> Family<Label> {
  claim every set: Set<Label> {
    result.is_met_by(set) == ((old self).is_met_by(set) and set.has_all(old labels))
  }

  claim result.size() <= (old self).size()

  label_sets.remove_all(edit labels, @common)

  // Groups that are about to get the same labels only differ in their others. So the ones that will
  // contain another can be dropped before the labels are copied into them.
  if @size() > 1 and @baseline.is_doubled_in_weight(@list.weight + @list.copies_for(labels)) {
    groups = replace(edit @list, GroupList.of([])).into_groups()
    @list = GroupList.of(minimal(each_without(groups, labels)))
    @baseline.restart_after_product(@size(), @list.weight + @list.copies_for(labels))
  }

  @list.add_to_each(labels)
  self
}

fn each_without<Label: Key + Copy + Owned>(
  take groups: List<Set<Label>>,
  labels: Set<Label>,
) -> List<Set<Label>> {
  claim every set: Set<Label> {
    if set.has_all(labels) { covers(result, set) == covers(old groups, set) }
  }

  claim result.size == (old groups).size

  if labels.is_empty() { return groups }
  for edit group in groups { label_sets.remove_all(edit group, labels) }
  groups
}

fn each_with<Label: Key + Copy + Owned>(
  take groups: List<Set<Label>>,
  take labels: Set<Label>,
) -> List<Set<Label>> {
  claim every set: Set<Label> {
    covers(result, set) == (covers(old groups, set) and set.has_all(old labels))
  }

  claim result.size == (old groups).size

  var list = GroupList.of(groups)
  list.add_to_each(labels)
  list.into_groups()
}

fn unions_of_pairs<Label: Key + Copy + Owned>(
  take lefts: List<Set<Label>>,
  take rights: List<Set<Label>>,
) -> List<Set<Label>> {
  claim every set: Set<Label> {
    covers(result, set) == (covers(old lefts, set) and covers(old rights, set))
  }

  claim result.size == (old lefts).size * (old rights).size

  if rights.size == 1 { return each_with(lefts, rights.remove(0)) }
  if lefts.size == 1 { return each_with(rights, lefts.remove(0)) }

  var unions = List<Set<Label>>()
  for left in lefts {
    for right in rights { unions.push(left.union(right)) }
  }

  unions
}

// Whether the set has all of some group.
pub spec fn Family.is_met_by(self, set: Set<Label>) -> Bool {
  set.has_all(@common) and covers(@list.groups, set)
}

pub spec fn is_over(count: Int, max_groups: Size?) -> Bool {
  max_groups is some(limit) and count > limit
}

// Keeping the covered groups and pairing the others makes no more than pairing them all would.
proof fn no_more_than_all_pairs(
  left_covered: Int,
  left_others: Int,
  right_covered: Int,
  right_others: Int,
  left_size: Int,
  right_size: Int,
) {
  require left_covered >= 0,
    left_others >= 0,
    left_covered + left_others <= left_size,
    left_size != 1
  require right_covered >= 0,
    right_others >= 0,
    right_covered + right_others <= right_size,
    right_size != 1
  claim left_covered + right_covered + left_others * right_others
    <= max(left_size, 1) * max(right_size, 1)
}
