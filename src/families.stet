// Adds and multiplies the groups of sources that are enough for a result.

import ./baselines { Baseline }
import ./group_lists { GroupList }
import ./label_sets
import ./minimal_sets { are_smallest_first, covers, minimal, none_contains_another, split_by_cover }

// Each of the groups is enough for a result, but some may contain others. The baseline says when to
// drop those.
pub type Family<Label: Key + Copy + Owned> {
  // Some labels that every group has. They're left out of the list, so that a product doesn't copy
  // or compare them.
  common: Set<Label>,
  list: GroupList<Label>,
  baseline: Baseline,
}

pub data TooManyGroups { max_groups: Size }

TooManyGroups is Shown {
  fn text(self) -> Text {
    "finding the sufficient groups takes more than max_groups ({@max_groups})"
  }
}

fn check_limit(count: i128, max_groups: Size?) fails TooManyGroups {
  if max_groups is some(limit) and count > limit { fail TooManyGroups { max_groups: limit } }
}

fn minimal_within<Label: Key + Copy + Owned>(
  take groups: List<Set<Label>>,
  max_groups: Size?,
) -> List<Set<Label>> fails TooManyGroups {
  kept = minimal(groups)
  check_limit(kept.size, max_groups)
  kept
}

pub fn Family.of(take groups: List<Set<Label>>) -> Family<Label> {
  claim every set: Set<Label> { result.is_met_by(set) == covers(old groups, set) }
  claim result.size() <= (old groups).size

  Reduced { common: Set(), groups: minimal(groups) }.into_family()
}

// Returns how many groups it holds, including those that contain another.
pub fn Family.size(self) -> Size { @list.groups.size }

// Returns the groups that contain no other, with the smallest first.
pub fn Family.into_minimal(take self, max_groups: Size?) -> List<Set<Label>> fails TooManyGroups {
  claim if succeeds {
    every set: Set<Label> { covers(result, set) == (old self).is_met_by(set) }
  }

  claim if succeeds { none_contains_another(result) and are_smallest_first(result) }
  claim if succeeds {
    result.size <= (old self).size()
  } else {
    is_over((old self).size(), max_groups)
  }

  @spread_common()
  minimal_within(@list.into_groups(), max_groups)
}

pub fn Family.plus(take self, take other: Family<Label>, max_groups: Size?) -> Family<Label>
    fails TooManyGroups {
  claim if succeeds {
    every set: Set<Label> {
      result.is_met_by(set) == ((old self).is_met_by(set) or (old other).is_met_by(set))
    }
  }

  spec most = (old self).size() + (old other).size()
  claim if succeeds { result.size() <= most } else { is_over(most, max_groups) }

  var larger = self, smaller = other
  if larger.size() < smaller.size() { swap(edit larger, edit smaller) }
  larger.spread_common()
  smaller.spread_common()
  larger.list.append(take smaller.list)
  larger.baseline.allow_for_sum(smaller.baseline)
  if not larger.baseline.is_doubled_in_size(larger.size()) { return larger }

  // A sum can reach twice the limit without being reduced. Allowing that many here too means that
  // reducing it sooner never gets it refused.
  family = Family.of(larger.list.into_groups())
  check_limit(family.size().ceil_div(2), max_groups)
  family
}

pub fn Family.times(take self, take other: Family<Label>, max_groups: Size?) -> Family<Label>
    fails TooManyGroups {
  claim if succeeds {
    every set: Set<Label> {
      result.is_met_by(set) == ((old self).is_met_by(set) and (old other).is_met_by(set))
    }
  }

  spec most = max((old self).size(), 1) * max((old other).size(), 1)
  claim if succeeds { result.size() <= most } else { is_over(most, max_groups) }

  // A side that comes down to one group makes no pairs. The smaller is tried first, so that such a
  // factor doesn't cost a pass over a long sum.
  if @size() < other.size() { swap(edit self, edit other) }
  smaller = other.into_reduced()
  if smaller.groups.size == 1 { return @with_group(smaller.into_only_group()) }

  larger = @into_reduced()
  if larger.groups.size == 1 {
    return smaller.into_family().with_group(larger.into_only_group())
  }

  larger.times(smaller, max_groups).into_family()
}

// Moves the common labels into each group.
fn Family.spread_common(edit self) {
  claim every set: Set<Label> { covers(@list.groups, set) == (old self).is_met_by(set) }
  claim @common.is_empty() and @size() == (old self).size()

  if @common.is_empty() { return }
  @baseline.allow_for_copies(@list.copies_for(@common))
  @list.add_to_each(replace(edit @common, Set()))
}

// Multiplies by a single group.
fn Family.with_group(take self, take labels: Set<Label>) -> Family<Label> {
  claim every set: Set<Label> {
    result.is_met_by(set) == ((old self).is_met_by(set) and set.has_all(old labels))
  }

  claim result.size() <= (old self).size()

  label_sets.remove_all(edit labels, @common)

  // Groups that are about to get the same labels only differ in their others. So the ones that will
  // contain another can be dropped before the labels are copied into them.
  if @size() > 1 and @baseline.is_doubled_in_weight(@list.weight + @list.copies_for(labels)) {
    var groups = replace(edit @list, GroupList.of([])).into_groups()
    remove_from_each(edit groups, labels)
    @list = GroupList.of(minimal(groups))
    @baseline.restart_after_product(@size(), @list.weight + @list.copies_for(labels))
  }

  @list.add_to_each(labels)
  self
}

// A family whose groups contain no other, as each side of a product is before they're paired.
data Reduced<Label: Key + Copy + Owned> { common: Set<Label>, groups: List<Set<Label>> }

fn Family.into_reduced(take self) -> Reduced<Label> {
  Reduced { common: take @common, groups: minimal(@list.into_groups()) }
}

fn Reduced.into_family(take self) -> Family<Label> {
  list = GroupList.of(take @groups)
  Family { baseline: Baseline.new(list.groups.size, list.weight), common: take @common, list }
}

fn Reduced.into_only_group(take self) -> Set<Label> {
  proved require @groups.size == 1

  label_sets.union(take @common, @groups.remove(0))
}

// Sets aside the labels that all of either side's groups have, and only joins what's left.
fn Reduced.times(take self, take other: Reduced<Label>, max_groups: Size?) -> Reduced<Label>
    fails TooManyGroups {
  proved require @groups.size != 1 and other.groups.size != 1

  check_limit(max(@groups.size, other.groups.size), max_groups)
  @factor_out()
  other.factor_out()
  remove_from_each(edit @groups, other.common)
  remove_from_each(edit other.groups, @common)
  groups = join(take @groups, take other.groups, max_groups)
  Reduced { common: label_sets.union(take @common, take other.common), groups }
}

// Moves the labels that every group has to the common ones.
fn Reduced.factor_out(edit self) {
  claim every set: Set<Label> {
    (set.has_all(@common) and covers(@groups, set))
      == (set.has_all(old @common) and covers(old @groups, set))
  }

  claim @groups.size == (old @groups).size

  shared = label_sets.in_all(@groups)
  @common.add_all(shared)
  remove_from_each(edit @groups, shared)
}

// Returns the smallest groups that are enough for both lists.
fn join<Label: Key + Copy + Owned>(
  take lefts: List<Set<Label>>,
  take rights: List<Set<Label>>,
  max_groups: Size?,
) -> List<Set<Label>> fails TooManyGroups {
  proved require lefts.size != 1 and rights.size != 1
  claim if succeeds {
    every set: Set<Label> {
      covers(result, set) == (covers(old lefts, set) and covers(old rights, set))
    }
  }

  spec most = max((old lefts).size, 1) * max((old rights).size, 1)
  claim if succeeds { result.size <= most } else { is_over(most, max_groups) }

  // A group that's enough for both sides needs no partner. So a sum that's joined to itself, or to
  // one that's nearly the same, doesn't make every pair only to drop it.
  (left_split, right_split) = split_by_cover(lefts, rights)

  // This is why neither list may have just one group.
  proof no_more_than_all_pairs(
    left_split.covered.size,
    left_split.others.size,
    right_split.covered.size,
    right_split.others.size,
    (old lefts).size,
    (old rights).size,
  )

  check_limit(i128(left_split.others.size) * right_split.others.size, max_groups)
  pairs = unions_of_pairs(left_split.others, right_split.others)
  minimal_within(left_split.covered + right_split.covered + pairs, max_groups)
}

fn remove_from_each<Label: Key + Copy + Owned>(edit groups: List<Set<Label>>, labels: Set<Label>) {
  claim every set: Set<Label> {
    if set.has_all(labels) { covers(groups, set) == covers(old groups, set) }
  }

  claim groups.size == (old groups).size

  if labels.is_empty() { return }
  for edit group in groups { label_sets.remove_all(edit group, labels) }
}

fn each_with<Label: Key + Copy + Owned>(
  take groups: List<Set<Label>>,
  take labels: Set<Label>,
) -> List<Set<Label>> {
  claim every set: Set<Label> {
    covers(result, set) == (covers(old groups, set) and set.has_all(old labels))
  }

  claim result.size == (old groups).size

  var list = GroupList.of(groups)
  list.add_to_each(labels)
  list.into_groups()
}

fn unions_of_pairs<Label: Key + Copy + Owned>(
  take lefts: List<Set<Label>>,
  take rights: List<Set<Label>>,
) -> List<Set<Label>> {
  claim every set: Set<Label> {
    covers(result, set) == (covers(old lefts, set) and covers(old rights, set))
  }

  claim result.size == (old lefts).size * (old rights).size

  if rights.size == 1 { return each_with(lefts, rights.remove(0)) }
  if lefts.size == 1 { return each_with(rights, lefts.remove(0)) }

  var unions = List<Set<Label>>()
  for left in lefts {
    for right in rights { unions.push(left.union(right)) }
  }

  unions
}

// Whether the set has all of some group.
pub spec fn Family.is_met_by(self, set: Set<Label>) -> Bool {
  set.has_all(@common) and covers(@list.groups, set)
}

pub spec fn is_over(count: Int, max_groups: Size?) -> Bool {
  max_groups is some(limit) and count > limit
}

// Keeping the covered groups and pairing the others makes no more than pairing them all would.
proof fn no_more_than_all_pairs(
  left_covered: Int,
  left_others: Int,
  right_covered: Int,
  right_others: Int,
  left_size: Int,
  right_size: Int,
) {
  require left_covered >= 0,
    left_others >= 0,
    left_covered + left_others <= left_size,
    left_size != 1
  require right_covered >= 0,
    right_others >= 0,
    right_covered + right_others <= right_size,
    right_size != 1
  claim left_covered + right_covered + left_others * right_others
    <= max(left_size, 1) * max(right_size, 1)
}
