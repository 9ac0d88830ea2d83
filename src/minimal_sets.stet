// Finds the sets in a list that contain another.

import ./subset_index { SubsetIndex }

// Returns the sets that contain no other, once each, with the smallest first.
pub fn minimal<Label: Key + Copy + Owned>(take sets: List<Set<Label>>) -> List<Set<Label>> {
  claim every other: Set<Label> { covers(result, other) == covers(old sets, other) }
  claim none_contains_another(result) and are_smallest_first(result)
  claim result.size <= (old sets).size

  if sets.size <= 1 { return sets }

  // In this order, a set comes after any that it contains.
  sets.sort_by_int(set => set.size)
  spec sorted = sets

  last = sets.size - 1
  var kept = List<Set<Label>>(), index = SubsetIndex<Label>.new()
  for done, set in take sets {
    invariant every other: Set<Label> { done > last or index.covers(other) == covers(kept, other) }
    invariant every other: Set<Label> { covers(kept, other) == covers(sorted[..done], other) }
    invariant kept.size <= done
    invariant none_contains_another(kept) and are_smallest_first(kept)
    invariant every smaller in kept {
      every later in sorted[done..] { smaller.size <= later.size }
    }

    if index.has_subset_of(set) { continue }
    prove every smaller in kept { not smaller.has_all(set) } by { no_room_for_more(smaller, set) }

    // Nothing is compared with the last set, which may be far larger than all the others.
    if done < last { index.add(set) }
    kept.push(set)
  }

  kept
}

pub data Split<Label: Key + Copy + Owned> { covered: List<Set<Label>>, others: List<Set<Label>> }

// Separates each list's sets that contain one of the other list's from those that don't.
pub fn split_by_cover<Label: Key + Copy + Owned>(
  take lefts: List<Set<Label>>,
  take rights: List<Set<Label>>,
) -> (Split<Label>, Split<Label>) {
  claim result.0.is_split_of(old lefts) and result.1.is_split_of(old rights)
  claim every other: Set<Label> {
    if covers(result.0.covered, other) or covers(result.1.covered, other) {
      covers(old lefts, other) and covers(old rights, other)
    }
  }

  left_index = index_for(lefts, rights)
  right_index = index_for(rights, lefts)
  (split_covered(lefts, left_index), split_covered(rights, right_index))
}

// Indexes the subsets that are small enough to be inside one of the sets.
fn index_for<Label: Key + Copy + Owned>(
  sets: [Set<Label>],
  subsets: [Set<Label>],
) -> SubsetIndex<Label> {
  claim every other: Set<Label> {
    if result.covers(other) { covers(subsets, other) }
  }

  largest = sets.max_by(set => set.size)?.size else 0
  var index = SubsetIndex<Label>.new()
  for subset in subsets {
    if subset.size <= largest { index.add(subset) }
  }

  index
}

fn split_covered<Label: Key + Copy + Owned>(
  take sets: List<Set<Label>>,
  index: SubsetIndex<Label>,
) -> Split<Label> {
  claim result.is_split_of(old sets)
  claim every other: Set<Label> {
    if covers(result.covered, other) { index.covers(other) }
  }

  spec all = sets
  var split = Split<Label> { covered: [], others: [] }
  for done, set in take sets {
    invariant split.is_split_of(all[..done])

    if index.has_subset_of(set) { split.covered.push(set) } else { split.others.push(set) }
  }

  split
}

pub spec fn Split.is_split_of(self, sets: [Set<Label>]) -> Bool {
  @covered.size + @others.size == sets.size and every other: Set<Label> {
    covers(sets, other) == (covers(@covered, other) or covers(@others, other))
  }
}

// Whether one of the sets is inside the other set.
pub spec fn covers<Label: Key + Copy + Owned>(sets: [Set<Label>], other: Set<Label>) -> Bool {
  any set in sets { other.has_all(set) }
}

pub spec fn none_contains_another<Label: Key + Copy + Owned>(sets: [Set<Label>]) -> Bool {
  every i in 0..sets.size {
    every j in 0..sets.size { i == j or not sets[i].has_all(sets[j]) }
  }
}

pub spec fn are_smallest_first<Label: Key + Copy + Owned>(sets: [Set<Label>]) -> Bool {
  every j in 0..sets.size {
    every i in 0..j { sets[i].size <= sets[j].size }
  }
}

// A set that contains one at least as large has nothing else.
proof fn no_room_for_more<Label: Key + Copy + Owned>(outer: Set<Label>, inner: Set<Label>) {
  claim if outer.has_all(inner) and outer.size <= inner.size { inner.has_all(outer) }

  if outer.has_all(inner) { pigeonhole(inner.keys(), label => label, outer.keys()) }
}
