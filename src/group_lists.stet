// A list of groups that can be given the same labels again and again, and only visits the groups
// that are new since the last time.

import ./label_sets
import ./minimal_sets { covers }

pub type GroupList<Label: Key + Copy + Owned> {
  pub readonly groups: List<Set<Label>>,

  // How many labels the groups hold between them. It only decides when to reduce, so it may round.
  pub readonly weight: F64,

  // How many groups, from the first, have been given each label.
  given: Map<Label, Size>,
}
  claim every label, count in @given {
    count <= @groups.size and every at in 0..count { @groups[at].has(label) }
  }

pub fn GroupList.of(take groups: List<Set<Label>>) -> GroupList<Label> {
  claim identical(result.groups, old groups)

  GroupList { weight: groups.sum(group => F64(group.size)), groups, given: Map() }
}

pub fn GroupList.into_groups(take self) -> List<Set<Label>> { take @groups }

pub fn GroupList.append(edit self, take other: GroupList<Label>) {
  claim identical(@groups, old @groups + (old other).groups)

  @weight += other.weight
  @groups.append(other.into_groups())
}

// Returns how many labels `add_to_each` would copy, at most.
pub fn GroupList.copies_for(self, labels: Set<Label>) -> F64 {
  F64(@groups.size - @given_all(labels)) * F64(labels.size)
}

// Adds the labels to every group in place, so that a long product takes linear time.
pub fn GroupList.add_to_each(edit self, take labels: Set<Label>) {
  claim every set: Set<Label> {
    covers(@groups, set) == (covers(old @groups, set) and set.has_all(old labels))
  }

  claim @groups.size == (old @groups).size

  if @groups.size == 1 {
    self = GroupList.of([label_sets.union(@groups.remove(0), labels)])
    return
  }

  for at in @given_all(labels)..@groups.size {
    size_before = @groups[at].size
    @groups[at].add_all(labels)
    @weight += F64(@groups[at].size - size_before)
  }

  for label in labels { @given[label] = @groups.size }
}

// Returns how many groups, from the first, have been given all the labels.
fn GroupList.given_all(self, labels: Set<Label>) -> Size {
  claim result <= @groups.size and every at in 0..result { @groups[at].has_all(labels) }

  var count: Size = @groups.size
  for label in labels {
    invariant every each in labels {
      _rest.has(each) or (@given.get(each) is some(given) and count <= given)
    }

    count = min(count, @given.get(label) else return 0)
  }

  count
}
