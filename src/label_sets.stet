// Builds the sets of labels that the questions about sources return.

pub fn set_of<Label: Key + Copy + Owned>(label: Label) -> Set<Label> {
  claim every other: Label { result.has(other) == (other == label) }

  var set = Set<Label>()
  set.add(label)
  set
}

// Grows the larger set in place, so that a long product takes linear time whichever way it leans.
pub fn union<Label: Key + Copy + Owned>(take a: Set<Label>, take b: Set<Label>) -> Set<Label> {
  claim every label: Label {
    result.has(label) == ((old a).has(label) or (old b).has(label))
  }

  if a.size >= b.size { a.union(b) } else { b.union(a) }
}

// Only visits the smaller of the two sets.
pub fn remove_all<Label: Key + Copy + Owned>(edit set: Set<Label>, labels: Set<Label>) {
  claim every label: Label {
    set.has(label) == ((old set).has(label) and not labels.has(label))
  }

  if set.size <= labels.size {
    set.remove_all(labels)
  } else {
    for label in labels { set.swap_remove(label) }
  }
}

// Returns the labels that are in all the sets, or no labels if there are no sets.
pub fn in_all<Label: Key + Copy + Owned>(sets: [Set<Label>]) -> Set<Label> {
  claim every set in sets { set.has_all(result) }

  first = sets.first() else return Set()
  first.filter(label => sets.all(set => set.has(label)))
}
