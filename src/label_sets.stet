// Builds the sets of labels that the questions about sources return.

pub fn set_of<Label: Key + Copy + Owned>(label: Label) -> Set<Label> {
  claim every other: Label { result.has(other) == (other == label) }

  var set = Set<Label>()
  set.add(label)
  set
}

// Grows the larger set in place, so that a long product takes linear time whichever way it leans.
pub fn union<Label: Key + Copy + Owned>(take a: Set<Label>, take b: Set<Label>) -> Set<Label> {
  claim every label: Label {
    result.has(label) == ((old a).has(label) or (old b).has(label))
  }

  if a.size >= b.size { a.union(b) } else { b.union(a) }
}
