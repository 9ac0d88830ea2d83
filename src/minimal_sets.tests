type Color = red | green | blue | black | white

test "a set is kept once if it contains no other, and otherwise dropped" (
  lists: List<List<Color>>,
) {
  sets = lists.map(colors => Set.of(colors))
  kept = minimal(sets)
  expect kept.all(set => sets.has(set))
  expect kept.map(set => set.size).is_sorted()
  for set in sets {
    is_minimal = sets.all(other => other == set or not set.has_all(other))
    expect kept.count(each => each == set) == if is_minimal { 1 } else { 0 }
  }
}
