type Color = red | green | blue | black | white
type Change = append(List<List<Color>>) | add_to_each(List<Color>)

test "it agrees with adding the labels to every group" (changes: List<Change>) {
  var list = GroupList<Color>.of([]), model = List<List<Color>>()
  for change in changes {
    match change {
      :append(groups) => {
        list.append(GroupList.of(groups.map(colors => Set.of(colors))))
        model += groups
      }
      :add_to_each(colors) => {
        list.add_to_each(Set.of(colors))
        model = model.map(group => Set.of(group + colors).keys())
      }
    }

    expect list.groups == model.map(colors => Set.of(colors))
    expect list.weight == F64(list.groups.sum(group => group.size))
  }
}
