type Color = red | green | blue | black | white

test "it agrees with a look at every stored set" (stored: List<List<Color>>, wanted: List<Color>) {
  var index = SubsetIndex<Color>.new()
  expect not index.has_subset_of(Set.of(wanted))
  for done, colors in stored {
    index.add(Set.of(colors))
    expected = stored[..=done].any(each => each.all(color => wanted.has(color)))
    expect index.has_subset_of(Set.of(wanted)) == expected
  }
}

test "the order of a set's labels doesn't matter" {
  var index = SubsetIndex<Color>.new()
  index.add(Set<Color>.of([:red, :green]))
  expect index.has_subset_of(Set<Color>.of([:green, :blue, :red]))
  expect not index.has_subset_of(Set<Color>.of([:red, :blue]))
}

test "the same labels in another order add no node" (colors: List<Color>, turn: u8) {
  var index = SubsetIndex<Color>.new()
  index.add(Set.of(colors))
  cut = Int(turn) % (colors.size + 1)
  index.add(Set.of(colors[..cut] + colors[cut..].reversed()))
  expect index.nodes.size == 1 + Set.of(colors).size
}
