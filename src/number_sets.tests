// Numbers at the edges of words and blocks.
const edges: List<Size> = [0, 1, 63, 64, block_size - 1, block_size, block_size + 1, 5 * block_size]

fn numbers_of(choices: [u8]) -> List<Size> { choices.map(choice => edges[choice % edges.size]) }

fn set_of(numbers: [Size]) -> NumberSet {
  var set = NumberSet.empty()
  for number in numbers { set = set.union(NumberSet.only(number)) }
  set
}

test "a union has the numbers of either set, and an intersection those of both" (
  lefts: List<u8>,
  rights: List<u8>,
) {
  (left, right) = (numbers_of(lefts), numbers_of(rights))
  (a, b) = (set_of(left), set_of(right))
  (either, both) = (a.union(b), a.intersection(b))
  for number in edges {
    expect either.has(number) == (left.has(number) or right.has(number))
    expect both.has(number) == (left.has(number) and right.has(number))

    // The blocks that they share with the results weren't changed.
    expect a.has(number) == left.has(number) and b.has(number) == right.has(number)
  }
}
