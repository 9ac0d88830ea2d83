import /tests/labels { Forgetful }

fn of_labels<Label: Key + Copy + Owned>(labels: [Label]) -> Excerpt<Label> {
  Excerpt {
    steps: labels.map(label => Step.source(label)),
    results: List.filled_by(labels.size, at => Size(at)),
  }
}

test "every kind of step reads back" {
  excerpt = Excerpt<Text> {
    steps: [:zero, :one, :source("a"), :sum(2, 1), :source("b"), :product(4, 3)],
    results: [5, 0, 5],
  }

  expect decode<Text>(encode(excerpt)) == excerpt
}

test "labels read back, unless two are the same" (labels: List<(Text, Int?)>) {
  saved = encode(of_labels(labels))
  if Set.of(labels).size == labels.size {
    expect decode<(Text, Int?)>(saved) == of_labels(labels)
  } else {
    expect decode<(Text, Int?)>(saved) fails :labels_dont_fit
  }
}

test "labels are read as another type only if they all fit it" {
  expect decode<u8>(encode(of_labels([1, 255]))) == of_labels<u8>([1, 255])
  expect decode<u8>(encode(of_labels([1, 256]))) fails :labels_dont_fit
  expect decode<Text>(encode(of_labels([1]))) fails :labels_dont_fit
}

data Row is Bytes { file: Text, line: Int }
data File { file: Text }

File is Bytes { removed = ["line"] }

test "two labels that would be read as the same don't fit" {
  rows = [Row { file: "a", line: 1 }, Row { file: "b", line: 1 }, Row { file: "a", line: 2 }]
  files = [File { file: "a" }, File { file: "b" }]
  expect decode<File>(encode(of_labels(rows[..2]))) == of_labels(files)
  expect decode<File>(encode(of_labels(rows))) fails :labels_dont_fit
}

test "a label isn't saved if it would load as another" {
  expect encode(of_labels([Forgetful { file: "a", line: 7 }])) fails UnsavableLabel {}
}

type Nested = leaf | around(Nested)

Nested is Bytes

test "a label is saved as deep as it can be read, and no deeper" {
  var label = Nested.leaf
  for _ in 0..255 { label = :around(label) }
  expect decode<Nested>(encode(of_labels([label]))) == of_labels([label])
  expect encode(of_labels([Nested.around(label)])) fails UnsavableLabel {}
}

// These are written like a Body, but have none of its rules.
data ForgedExcerpt { steps: List<Step<List<u8>>>, results: List<Int> = [] }
data ForgedBody is Bytes { excerpt: ForgedExcerpt }

fn forged(take steps: List<Step<List<u8>>>, take results: List<Int>) -> List<u8> {
  frames.around(bytes.encode(ForgedBody { excerpt: ForgedExcerpt { steps, results } }))
}

test "a body that passes the check is refused if it points at no earlier step" {
  expect decode<Int>(forged([:one, :sum(0, 0)], [1])).results == [1]
  for at in [1, 2, 1 << 56] {
    expect decode<Int>(forged([:one, :sum(at, 0), :one], [1])) fails :not_a_save
    expect decode<Int>(forged([:one, :product(0, at), :one], [1])) fails :not_a_save
  }

  expect decode<Int>(forged([:one], [each(-1, 1, Int.max_value())])) fails :not_a_save
  expect decode<Int>(frames.around(each("", "hello"))) fails :not_a_save
}

test "a forged label that's too deep to read doesn't fit" {
  level = bytes.number_of_name("around").le_bytes()
  written = List.filled(100_000, concat([[193], level])).flat_map(piece => piece)
  expect decode<Nested>(forged([:source(written)], [0])) fails :labels_dont_fit
}
