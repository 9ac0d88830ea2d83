// The most values that evaluating the tag holds at once.
fn Graph.most_values_held(self, tag: Tag) -> Int {
  var uses = @count_uses([tag]), held = Map<Tag, Bool>(), most = 0
  for part in @evaluation_order([tag], uses) {
    if @nodes.key_at(part.index) is :sum(a, b) | :product(a, b) {
      _ = use_value(edit held, edit uses, a)
      _ = use_value(edit held, edit uses, b)
    }

    held[part] = true
    most = max(most, held.size)
  }

  most
}

test "a sum of rows that share a part holds only a few values, whichever way it leans" {
  var graph = Graph<Int>.new()
  settings = List.filled_by(1000, setting => graph.source(-1 - setting))
  common = graph.product(settings)
  rows = List.filled_by(1000, row => graph.source(row))
  joined = rows.map(row => graph.times(row, common))

  left_leaning = graph.sum(joined)
  var right_leaning = Tag.zero()
  for row in joined { right_leaning = graph.plus(row, right_leaning) }
  expect graph.most_values_held(each(left_leaning, right_leaning)) <= 3
}

test "a sum over the stages of a running product holds only a few values" {
  var graph = Graph<Int>.new(), running = Tag.one(), outputs = List<Tag>()
  report = graph.source(-1)
  for stage in 0..1000 {
    inputs = [running, graph.source(2 * stage), graph.source(2 * stage + 1)]
    running = graph.product(inputs)
    outputs.push(graph.times(running, report))
  }

  at_any_stage = graph.sum(outputs)
  expect graph.most_values_held(at_any_stage) <= 4
}
