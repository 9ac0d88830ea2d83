import ./tests/joins { Joins, join, run_joins }
import ./tests/pipelines { pick }

// The most values that evaluating the tag holds at once.
fn Graph.most_values_held(self, tag: Tag) -> Int {
  var uses = @count_uses([tag.part]), held = Map<Part, Bool>(), most = 0
  for part in @evaluation_order([tag.part], uses) {
    if @nodes.key_at(part.index) is :sum(a, b) | :product(a, b) {
      _ = use_value(edit held, edit uses, a)
      _ = use_value(edit held, edit uses, b)
    }

    held[part] = true
    most = max(most, held.size)
  }

  most
}

test "a sum of rows that share a part holds only a few values, whichever way it leans" {
  var graph = Graph<Int>.new()
  settings = List.filled_by(1000, setting => graph.source(-1 - setting))
  common = graph.product(settings)
  rows = List.filled_by(1000, row => graph.source(row))
  joined = rows.map(row => graph.times(row, common))

  left_leaning = graph.sum(joined)
  var right_leaning = Tag.zero()
  for row in joined { right_leaning = graph.plus(row, right_leaning) }
  expect graph.most_values_held(each(left_leaning, right_leaning)) <= 3
}

test "a sum over the stages of a running product holds only a few values" {
  var graph = Graph<Int>.new(), running = Tag.one(), outputs = List<Tag>()
  report = graph.source(-1)
  for stage in 0..1000 {
    inputs = [running, graph.source(2 * stage), graph.source(2 * stage + 1)]
    running = graph.product(inputs)
    outputs.push(graph.times(running, report))
  }

  at_any_stage = graph.sum(outputs)
  expect graph.most_values_held(at_any_stage) <= 4
}

// The body of a pipeline's loop. It hands two of its values to the next stage, and outputs one.
data Stage { joins: Joins<8>, carried: [u8; 2], output: u8 }

// Each stage also gets two new sources, and one that all stages share.
fn outputs_of(edit graph: Graph<Int>, stage: Stage, count: Int) -> List<Tag> {
  var carried = [graph.source(-1), graph.source(-2)], outputs = List<Tag>()
  for at in 0..count {
    sources: List<Tag> = [graph.source(-3), graph.source(2 * at), graph.source(2 * at + 1)]
    tags = run_joins(edit graph, sources + carried, stage.joins)
    carried = [pick(tags, stage.carried[0]), pick(tags, stage.carried[1])]
    outputs.push(pick(tags, stage.output))
  }

  outputs
}

test "the values held don't grow with the number of stages" (
  stage: Stage,
  is_product: Bool,
  leans_left: Bool,
) {
  var graph = Graph<Int>.new(), total = Tag.one()
  for output in outputs_of(edit graph, stage, 200) {
    (a, b) = if leans_left { (total, output) } else { (output, total) }
    total = join(edit graph, is_product, a, b)
  }

  // A stage has five inputs. This leaves room for all the values of two stages.
  expect graph.most_values_held(total) <= 2 * (5 + stage.joins.size)
}

test "steps that no save would hold are built as a pipeline's are" {
  excerpt = Excerpt<Int> {
    steps: [
      :zero,
      :one,
      :source(7),
      :sum(2, 0),
      :product(1, 2),
      :product(2, 0),
      :sum(2, 2),
      :sum(3, 4),
    ],
    results: [3, 4, 5, 6, 7],
  }

  var graph = Graph<Int>.new()
  loaded = graph.load(excerpts.encode(excerpt))
  seven = graph.source(7)
  twice = graph.plus(seven, seven)
  expect loaded == [seven, seven, Tag.zero(), twice, twice] and graph.part_count() == 2
}
