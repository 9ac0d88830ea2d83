// Generated sums and products, for tests that repeat the same few at every stage of a long run.

import provenance { Graph, Tag }
import ./pipelines { pick }

// One step of a stage. Its numbers pick earlier values, counting back from the latest.
pub data Join { is_product: Bool, left: u8, right: u8 }

pub type Joins<most> = List<Join> where it.size <= most

pub fn join(edit graph: Graph<Int>, is_product: Bool, a: Tag, b: Tag) -> Tag {
  if is_product { graph.times(a, b) } else { graph.plus(a, b) }
}

// Returns the inputs, and then the result of each join.
pub fn run_joins(edit graph: Graph<Int>, inputs: [Tag], joins: [Join]) -> List<Tag> {
  var values = copy inputs
  for step in joins {
    (a, b) = (pick(values, step.left), pick(values, step.right))
    values.push(join(edit graph, step.is_product, a, b))
  }

  values
}
