// Asks questions within one budget, which has room for the tests' answers, and is far less than a
// pass over the rows for each row would take.

import provenance { Graph, Tag }
import tasks

// A test measures CPU time in steps, so the speed of the machine doesn't matter.
pub const budget = tasks.Limits { cpu: :total(250ms), memory: 32 << 20 }

pub fn groups_in_budget<Label: Key + Copy + Owned>(
  graph: Graph<Label>,
  tag: Tag,
  max_groups: Size? = none,
) -> List<Set<Label>> {
  tasks.isolated(limits: budget, () => graph.sufficient_groups(tag, max_groups))
}

// Expects just these groups, with the smallest first. They're compared by their sorted labels,
// since a set can't be a key.
pub fn expect_groups<Label: Key + Copy + Owned + Ordered>(
  graph: Graph<Label>,
  tag: Tag,
  max_groups: Size,
  expected: [List<Label>],
) {
  groups = groups_in_budget(graph, tag, max_groups)
  expect groups.map(group => group.size) == expected.map(labels => labels.size).sorted()
  expect Set.of(groups.map(group => group.keys().sorted()))
    == Set.of(expected.map(labels => labels.sorted()))
}
