// Which parts a result is made of, how often each is used, and the order to evaluate them in. The
// proofs in evaluation.stet are written in these terms, and none of this is compiled.

part of provenance

// Whether the part is the whole, or is inside one of its operands.
spec fn Graph.contains(self, whole: Part, part: Part) -> Bool {
  decreases whole.index
  claim if result { part.index <= whole.index and @has_part(whole) }

  if not @has_part(whole) { return false }
  whole == part
    or (@nodes.key_at(whole.index) is :sum(a, b) | :product(a, b)
      and (@contains(a, part) or @contains(b, part)))
}

spec fn Graph.is_needed(self, part: Part, results: [Part]) -> Bool {
  any whole in results { @contains(whole, part) }
}

spec fn Graph.has_operands_in(self, part: Part, uses: Map<Part, Int>) -> Bool {
  if @has_part(part) and @nodes.key_at(part.index) is :sum(a, b) | :product(a, b) {
    uses.has(a) and uses.has(b)
  } else {
    true
  }
}

// How many of the user's operands are this part.
spec fn Graph.operand_count(self, user: Part, part: Part) -> Int {
  claim result >= 0
  claim if result > 0 { part.index < user.index and @has_part(user) }

  if @has_part(user) and @nodes.key_at(user.index) is :sum(a, b) | :product(a, b) {
    Int(a == part) + Int(b == part)
  } else {
    0
  }
}

spec fn Graph.uses_by(self, users: [Part], part: Part) -> Int {
  claim result >= 0
  claim (result > 0) == any user in users { @operand_count(user, part) > 0 }

  users.sum(user => @operand_count(user, part))
}

spec fn uses_of(uses: Map<Part, Int>, part: Part) -> Int { uses.get(part) else 0 }

spec fn keys_of(uses: Map<Part, Int>) -> [Part] { uses.entry_list().map(entry => entry.key) }

// Whether the map counts each part's uses, as one of the results or as an operand of the users.
spec fn Graph.are_use_counts(self, uses: Map<Part, Int>, results: [Part], users: [Part]) -> Bool {
  (every _, count in uses { count > 0 }) and every part: Part {
    uses_of(uses, part) == results.count_of(part) + @uses_by(users, part)
  }
}

// Whether each part with no use left is in just one of the lists, once, and no other part is.
spec fn are_ready(order: [Part], ready: [Part], uses: Map<Part, Int>) -> Bool {
  every part: Part {
    order.count_of(part) + ready.count_of(part) == Int(uses.get(part) == 0)
  }
}

// Whether the list has each part of the results once, after its operands, and nothing else.
spec fn Graph.is_schedule(self, order: [Part], results: [Part]) -> Bool {
  opaque

  (every part: Part { order.count_of(part) == Int(@is_needed(part, results)) })
    and every j in 0..order.size {
      every i in 0..j { @operand_count(order[i], order[j]) == 0 }
    }
}

spec fn Graph.is_plan_for(self, plan: Plan, results: [Part]) -> Bool {
  @is_schedule(plan.order, results) and @are_use_counts(plan.uses, results, plan.order)
}

// Whether the evaluation has followed a plan for these results, as far as it has got.
spec fn Graph.is_under_way<Label: Key + Copy + Owned, S: Semiring, E>(
  self,
  evaluation: Evaluation<S.Value>,
  results: [Part],
  semiring: S,
  value_of: fn(Label) -> S.Value fails E,
) -> Bool {
  Evaluation { order, done, uses, values } = evaluation
  done <= order.size
    and @is_schedule(order, results)
    and (every part: Part {
      uses_of(uses, part) == results.count_of(part) + @uses_by(order[done..], part)
    })
    // A value is kept for as long as it has a use left.
    and (every part in order[..done] {
      if uses_of(uses, part) > 0 { values.has(part) }
    })
    and every part, value in values {
      identical(some(value), @expression_of(part).computed(semiring, value_of))
    }
}

// Whether the values are as they were, apart from dropping some that have no use left.
spec fn keeps_values_in_use<Value: Owned + Copy>(
  before: Map<Part, Value>,
  after: Map<Part, Value>,
  uses: Map<Part, Int>,
) -> Bool {
  every part: Part {
    identical(after.get(part), before.get(part))
      or (not after.has(part) and uses_of(uses, part) <= 0)
  }
}

spec fn without_part(parts: [Part], part: Part) -> [Part] {
  if parts.find(part) is some(at) { parts.without(at) } else { parts }
}

spec fn are_in_order(parts: [Part]) -> Bool {
  every j in 0..parts.size {
    every i in 0..j { parts[i].index < parts[j].index }
  }
}

proof fn contains_operands<Label: Key + Copy + Owned>(
  graph: Graph<Label>,
  whole: Part,
  part: Part,
) {
  require graph.contains(whole, part)
  decreases whole.index
  claim if graph.nodes.key_at(part.index) is :sum(a, b) | :product(a, b) {
    graph.contains(whole, a) and graph.contains(whole, b)
  }

  if whole != part and graph.nodes.key_at(whole.index) is :sum(a, b) | :product(a, b) {
    contains_operands(graph, if graph.contains(a, part) { a } else { b }, part)
  }
}

proof fn no_part_is_missed<Label: Key + Copy + Owned>(
  graph: Graph<Label>,
  uses: Map<Part, Int>,
  whole: Part,
  part: Part,
) {
  require every each, _ in uses { graph.has_operands_in(each, uses) }
  require uses.has(whole), graph.contains(whole, part)
  decreases whole.index
  claim uses.has(part)

  if whole != part and graph.nodes.key_at(whole.index) is :sum(a, b) | :product(a, b) {
    no_part_is_missed(graph, uses, if graph.contains(a, part) { a } else { b }, part)
  }
}

// Zero is never an operand, so every other part has a derivation.
proof fn has_a_derivation<Label: Key + Copy + Owned>(graph: Graph<Label>, part: Part) {
  require graph.has_part(part), part != Tag.zero().part
  decreases part.index
  claim graph.derivations_of(part).size > 0

  if graph.nodes.key_at(part.index) is :sum(a, b) | :product(a, b) {
    has_a_derivation(graph, a)
    has_a_derivation(graph, b)
  }
}

proof fn keys_are_distinct(uses: Map<Part, Int>) {
  claim every part: Part { keys_of(uses).count_of(part) == Int(uses.has(part)) }
}

proof fn placing<Label: Key + Copy + Owned>(graph: Graph<Label>, unplaced: [Part], part: Part) {
  require unplaced.count_of(part) > 0
  claim without_part(unplaced, part).size == unplaced.size - 1
  claim every each: Part {
    without_part(unplaced, part).count_of(each) == unplaced.count_of(each) - Int(each == part)
  }

  claim every each: Part {
    graph.uses_by(without_part(unplaced, part), each)
      == graph.uses_by(unplaced, each) - graph.operand_count(part, each)
  }
}

// A part's users come after it, so the last of some parts has no user among them.
proof fn none_is_left<Label: Key + Copy + Owned>(graph: Graph<Label>, parts: [Part], part: Part) {
  require every each in parts { graph.uses_by(parts, each) > 0 }
  decreases max(graph.nodes.size - part.index, 0)
  claim not parts.has(part)

  if parts.first_where(user => graph.operand_count(user, part) > 0) is some(user) {
    none_is_left(graph, parts, user)
  }
}

proof fn taking_the_next<Label: Key + Copy + Owned>(
  graph: Graph<Label>,
  results: [Part],
  order: [Part],
  done: Int,
) {
  require 0 <= done < order.size, graph.is_schedule(order, results)
  claim graph.is_needed(order[done], results) and graph.has_part(order[done])
  claim if graph.nodes.key_at(order[done].index) is :sum(a, b) | :product(a, b) {
    order[..done].has(a) and order[..done].has(b)
  }

  claim every part: Part {
    graph.uses_by(order[done..], part)
      == graph.operand_count(order[done], part) + graph.uses_by(order[done + 1..], part)
  }

  if results.first_where(whole => graph.contains(whole, order[done])) is some(whole)
      and graph.nodes.key_at(order[done].index) is :sum(a, b) | :product(a, b) {
    contains_operands(graph, whole, order[done])
    prove order.count_of(a) == 1 and order.count_of(b) == 1
  }
}

proof fn results_are_scheduled<Label: Key + Copy + Owned>(
  graph: Graph<Label>,
  order: [Part],
  results: [Part],
) {
  require graph.is_schedule(order, results), every whole in results { graph.has_part(whole) }
  claim every whole in results { order.has(whole) and results.count_of(whole) > 0 }
}

proof fn a_failure_reaches_a_result<Label: Key + Copy + Owned, S: Semiring, E>(
  graph: Graph<Label>,
  results: [Part],
  part: Part,
  semiring: S,
  value_of: fn(Label) -> S.Value fails E,
) {
  require graph.is_needed(part, results)
  claim if graph.expression_of(part).has_failing_step(semiring, value_of) {
    any whole in results {
      graph.expression_of(whole).has_failing_step(semiring, value_of)
    }
  }

  if results.first_where(whole => graph.contains(whole, part)) is some(whole) {
    a_failure_reaches_the_whole(graph, whole, part, semiring, value_of)
  }
}

proof fn a_failure_reaches_the_whole<Label: Key + Copy + Owned, S: Semiring, E>(
  graph: Graph<Label>,
  whole: Part,
  part: Part,
  semiring: S,
  value_of: fn(Label) -> S.Value fails E,
) {
  require graph.contains(whole, part)
  decreases whole.index
  claim if graph.expression_of(part).has_failing_step(semiring, value_of) {
    graph.expression_of(whole).has_failing_step(semiring, value_of)
  }

  if whole != part and graph.nodes.key_at(whole.index) is :sum(a, b) | :product(a, b) {
    a_failure_reaches_the_whole(
      graph,
      if graph.contains(a, part) { a } else { b },
      part,
      semiring,
      value_of,
    )
  }
}
