// Evaluates tags in any semiring. Every question about a tag is answered through this file.

part of provenance

// A kind of value to compute with in place of tags.
//
// Adding zero or multiplying by one has to leave a value as it is, and multiplying by zero has to
// give zero, since a graph doesn't store those steps. No other law is needed.
pub trait Semiring {
  type Value: Owned + Copy
  type Failure
  zero(self) -> Self.Value
  one(self) -> Self.Value
  plus(self, take a: Self.Value, take b: Self.Value) -> Self.Value fails Self.Failure
  times(self, take a: Self.Value, take b: Self.Value) -> Self.Value fails Self.Failure
}

// Returns what the pipeline would have computed, had each source been `value_of` its label from the
// start. It visits each part of this tag once, and nothing else in the graph.
pub fn Graph.evaluate<Label: Key + Copy + Owned, S: Semiring, E>(
  self,
  tag: Tag,
  semiring: S,
  value_of: fn(Label) -> S.Value fails E,
) -> S.Value fails S.Failure | E {
  require @has(tag)
  claim if succeeds {
    identical(some(result), @expression(tag).computed(semiring, value_of))
  }

  claim if fails { @expression(tag).has_failing_step(semiring, value_of) }

  @value(tag.part, @plan([tag.part]), semiring, value_of)
}

// Evaluates several tags, and returns their values in the same order. A part that they share is
// evaluated once for all of them.
pub fn Graph.evaluate_all<Label: Key + Copy + Owned, S: Semiring, E>(
  self,
  tags: [Tag],
  semiring: S,
  value_of: fn(Label) -> S.Value fails E,
) -> List<S.Value> fails S.Failure | E {
  require tags.all(tag => @has(tag))
  claim if succeeds { result.size == tags.size }
  claim if succeeds {
    every i, tag in tags {
      identical(some(result[i]), @expression(tag).computed(semiring, value_of))
    }
  }

  claim if fails {
    any tag in tags { @expression(tag).has_failing_step(semiring, value_of) }
  }

  results = tags.map(tag => tag.part)
  values = @values(results, @plan(results), semiring, value_of)
  tags.map(tag => values[tag.part])
}

// The order to evaluate some results' parts in, and how often each is used. Working that out takes
// longer than following it, so a question that evaluates a result several times does it once.
data Plan { order: List<Part>, uses: Map<Part, Int> }

fn Graph.plan(self, results: [Part]) -> Plan {
  proved require every whole in results { @has_part(whole) }
  claim @is_plan_for(result, results)

  uses = @count_uses(results)
  Plan { order: @evaluation_order(results, uses), uses }
}

// Returns the value of one result.
fn Graph.value<Label: Key + Copy + Owned, S: Semiring, E>(
  self,
  whole: Part,
  take plan: Plan,
  semiring: S,
  value_of: fn(Label) -> S.Value fails E,
) -> S.Value fails S.Failure | E {
  proved require @has_part(whole) and @is_plan_for(plan, [whole])
  claim if succeeds {
    identical(some(result), @expression_of(whole).computed(semiring, value_of))
  }

  claim if fails { @expression_of(whole).has_failing_step(semiring, value_of) }

  var values = @values([whole], plan, semiring, value_of)
  values.swap_remove(whole) else panic("a result's value is kept")
}

// Returns the value of each of the results.
fn Graph.values<Label: Key + Copy + Owned, S: Semiring, E>(
  self,
  results: [Part],
  take plan: Plan,
  semiring: S,
  value_of: fn(Label) -> S.Value fails E,
) -> Map<Part, S.Value> fails S.Failure | E {
  proved require every whole in results { @has_part(whole) }
  proved require @is_plan_for(plan, results)
  claim if succeeds {
    every each, value in result {
      identical(some(value), @expression_of(each).computed(semiring, value_of))
    }
  }

  claim if succeeds {
    every whole in results { result.has(whole) }
  }

  claim if fails {
    any whole in results { @expression_of(whole).has_failing_step(semiring, value_of) }
  }

  var evaluation = Evaluation<S.Value>.of(plan)
  while evaluation.next_part() is not none {
    invariant @is_under_way(evaluation, results, semiring, value_of)
    decreases evaluation.order.size - evaluation.done

    @evaluate_next(edit evaluation, results, semiring, value_of)
  }

  proof results_are_scheduled(self, evaluation.order, results)
  take evaluation.values
}

// A plan that's being followed: how many of its parts are done, the uses that are left, and the
// values that those need.
data Evaluation<Value: Owned + Copy> {
  order: List<Part>,
  done: Size,
  uses: Map<Part, Int>,
  values: Map<Part, Value>,
}

fn Evaluation.of(take plan: Plan) -> Evaluation<Value> {
  Evaluation { order: take plan.order, done: 0, uses: take plan.uses, values: Map() }
}

fn Evaluation.next_part(self) -> Part? { @order.get(@done) }

// Evaluates one more part. A question that needs more than the results' values can look at the
// evaluation between these calls.
inline fn Graph.evaluate_next<Label: Key + Copy + Owned, S: Semiring, E>(
  self,
  edit evaluation: Evaluation<S.Value>,
  _results: [Part],
  semiring: S,
  value_of: fn(Label) -> S.Value fails E,
) fails S.Failure | E {
  proved require @is_under_way(evaluation, _results, semiring, value_of)
  proved require evaluation.done < evaluation.order.size
  claim evaluation.order == (old evaluation).order
  claim if succeeds {
    evaluation.done == (old evaluation).done + 1
      and @is_under_way(evaluation, _results, semiring, value_of)
  }

  claim if fails {
    any whole in _results { @expression_of(whole).has_failing_step(semiring, value_of) }
  }

  part = evaluation.order[evaluation.done]
  proof taking_the_next(self, _results, evaluation.order, evaluation.done)
  proof a_failure_reaches_a_result(self, _results, part, semiring, value_of)
  value = @evaluate_part(part, edit evaluation.values, edit evaluation.uses, semiring, value_of)
  evaluation.values[part] = value
  evaluation.done += 1
}

// Returns one part's value, and spends one use of each of its operands.
fn Graph.evaluate_part<Label: Key + Copy + Owned, S: Semiring, E>(
  self,
  part: Part,
  edit values: Map<Part, S.Value>,
  edit uses: Map<Part, Int>,
  semiring: S,
  value_of: fn(Label) -> S.Value fails E,
) -> S.Value fails S.Failure | E {
  proved require @has_part(part)
  proved require if @nodes.key_at(part.index) is :sum(a, b) | :product(a, b) {
    values.has(a)
      and uses_of(uses, a) >= @operand_count(part, a)
      and values.has(b)
      and uses_of(uses, b) >= @operand_count(part, b)
  }

  proved require every each, value in values {
    identical(some(value), @expression_of(each).computed(semiring, value_of))
  }

  claim if succeeds {
    identical(some(result), @expression_of(part).computed(semiring, value_of))
  }

  claim if fails { @expression_of(part).has_failing_step(semiring, value_of) }

  claim every each: Part {
    uses_of(uses, each) == uses_of(old uses, each) - @operand_count(part, each)
  }

  claim keeps_values_in_use(old values, values, uses)

  match @nodes.key_at(part.index) {
    :zero => semiring.zero()
    :one => semiring.one()
    :source(label) => value_of(label)
    :sum(a, b) => {
      left = use_value(edit values, edit uses, a)
      semiring.plus(left, use_value(edit values, edit uses, b))
    }
    :product(a, b) => {
      left = use_value(edit values, edit uses, a)
      semiring.times(left, use_value(edit values, edit uses, b))
    }
  }
}

// Finds every part of the results, and counts its uses as an operand or as a result. This is a loop
// and not a recursion, since a sum of a million rows is a million levels deep.
fn Graph.count_uses(self, results: [Part]) -> Map<Part, Int> {
  proved require every whole in results { @has_part(whole) }
  claim every part: Part { result.has(part) == @is_needed(part, results) }
  claim @are_use_counts(result, results, keys_of(result))
  claim never panics
  claim terminates

  var uses = Map<Part, Int>()
  for done, whole in results {
    invariant every part: Part { uses.has(part) == results[..done].has(part) }
    invariant every part: Part { uses_of(uses, part) == results[..done].count_of(part) }
    invariant every _, count in uses { 0 < count <= done }

    uses.increment(whole)
  }

  // The map keeps its keys in the order they were added, so it's also the queue of parts to visit.
  var visited = 0
  while visited < uses.size {
    invariant 0 <= visited <= uses.size
    invariant every whole in results { uses.has(whole) }
    invariant every part, _ in uses { @is_needed(part, results) }
    invariant every at in 0..visited { @has_operands_in(uses.key_at(at), uses) }
    invariant every _, count in uses { 0 < count <= results.size + 2 * visited }
    invariant @are_use_counts(uses, results, keys_of(uses)[..visited])
    decreases @nodes.size - visited

    spec before = keys_of(uses)
    proof pigeonhole_in_range(before, part => part.index, 0, @nodes.size)
    prove every whole in results {
      if @contains(whole, uses.key_at(visited))
          and @nodes.key_at(uses.key_at(visited).index) is :sum(a, b) | :product(a, b) {
        @contains(whole, a) and @contains(whole, b)
      }
    } by {
      contains_operands(self, whole, uses.key_at(visited))
    }

    if @nodes.key_at(uses.key_at(visited).index) is :sum(a, b) | :product(a, b) {
      uses.increment(a)
      uses.increment(b)
    }

    prove keys_of(uses)[..visited + 1] == before[..visited] + [before[visited]]
    visited += 1
  }

  prove every whole in results {
    every part: Part {
      if @contains(whole, part) { uses.has(part) }
    }
  } by {
    no_part_is_missed(self, uses, whole, part)
  }

  uses
}

// Puts each part after its operands, and as near to its first use as it can, so that few values are
// held at once. In the order they were made, a sum would hold the values of all its rows.
fn Graph.evaluation_order(self, results: [Part], take uses: Map<Part, Int>) -> List<Part> {
  proved require every part: Part { uses.has(part) == @is_needed(part, results) }
  proved require @are_use_counts(uses, results, keys_of(uses))
  claim @is_schedule(result, results)
  claim @are_use_counts(old uses, results, result)
  claim never panics
  claim terminates

  work = @work_per_use(uses)

  // The order is built from its end, and a part is ready once all its uses have been placed.
  var order = List<Part>(), ready = List<Part>()
  spec counts = uses
  spec var unplaced = keys_of(uses)
  for done, whole in results {
    invariant every each: Part { uses.has(each) == counts.has(each) }
    invariant every each: Part {
      uses_of(uses, each) == uses_of(counts, each) - results[..done].count_of(each)
    }

    invariant are_ready([], ready, uses)

    prove results[..done].count_of(whole) < results.count_of(whole)
    place_use(edit uses, edit ready, whole)
  }

  proof keys_are_distinct(counts)
  while ready.pop() is some(part) {
    invariant every each: Part { uses.has(each) == counts.has(each) }
    invariant every each: Part {
      unplaced.count_of(each) + order.count_of(each) == Int(counts.has(each))
    }

    // The uses that are left are those of the parts that are still to be placed.
    invariant every each: Part { uses_of(uses, each) == @uses_by(unplaced, each) }
    invariant every each: Part {
      uses_of(counts, each) == results.count_of(each) + @uses_by(order, each) + uses_of(uses, each)
    }

    invariant are_ready(order, ready, uses)
    invariant every j in 0..order.size {
      every i in 0..j { @operand_count(order[j], order[i]) == 0 }
    }

    decreases unplaced.size

    spec before = unplaced
    spec unplaced = without_part(unplaced, part)
    proof placing(self, before, part)
    prove every each in order { @operand_count(part, each) == 0 } by {
      prove order.count_of(each) > 0
      prove @uses_by(before, each) == 0
    }

    order.push(part)
    if @nodes.key_at(part.index) is :sum(a, b) | :product(a, b) {
      // The operand that's more work goes first, so that the other isn't held all that time.
      (first, second) = if work[a] >= work[b] { (a, b) } else { (b, a) }
      place_use(edit uses, edit ready, first)
      place_use(edit uses, edit ready, second)
    }
  }

  prove every each in unplaced { false } by { none_is_left(self, unplaced, each) }
  prove unplaced.size == 0
  order.reverse()
  order
}

// Estimates how many parts are evaluated for the sake of one use of each part. A shared part's work
// is split among its uses, so a running product doesn't outweigh the sum that collects its stages.
fn Graph.work_per_use(self, uses: Map<Part, Int>) -> Map<Part, F64> {
  proved require every part, _ in uses { @has_part(part) and @has_operands_in(part, uses) }
  claim every part: Part { result.has(part) == uses.has(part) }
  claim never panics
  claim terminates

  var work = Map<Part, F64>()
  for part in operands_first(uses.keys()) {
    on_operands = if @nodes.key_at(part.index) is :sum(a, b) | :product(a, b) {
      work[a] + work[b]
    } else {
      0.0
    }

    work[part] = (1.0 + on_operands) / F64(uses[part])
  }

  work
}

fn place_use(edit uses: Map<Part, Int>, edit ready: List<Part>, part: Part) {
  edit remaining = uses[part]
  remaining -= 1
  if remaining == 0 { ready.push(part) }
}

// Puts parts in the order they were made, so that each comes after its operands.
fn operands_first(take parts: List<Part>) -> List<Part> {
  proved require parts.all_distinct(part => part)
  claim every part: Part { result.has(part) == (old parts).has(part) }
  claim are_in_order(result)

  parts.sort_by_int(part => part.index)
  parts
}

// Returns each part of the results once, in the order they were made.
fn Graph.parts_of(self, results: [Part]) -> List<Part> {
  proved require every whole in results { @has_part(whole) }
  claim every part: Part { result.has(part) == @is_needed(part, results) }
  claim are_in_order(result)

  operands_first(@count_uses(results).keys())
}

// Returns an operand's value. Its last use gets the value itself and not a copy, so that a long sum
// or product can grow one set in place, and the values that are done with take no memory.
fn use_value<Value: Owned + Copy>(
  edit values: Map<Part, Value>,
  edit uses: Map<Part, Int>,
  operand: Part,
) -> Value {
  proved require uses_of(uses, operand) > 0 and values.has(operand)
  claim identical(some(result), (old values).get(operand))
  claim every each: Part {
    uses_of(uses, each) == uses_of(old uses, each) - Int(each == operand)
  }

  claim keeps_values_in_use(old values, values, uses)
  claim never panics

  uses[operand] -= 1
  if uses[operand] > 0 { return values[operand] }
  values.swap_remove(operand) else panic("an operand is kept until its last use")
}
