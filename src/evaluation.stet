// Evaluates tags in any semiring. Every question about a tag is answered through this file.

part of provenance

// A kind of value to compute with in place of tags.
//
// Adding zero or multiplying by one has to leave a value as it is, and multiplying by zero has to
// give zero, since a graph doesn't store those steps. No other law is needed.
pub trait Semiring {
  type Value: Owned + Copy
  type Failure
  zero(self) -> Self.Value
  one(self) -> Self.Value
  plus(self, take a: Self.Value, take b: Self.Value) -> Self.Value fails Self.Failure
  times(self, take a: Self.Value, take b: Self.Value) -> Self.Value fails Self.Failure
}

// Returns what the pipeline would have computed, had each source been `value_of` its label from the
// start. It visits each part of this tag once, and nothing else in the graph.
pub fn Graph.evaluate<Label: Key + Copy + Owned, S: Semiring, E>(
  self,
  tag: Tag,
  semiring: S,
  value_of: fn(Label) -> S.Value fails E,
) -> S.Value fails S.Failure | E {
  require @has(tag)
  claim if succeeds {
    identical(some(result), @expression(tag).computed(semiring, value_of))
  }

  var values = @values([tag], semiring, value_of)
  values.swap_remove(tag) else panic("a result's value is kept")
}

// Evaluates several tags, and returns their values in the same order. A part that they share is
// evaluated once for all of them.
pub fn Graph.evaluate_all<Label: Key + Copy + Owned, S: Semiring, E>(
  self,
  tags: [Tag],
  semiring: S,
  value_of: fn(Label) -> S.Value fails E,
) -> List<S.Value> fails S.Failure | E {
  require tags.all(tag => @has(tag))
  claim if succeeds { result.size == tags.size }
  claim if succeeds {
    every i, tag in tags {
      identical(some(result[i]), @expression(tag).computed(semiring, value_of))
    }
  }

  values = @values(tags, semiring, value_of)
  tags.map(tag => values[tag])
}

// Returns the value of each of the results.
fn Graph.values<Label: Key + Copy + Owned, S: Semiring, E>(
  self,
  results: [Tag],
  semiring: S,
  value_of: fn(Label) -> S.Value fails E,
) -> Map<Tag, S.Value> fails S.Failure | E {
  proved require every tag in results { @has(tag) }
  claim if succeeds {
    every tag, value in result {
      identical(some(value), @expression(tag).computed(semiring, value_of))
    }
  }

  var uses = @count_uses(results), values = Map<Tag, S.Value>()
  for part in @evaluation_order(results, uses) {
    invariant every tag, value in values {
      identical(some(value), @expression(tag).computed(semiring, value_of))
    }

    part_value = match @nodes.key_at(part.index) {
      :zero => semiring.zero()
      :one => semiring.one()
      :source(label) => value_of(label)
      :sum(a, b) => {
        left = use_value(edit values, edit uses, a)
        semiring.plus(left, use_value(edit values, edit uses, b))
      }
      :product(a, b) => {
        left = use_value(edit values, edit uses, a)
        semiring.times(left, use_value(edit values, edit uses, b))
      }
    }

    values[part] = part_value
  }

  values
}

// Finds every part of the results, and counts its uses as an operand or as a result. This is a loop
// and not a recursion, since a sum of a million rows is a million levels deep.
fn Graph.count_uses(self, results: [Tag]) -> Map<Tag, Int> {
  proved require every tag in results { @has(tag) }
  claim every part: Tag { result.has(part) == @is_needed(part, results) }

  var uses = Map<Tag, Int>()
  for done, tag in results {
    invariant every part: Tag { uses.has(part) == results[..done].has(part) }

    uses.increment(tag)
  }

  // The map keeps its keys in the order they were added, so it's also the queue of parts to visit.
  var visited = 0
  while visited < uses.size {
    invariant 0 <= visited <= uses.size
    invariant every tag in results { uses.has(tag) }
    invariant every part, _ in uses { @is_needed(part, results) }
    invariant every at in 0..visited { @has_operands_in(uses.key_at(at), uses) }
    decreases @nodes.size - visited

    prove every whole in results {
      if @contains(whole, uses.key_at(visited))
          and @nodes.key_at(uses.key_at(visited).index) is :sum(a, b) | :product(a, b) {
        @contains(whole, a) and @contains(whole, b)
      }
    } by {
      contains_operands(self, whole, uses.key_at(visited))
    }

    if @nodes.key_at(uses.key_at(visited).index) is :sum(a, b) | :product(a, b) {
      uses.increment(a)
      uses.increment(b)
    }

    visited += 1
  }

  prove every whole in results {
    every part: Tag {
      if @contains(whole, part) { uses.has(part) }
    }
  } by {
    no_part_is_missed(self, uses, whole, part)
  }

  uses
}

// Puts each part after its operands, and as near to its first use as it can, so that few values are
// held at once. In the order they were made, a sum would hold the values of all its rows.
fn Graph.evaluation_order(self, results: [Tag], take uses: Map<Tag, Int>) -> List<Tag> {
  // The order is built from its end, and a part is ready once all its uses have been placed.
  var order = List<Tag>(), ready = List<Tag>()
  for tag in results { place_use(edit uses, edit ready, tag) }
  while ready.pop() is some(part) {
    order.push(part)
    if @nodes.key_at(part.index) is :sum(a, b) | :product(a, b) {
      // The taller operand is evaluated first, so that the other isn't held all that time.
      (first, second) = if @heights[a.index] >= @heights[b.index] { (a, b) } else { (b, a) }
      place_use(edit uses, edit ready, first)
      place_use(edit uses, edit ready, second)
    }
  }

  order.reverse()
  order
}

fn place_use(edit uses: Map<Tag, Int>, edit ready: List<Tag>, part: Tag) {
  edit remaining = uses[part]
  remaining -= 1
  if remaining == 0 { ready.push(part) }
}

// Puts parts in the order they were made, so that each comes after its operands.
fn operands_first(take parts: List<Tag>) -> List<Tag> {
  proved require parts.all_distinct(part => part)
  claim every part: Tag { result.has(part) == (old parts).has(part) }
  claim are_in_order(result)

  parts.sort_by_int(part => part.index)
  parts
}

// Returns each part of the tag once, in the order they were made.
fn Graph.parts_of(self, tag: Tag) -> List<Tag> {
  proved require @has(tag)
  claim every part: Tag { result.has(part) == @contains(tag, part) }
  claim are_in_order(result)

  operands_first(@count_uses([tag]).keys())
}

// Returns an operand's value. Its last use gets the value itself and not a copy, so that a long sum
// or product can grow one set in place, and the values that are done with take no memory.
fn use_value<Value: Owned + Copy>(
  edit values: Map<Tag, Value>,
  edit uses: Map<Tag, Int>,
  operand: Tag,
) -> Value {
  uses[operand] -= 1
  if uses[operand] > 0 { return values[operand] }
  values.swap_remove(operand) else panic("an operand is kept until its last use")
}
