// Saves results as bytes, and loads them into any graph.

part of provenance

import bytes { Anywhere, Bytes }
import ./excerpts { Excerpt, Step, have_distinct_labels }
import ./frames

pub type LoadError = frames.LoadError
pub type UnsavableLabel = excerpts.UnsavableLabel

// Returns bytes that hold each part of these results once, and nothing else of the graph. What's
// saved is what the pipeline would have built had each withdrawn source been zero, so a result that
// doesn't survive is saved as zero. It only fails if a label that's left wouldn't load as itself.
pub fn Graph.save<Label: Key + Copy + Owned + Bytes<Anywhere>>(
  self,
  tags: [Tag],
  withdrawn: Set<Label> = Set(),
) -> List<u8> fails UnsavableLabel {
  require tags.all(tag => @has(tag))
  claim if succeeds and withdrawn.is_empty() { @is_saved_as(tags, result) }
  claim if succeeds { @is_saved_without(tags, withdrawn, result) }
  claim if succeeds { leaves_out(result, withdrawn) }

  results = tags.map(tag => tag.part)
  if withdrawn.is_empty() {
    prove @leaves(Remains { graph: self, tags }, results, withdrawn) by {
      prove every whole in results {
        @expression_of(whole).without(withdrawn) == @expression_of(whole)
      } by {
        withdrawing_nothing(self, whole, withdrawn)
      }
    }

    return excerpts.encode(@excerpt(results))
  }

  remains = @remains(results, withdrawn)
  prove every label in withdrawn {
    every i, tag in remains.tags {
      not some_derivation_uses(remains.graph.derivations(tag), label)
    }
  } by {
    a_withdrawal_keeps_the_other_derivations(@expression(tags[i]), withdrawn)
  }

  excerpts.encode(remains.graph.excerpt(remains.tags.map(tag => tag.part)))
}

// Builds the saved results in this graph, and returns their tags in the order they were saved. A
// load that fails leaves the graph as it was.
pub fn Graph.load<Label: Key + Copy + Owned + Fingerprinted + Bytes<Anywhere>>(
  edit self,
  saved: [u8],
) -> List<Tag> fails LoadError {
  claim if fails { identical(self, old self) }
  claim if succeeds {
    every tag in result { @has(tag) }
  }

  claim @extends(old self) and @keeps_sources_in_place(old self)

  // A save always loads, as the expressions that were saved, and only adds their sources. That
  // leaves out results with a label that `source` refuses, which no pipeline can have built.
  claim every saver: Graph<Label> {
    every tags: List<Tag> {
      if saver.is_saved_as(tags, saved) and every label: Label {
        not (saver.is_used_by(label, tags.map(tag => tag.part)) and fingerprints.is_refused(label))
      } {
        succeeds
          and result.size == tags.size
          and every i, tag in tags { @expression(result[i]) == saver.expression(tag) }
          and every label: Label {
            if @place_of(label) != (old self).place_of(label) {
              saver.is_used_by(label, tags.map(tag => tag.part))
            }
          }
      }
    }
  }

  @build(excerpts.decode<Label>(saved))
}

// The parts stay in the order they were made, since `sources` and `formula` go by that.
fn Graph.excerpt(self, results: [Part]) -> Excerpt<Label> {
  proved require every whole in results { @has_part(whole) }
  claim @is_excerpt(result, results)
  claim never panics
  claim terminates

  parts = @parts_of(results)
  var steps = List<Step<Label>>(), positions = Map<Part, Size>()
  for done, part in parts {
    invariant steps.size == done
    invariant every each in parts[..done] { positions.has(each) }
    invariant every each, at in positions { at < done and parts[at] == each }
    invariant every at in 0..done { @is_step_for(steps[at], parts, at) }

    proof operands_come_first(self, results, parts, done)
    positions[part] = steps.size
    steps.push(match @nodes.key_at(part.index) {
      :zero => :zero
      :one => :one
      :source(label) => :source(label)
      :sum(a, b) => :sum(positions[a], positions[b])
      :product(a, b) => :product(positions[a], positions[b])
    })
  }

  proof steps_are_faithful(self, results, parts, steps)
  Excerpt { steps, results: results.map(whole => positions[whole]) }
}

// This makes the same calls as a pipeline would, so no excerpt can break the graph's rules.
fn Graph.build<Label: Key + Copy + Owned + Fingerprinted>(
  edit self,
  excerpt: Excerpt<Label>,
) -> List<Tag> {
  claim result.size == excerpt.results.size
  claim every i, tag in result {
    @has(tag) and @expression(tag) == built_by(excerpt.steps, excerpt.results[i])
  }

  claim every label: Label {
    @place_of(label) == (old self).place_of(label) or excerpt.steps.has(:source(label))
  }

  claim @extends(old self) and @keeps_sources_in_place(old self)
  claim never panics
  claim terminates

  var tags = List<Tag>()
  for done, step in excerpt.steps {
    invariant @extends(old self) and @keeps_sources_in_place(old self)
    invariant every label: Label {
      @place_of(label) == (old self).place_of(label) or excerpt.steps.has(:source(label))
    }

    invariant tags.size == done
    invariant every at, tag in tags {
      @has(tag) and @expression(tag) == built_by(excerpt.steps, at)
    }

    tags.push(match step {
      :zero => Tag.zero()
      :one => Tag.one()
      :source(label) => @source(label)
      :sum(a, b) => @plus(tags[a], tags[b])
      :product(a, b) => @times(tags[a], tags[b])
    })
  }

  excerpt.results.map(at => tags[at])
}
