// A model that writes each expression out in full, so two parts are the same exactly when their
// texts are.

import provenance { Graph, Tag }
import ./pipelines { Source, Step, apply, pick }

// An expression's text, and that of each different source, sum and product in it.
pub data Written { text: Text, parts: Set<Text> = Set() }

fn combined(a: Written, symbol: Str, b: Written) -> Written {
  text = "({a.text} {symbol} {b.text})"
  var parts = a.parts.union(b.parts)
  parts.add(text)
  Written { text, parts }
}

fn written_step(earlier: [Written], step: Step) -> Written {
  match step {
    :zero => Written { text: "0" }
    :one => Written { text: "1" }
    :source(source) => Written { text: source.name, parts: Set<Text>.of([source.name]) }
    :plus(x, y) => {
      (a, b) = (pick(earlier, x), pick(earlier, y))
      if a.text == "0" { b } else if b.text == "0" { a } else { combined(a, "+", b) }
    }
    :times(x, y) => {
      (a, b) = (pick(earlier, x), pick(earlier, y))
      if a.text == "0" or b.text == "0" { return Written { text: "0" } }
      if a.text == "1" { b } else if b.text == "1" { a } else { combined(a, "*", b) }
    }
  }
}

pub fn parts_in(results: [Written]) -> Set<Text> {
  Set.of(results.flat_map(each => each.parts.keys()))
}

// A pipeline that has run on a graph and on the model. Its results are zero, one, and then that of
// each step.
pub data WrittenRun {
  graph: Graph<Source> = Graph<Source>.new(),
  steps: List<Step> = [],
  tags: List<Tag> = [Tag.zero(), Tag.one()],
  written: List<Written> = [Written { text: "0" }, Written { text: "1" }],
}

// A text can double at each step, so this leaves out a step whose text would be too long.
pub fn WrittenRun.after(take self, steps: [Step]) -> WrittenRun {
  for step in steps {
    next = written_step(@written, step)
    if next.text.size > 1000 { continue }
    @steps.push(step)
    @tags.push(apply(edit @graph, @tags, step))
    @written.push(next)
  }

  self
}

// The sources, in the order they were tagged.
pub fn WrittenRun.tagged(self) -> List<Source> {
  var sources = List<Source>()
  for step in @steps {
    if step is :source(source) { sources.push_unique(source) }
  }

  sources
}

pub fn WrittenRun.picked(self, picks: [u8]) -> List<Tag> { picks.map(back => pick(@tags, back)) }

pub fn WrittenRun.parts_of(self, picks: [u8]) -> Set<Text> {
  parts_in(picks.map(back => pick(@written, back)))
}
