// Some results apart from any graph, and the bytes that they're saved as.

import bytes { Anywhere, Bytes }
import ./fingerprints { Fingerprinted, is_refused }
import ./frames { LoadError }
import ./label_bytes

// Makes one part. Its numbers are the positions of earlier steps.
pub type Step<Label: Key + Copy + Owned> =
  | zero
  | one
  | source(Label)
  | sum(Size, Size)
  | product(Size, Size)

// The steps that build some results, and the position of each result's own step.
pub data Excerpt<Label: Key + Copy + Owned> { steps: List<Step<Label>>, results: List<Size> }
  where every at, step in steps { step.only_uses_steps_before(at) },
    every at in results { at < steps.size }

pub fn Step.only_uses_steps_before(self, at: Int) -> Bool {
  if self is :sum(a, b) | :product(a, b) { a < at and b < at } else { true }
}

// The body of form 1. Each label is in bytes of its own, so that one which doesn't fit can be told
// from damage.
data Body is Bytes { excerpt: Excerpt<List<u8>> }

// A label wouldn't load as itself. It's nested too deeply, or its type's bytes leave something out.
pub data UnsavableLabel {}

UnsavableLabel is Shown {
  fn text(self) -> LogLine {
    "a label can't be saved, since it wouldn't be read back as itself"
  }
}

pub fn encode<Label: Key + Copy + Owned + Bytes<Anywhere>>(excerpt: Excerpt<Label>) -> List<u8>
    fails UnsavableLabel {
  claim if succeeds { spells(result, excerpt) }

  body = Body { excerpt: excerpt.relabeled(label => encode_label(label)) }
  prove body.holds(excerpt)
  frames.around(bytes.encode(body))
}

pub fn decode<Label: Key + Copy + Owned + Fingerprinted + Bytes<Anywhere>>(
  saved: [u8],
) -> Excerpt<Label> fails LoadError {
  claim every excerpt: Excerpt<Label> {
    if spells(saved, excerpt) and labels_fit(excerpt.steps) { succeeds and result == excerpt }
  }

  body = bytes.try_decode<Body>(frames.body_of(saved)) else fail :not_a_save
  excerpt = body.excerpt.relabeled(written => decode_label<Label>(written))
  if excerpt.repeats_a_label() { fail :labels_dont_fit }
  excerpt
}

fn encode_label<Label: Key + Copy + Owned + Bytes<Anywhere>>(label: Label) -> List<u8>
    fails UnsavableLabel {
  claim if succeeds { reads_as(result, label) }

  // If it loaded as another label, its results would be said to survive its withdrawal.
  label_bytes.for_save(label) else fail UnsavableLabel {}
}

fn decode_label<Label: Key + Copy + Owned + Fingerprinted + Bytes<Anywhere>>(written: [u8]) -> Label
    fails LoadError {
  label = bytes.try_decode<Label>(written) else fail :labels_dont_fit

  // `source` would panic on it, partway through the load.
  if is_refused(label) { fail :labels_dont_fit }
  label
}

fn Excerpt.relabeled<Label: Key + Copy + Owned, Other: Key + Copy + Owned, E>(
  self,
  convert: fn(Label) -> Other fails E,
) -> Excerpt<Other> fails E {
  steps: List<Step<Other>> = @steps.map(step => match step {
    :zero => :zero
    :one => :one
    :source(label) => :source(convert(label))
    :sum(a, b) => :sum(a, b)
    :product(a, b) => :product(a, b)
  })

  Excerpt { steps, results: @results }
}

fn Excerpt.repeats_a_label(self) -> Bool {
  claim result != have_distinct_labels(@steps)

  var seen = Set<Label>()
  for done, step in @steps {
    invariant every label: Label { seen.has(label) == @steps[..done].has(:source(label)) }
    invariant have_distinct_labels(@steps[..done])

    if step is :source(label) and not seen.add(label) { return true }
  }

  false
}

// Whether a graph could tag each label, as a source of its own.
pub spec fn labels_fit<Label: Key + Copy + Owned + Fingerprinted>(steps: [Step<Label>]) -> Bool {
  have_distinct_labels(steps)
    and every step in steps { not (step is :source(label) and is_refused(label)) }
}

pub spec fn have_distinct_labels<Label: Key + Copy + Owned>(steps: [Step<Label>]) -> Bool {
  every j in 0..steps.size {
    every i in 0..j { steps[j] is not :source(_) or steps[i] != steps[j] }
  }
}

// Whether these bytes are a save of the excerpt.
pub spec fn spells<Label: Key + Copy + Owned + Bytes<Anywhere>>(
  saved: [u8],
  excerpt: Excerpt<Label>,
) -> Bool {
  frames.is_intact(saved) and any body: Body {
    bytes.spells(frames.inside(saved), body) and body.holds(excerpt)
  }
}

spec fn Body.holds<Label: Key + Copy + Owned + Bytes<Anywhere>>(
  self,
  excerpt: Excerpt<Label>,
) -> Bool {
  @excerpt.results == excerpt.results
    and @excerpt.steps.size == excerpt.steps.size
    and every at, step in excerpt.steps {
      match @excerpt.steps[at] {
        :zero => step is :zero
        :one => step is :one
        :source(written) => step is :source(label) and reads_as(written, label)
        :sum(a, b) => step == :sum(a, b)
        :product(a, b) => step == :product(a, b)
      }
    }
}

spec fn reads_as<Label: Key + Copy + Owned + Bytes<Anywhere>>(written: [u8], label: Label) -> Bool {
  bytes.try_decode<Label>(written) == some(label)
}
