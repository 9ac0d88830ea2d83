// Some results apart from any graph, and the bytes that they're saved as.

import bytes { Anywhere, Bytes }
import ./frames { LoadError }

// Makes one part. Its numbers are the positions of earlier steps.
pub type Step<Label: Key + Copy + Owned> =
  | zero
  | one
  | source(Label)
  | sum(Size, Size)
  | product(Size, Size)

// The steps that build some results, and the position of each result's own step.
pub data Excerpt<Label: Key + Copy + Owned> { steps: List<Step<Label>>, results: List<Size> }
  where every at, step in steps { step.only_uses_steps_before(at) },
    every at in results { at < steps.size }

pub fn Step.only_uses_steps_before(self, at: Int) -> Bool {
  if self is :sum(a, b) | :product(a, b) { a < at and b < at } else { true }
}

// The body of form 1. Each label is in bytes of its own, so that one which doesn't fit can be told
// from damage.
data Body is Bytes { excerpt: Excerpt<List<u8>> }

// A label wouldn't load as itself. It's nested too deeply, or its type's bytes leave something out.
pub data UnsavableLabel {}

UnsavableLabel is Shown {
  fn text(self) -> LogLine {
    "a label can't be saved, since it wouldn't be read back as itself"
  }
}

pub fn encode<Label: Key + Copy + Owned + Bytes<Anywhere>>(excerpt: Excerpt<Label>) -> List<u8>
    fails UnsavableLabel {
  body = Body { excerpt: excerpt.relabeled(label => encode_label(label)) }
  frames.around(bytes.encode(body))
}

pub fn decode<Label: Key + Copy + Owned + Bytes<Anywhere>>(saved: [u8]) -> Excerpt<Label>
    fails LoadError {
  body = bytes.try_decode<Body>(frames.body_of(saved)) else fail :not_a_save
  excerpt = body.excerpt.relabeled(written => decode_label<Label>(written))
  if excerpt.repeats_a_label() { fail :labels_dont_fit }
  excerpt
}

fn encode_label<Label: Key + Copy + Owned + Bytes<Anywhere>>(label: Label) -> List<u8>
    fails UnsavableLabel {
  var written = List<u8>()
  bytes.encode_deep_to(label, edit written) catch TooDeep(_) { fail UnsavableLabel {} }

  // If it loaded as another label, its results would be said to survive its withdrawal.
  if bytes.try_decode<Label>(written) != some(label) { fail UnsavableLabel {} }
  written
}

fn decode_label<Label: Key + Copy + Owned + Bytes<Anywhere>>(written: [u8]) -> Label
    fails LoadError {
  bytes.try_decode<Label>(written) else fail :labels_dont_fit
}

fn Excerpt.relabeled<Label: Key + Copy + Owned, Other: Key + Copy + Owned, E>(
  self,
  convert: fn(Label) -> Other fails E,
) -> Excerpt<Other> fails E {
  steps: List<Step<Other>> = @steps.map(step => match step {
    :zero => :zero
    :one => :one
    :source(label) => :source(convert(label))
    :sum(a, b) => :sum(a, b)
    :product(a, b) => :product(a, b)
  })

  Excerpt { steps, results: @results }
}

fn Excerpt.repeats_a_label(self) -> Bool {
  var seen = Set<Label>()
  for step in @steps {
    if step is :source(label) and not seen.add(label) { return true }
  }

  false
}

pub spec fn Excerpt.has_distinct_labels(self) -> Bool {
  every j in 0..@steps.size {
    every i in 0..j { @steps[j] is not :source(_) or @steps[i] != @steps[j] }
  }
}
