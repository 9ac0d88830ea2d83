// Finds how far a result can be trusted.

part of provenance

pub type Confidence = F64 where 0.0 <= it <= 1.0

// Confidences multiply when inputs are used together, and the best alternative wins.
pub data MostConfident {}

pub MostConfident is Semiring {
  fn zero(self) -> Confidence { 0.0 }
  fn one(self) -> Confidence { 1.0 }
  fn plus(self, take a: Confidence, take b: Confidence) -> Confidence { max(a, b) }
  fn times(self, take a: Confidence, take b: Confidence) -> Confidence { a * b }
}

// Returns the confidence of the most confident derivation, or 0 if there's none. That's not the
// chance that the result holds, which a second alternative would raise.
pub fn Graph.confidence(self, tag: Tag, confidence_of: fn(Label) -> Confidence) -> Confidence {
  require @has(tag)
  claim identical(some(result), @expression(tag).computed(MostConfident {}, confidence_of))

  @evaluate(tag, MostConfident {}, confidence_of)
}
