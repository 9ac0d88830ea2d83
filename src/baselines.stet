// Decides when to reduce a family, which drops the groups that contain another. Doing that after
// every step would make a long sum quadratic, so it waits until the family has doubled.

// What a family's growth is measured from. A size counts groups, and a weight counts their labels.
pub type Baseline { size: Size, weight: F64 }

// The baseline of a family that has just been reduced to this.
pub fn Baseline.new(size: Size, weight: F64) -> Baseline { Baseline { size, weight } }

// A sum adds groups, so it's reduced when this is true.
pub fn Baseline.is_doubled_in_size(self, size: Size) -> Bool { size > 2 * @size }

// A product with a single group adds labels, so it's reduced when this is true.
pub fn Baseline.is_doubled_in_weight(self, weight: F64) -> Bool { weight > 2.0 * @weight }

// A long group that a sum brings in isn't growth, or every step that passes it on would be reduced.
pub fn Baseline.allow_for_sum(edit self, other: Baseline) { @weight = max(@weight, other.weight) }

// Nor are copies of the labels that all the groups had in common already.
pub fn Baseline.allow_for_copies(edit self, copies: F64) { @weight += copies }

// A product with a single group doesn't check `max_groups` when it reduces. So it never raises the
// size, which would put off the next sum that does.
pub fn Baseline.restart_after_product(edit self, size: Size, weight: F64) {
  @size = min(@size, size)
  @weight = weight
}
