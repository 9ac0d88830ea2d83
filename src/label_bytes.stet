// Says whether a label's bytes hold all of it, so that they tell it from the others of its type.

import bytes { Anywhere, Bytes }
import format { Coded }

// Whether the type, or one inside it, has a field that's never written.
pub const skip_a_field<Label: Bytes<Anywhere>>: Bool =
  format.features_of<Label, bytes.Format<Anywhere>>.skips

// Two labels that each read back as themselves only have the same bytes if they're equal.
pub fn hold_all_of<Label: Bytes<Anywhere> + Equal + Owned>(label: Label) -> Bool {
  // This is a single value that Stet writes itself, such as a Decimal. The condition has to be
  // written out here, so that the other branch isn't built for a Literal, which can't be read.
  if Label.is_single
      and not Label.facts.leads_to<StandIn>()
      and not Label.facts.leads_to<FromText>() {
    true
  } else {
    bytes.try_decode<Label>(bytes.encode(label)) is some(again) and again == label
  }
}
