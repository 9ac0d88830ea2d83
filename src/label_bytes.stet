// Makes sure that a label's bytes read back as that label. Two labels that do only have the same
// bytes if they're equal, which both a save and a fingerprint rely on.
//
// The two write a label differently. A save can fail, so it takes a type that contains itself, and
// refuses just the labels that are nested too deeply. `source` can only panic, so a fingerprint
// uses the writer that doesn't build for such a type.

import bytes { Anywhere, Bytes }
import format { Coded }

// Returns the bytes that a save holds for the label, or none if they wouldn't read back.
pub fn for_save<Label: Bytes<Anywhere> + Equal + Owned>(label: Label) -> List<u8>? {
  var written = List<u8>()
  bytes.encode_deep_to(label, edit written) catch TooDeep(_) { return none }
  if reads_back(written, label) { written } else { none }
}

// Returns whether the label's bytes tell it from the others of its type.
pub fn can_fingerprint<Label: Bytes<Anywhere> + Equal + Owned>(label: Label) -> Bool {
  // A single value that Stet writes itself, such as a Decimal, loses nothing. The condition has to
  // be written out here, so that the other branch isn't built for a Literal, which can't be read.
  if Label.is_single
      and not Label.facts.leads_to<StandIn>()
      and not Label.facts.leads_to<FromText>() {
    true
  } else {
    reads_back(bytes.encode(label), label)
  }
}

fn reads_back<Label: Bytes<Anywhere> + Equal + Owned>(written: [u8], label: Label) -> Bool {
  bytes.try_decode<Label>(written) is some(again) and again == label
}

// Fails if the type, or one inside it, has a field that's never written. That shows without a
// label, so it can stop the build.
pub fn refuse_skipped_fields<Label: Bytes<Anywhere>>(name: Str) fails Refused {
  if not format.features_of<Label, bytes.Format<Anywhere>>.skips { return }
  fail Refused {
    message: "{name}'s bytes skip a field, so they can't tell its labels apart. Import "
      + "provenance's `Fingerprinted`, and add the line `{name} is Fingerprinted \{ may read }`.",
  }
}
