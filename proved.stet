// Rules that depend on how a label is read, so they're stated for particular types. This file is
// only here for its proofs, and the package's users can't import it.

import ./provenance { Graph }

pub fn load_any_bytes(edit texts: Graph<Text>, edit numbers: Graph<Int>, saved: [u8]) {
  claim never panics
  claim terminates

  _ = texts.load(saved) catch _ {}
  _ = numbers.load(saved) catch _ {}
}
