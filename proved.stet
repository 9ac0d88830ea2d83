// Rules that depend on how a label is read, so they're stated for particular types. This file is
// only here for its proofs, and the package's users can't import it.

import ./provenance { Graph, Tag }

pub fn load_any_bytes(edit texts: Graph<Text>, edit numbers: Graph<Int>, saved: [u8]) {
  claim never panics
  claim terminates

  _ = texts.load(saved) catch _ {}
  _ = numbers.load(saved) catch _ {}
}

// Loading can't fail here, whatever either graph holds.
pub fn save_and_load(saver: Graph<Text>, tags: [Tag], edit loader: Graph<Text>) -> List<Tag>? {
  require tags.all(tag => saver.has(tag))
  claim succeeds
  claim if succeeds and result is some(loaded) {
    loaded.size == tags.size
      and every i, tag in tags { loader.expression(loaded[i]) == saver.expression(tag) }
  }

  // Whoever gets the bytes only learns of sources that the results' derivations use.
  claim every label: Text {
    if loader.place_of(label) >= 0 and (old loader).place_of(label) < 0 {
      any tag in tags {
        saver.derivations(tag).any(derivation => derivation.sources.has(label))
      }
    }
  }

  saved = saver.save(tags) catch _ { return none }
  loader.load(saved)
}
