// Rules that depend on how a label is read, so they're stated for particular types. This file is
// only here for its proofs, and the package's users can't import it.

import ./provenance { Graph, Tag }

pub fn load_any_bytes(edit texts: Graph<Text>, edit numbers: Graph<Int>, saved: [u8]) {
  claim never panics
  claim terminates

  _ = texts.load(saved) catch _ {}
  _ = numbers.load(saved) catch _ {}
}

// Loading can't fail here, whatever either graph holds.
pub fn save_and_load(saver: Graph<Text>, tags: [Tag], edit loader: Graph<Text>) -> List<Tag>? {
  require tags.all(tag => saver.has(tag))
  claim succeeds
  claim if succeeds and result is some(loaded) {
    loaded.size == tags.size
      and every i, tag in tags { loader.expression(loaded[i]) == saver.expression(tag) }
  }

  // Whoever gets the bytes only learns of sources that the results' derivations use.
  claim every label: Text {
    if loader.place_of(label) >= 0 and (old loader).place_of(label) < 0 {
      any tag in tags {
        saver.derivations(tag).any(derivation => derivation.sources.has(label))
      }
    }
  }

  saved = saver.save(tags) catch _ { return none }
  loader.load(saved)
}

pub fn withdraw_and_load(
  saver: Graph<Text>,
  tags: [Tag],
  withdrawn: Set<Text>,
  edit loader: Graph<Text>,
) -> List<Tag>? {
  require tags.all(tag => saver.has(tag))
  claim succeeds
  claim if succeeds and result is some(loaded) {
    loaded.size == tags.size and every i, tag in tags {
      loader.expression(loaded[i]) == saver.expression(tag).without(withdrawn)
    }
  }

  // No derivation that used a withdrawn source is counted again, and no other is lost.
  claim if succeeds and result is some(loaded) {
    every i, tag in tags {
      loader.derivations(loaded[i])
        == saver.derivations(tag).filter(derivation => derivation.avoids(withdrawn))
    }
  }

  // Whoever gets the bytes only learns of sources that those derivations use.
  claim every label: Text {
    if loader.place_of(label) >= 0 and (old loader).place_of(label) < 0 {
      not withdrawn.has(label) and any tag in tags {
        saver.derivations(tag)
          .any(derivation => derivation.avoids(withdrawn) and derivation.sources.has(label))
      }
    }
  }

  prove every tag in tags {
    saver.expression(tag).without(withdrawn).derivations()
      == saver.derivations(tag).filter(derivation => derivation.avoids(withdrawn))
  } by {
    provenance.a_withdrawal_keeps_the_other_derivations(saver.expression(tag), withdrawn)
  }

  prove every label: Text {
    every tag in tags {
      if saver.expression(tag)
          .without(withdrawn)
          .derivations()
          .any(derivation => derivation.sources.has(label)) {
        not withdrawn.has(label)
          and saver.derivations(tag)
            .any(derivation => derivation.avoids(withdrawn) and derivation.sources.has(label))
      }
    }
  } by {
    provenance.a_source_that_is_left_is_used(saver.expression(tag), withdrawn, label)
  }

  saved = saver.save(tags, withdrawn) catch _ { return none }
  loader.load(saved)
}
