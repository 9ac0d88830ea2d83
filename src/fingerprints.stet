// Sums up an expression in 64 bits, so that a graph can tell its own tags from another's.
//
// A fingerprint isn't cryptographic, and may change from one build to the next.

import bytes { Anywhere, Bytes }
import splitmix
import type_parts { Array }
import xxh
import ./label_bytes

// A type meets this by its parts, through the lines and blocks below.
pub trait Fingerprinted reads {
  // Different values of the type should nearly always give different numbers.
  fingerprint(self) -> u64 uses nothing

  // The same for a list or an array of them.
  fingerprint_all(items: [Self]) -> u64 uses nothing {
    var total = label_start
    for item in items { total = joined(total, item.fingerprint()) }
    total
  }

  // It's false if some of the value can't be seen from here, and then `fingerprint` panics.
  internal has_fingerprint(self) -> Bool uses nothing { true }
}

pub fn is_refused<Label: Fingerprinted>(label: Label) -> Bool { not label.has_fingerprint() }

// The label's type counts too, so that order 7 isn't taken for refund 7.
pub fn of_source<Label: Fingerprinted>(label: Label) -> u64 {
  joined(name_of<Source<Label>>, label.fingerprint())
}

pub fn of_sum(a: u64, b: u64) -> u64 { joined(joined(sum_start, a), b) }

pub fn of_product(a: u64, b: u64) -> u64 { joined(joined(product_start, a), b) }

data Source<Label> { label: Label }

const name_of<R: record of Fingerprinted>: u64 = xxh.xxh64(R.facts.full_name)
const sum_start: u64 = xxh.xxh64("sum")
const product_start: u64 = xxh.xxh64("product")
const label_start: u64 = xxh.xxh64("label")

// Adds a number to a fingerprint. Only `earlier` has to be scrambled already.
fn joined(earlier: u64, next: u64) -> u64 { splitmix.mix(earlier *% splitmix.increment +% next) }

// The last block would cover these too, but it allocates, which would double the time of `source`.
Int is Fingerprinted {
  fn fingerprint(self) -> u64 { u64.wrap(self) }
}

i32 is Fingerprinted {
  fn fingerprint(self) -> u64 { u64.wrap(self) }
}

i16 is Fingerprinted {
  fn fingerprint(self) -> u64 { u64.wrap(self) }
}

i8 is Fingerprinted {
  fn fingerprint(self) -> u64 { u64.wrap(self) }
}

u64 is Fingerprinted {
  fn fingerprint(self) -> u64 { self }
}

u32 is Fingerprinted {
  fn fingerprint(self) -> u64 { self }
}

u16 is Fingerprinted {
  fn fingerprint(self) -> u64 { self }
}

u8 is Fingerprinted {
  fn fingerprint(self) -> u64 { self }
  fn fingerprint_all(items: [u8]) -> u64 { xxh.xxh64(items) }
}

Bool is Fingerprinted {
  fn fingerprint(self) -> u64 { u64(Int(self)) }
}

Text is Fingerprinted {
  fn fingerprint(self) -> u64 { xxh.xxh64(self) }
}

List<T: Fingerprinted> is Fingerprinted {
  fn fingerprint(self) -> u64 { T.fingerprint_all(self) }
  fn has_fingerprint(self) -> Bool { @all(item => item.has_fingerprint()) }
}

Array<T: Fingerprinted, n> is Fingerprinted {
  fn fingerprint(self) -> u64 { T.fingerprint_all(self) }
  fn has_fingerprint(self) -> Bool { @all(item => item.has_fingerprint()) }
}

every record of Fingerprinted is Fingerprinted {
  fn fingerprint(self) -> u64 {
    var total = label_start
    for part in Self { total = joined(total, self[part].fingerprint()) }
    total
  }

  fn has_fingerprint(self) -> Bool {
    for part in Self {
      if not self[part].has_fingerprint() { return false }
    }

    true
  }
}

every wrapper of Fingerprinted is Fingerprinted {
  fn fingerprint(self) -> u64 {
    var total = label_start
    for part in Self { total = joined(total, self[part].fingerprint()) }
    total
  }

  fn has_fingerprint(self) -> Bool {
    for part in Self {
      if not self[part].has_fingerprint() { return false }
    }

    true
  }
}

every variant of Fingerprinted is Fingerprinted {
  fn fingerprint(self) -> u64 {
    match self {
      for case(values) => {
        var total = joined(label_start, u64(case.index))
        for part in case { total = joined(total, values[part].fingerprint()) }
        total
      }
    }
  }

  fn has_fingerprint(self) -> Bool {
    match self {
      for case(values) => for part in case {
        if not values[part].has_fingerprint() { return false }
      }
    }

    true
  }
}

// Such as a Decimal, a date or a UUID, whose parts can't be read from here.
every other Bytes<Anywhere> + Equal + Owned is Fingerprinted {
  const build_check: () = label_bytes.refuse_skipped_fields<Self>(Self.facts.name)

  fn fingerprint(self) -> u64 {
    _ = build_check  // Naming it makes it run when the program is built.
    if not label_bytes.can_fingerprint(self) {
      panic("a label's bytes leave something out: add the line `T is Fingerprinted \{ may read }`")
    }

    xxh.xxh64(bytes.encode(self))
  }

  fn has_fingerprint(self) -> Bool { label_bytes.can_fingerprint(self) }
}
