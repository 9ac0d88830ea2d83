// Sets of numbers that are cheap to copy, join and intersect, even when they're large.

import bitset { BitSet }

// The numbers are kept as bits, in blocks. A copy shares its blocks with the original, and so does
// a union or an intersection wherever it leaves one as it was.
pub type NumberSet { blocks: Map<Int, Frozen<BitSet>> }

// Larger blocks make a large set quicker, and a small one take more memory.
const block_size = 4096

pub fn NumberSet.empty() -> NumberSet {
  claim every number: Size { not result.has(number) }

  NumberSet { blocks: Map() }
}

pub fn NumberSet.only(number: Size) -> NumberSet {
  claim every other: Size { result.has(other) == (other == number) }

  var block = BitSet.new(), blocks = Map<Int, Frozen<BitSet>>()
  block.add(number % block_size)
  blocks[number / block_size] = Frozen.of(block)
  NumberSet { blocks }
}

pub fn NumberSet.has(self, number: Size) -> Bool {
  @blocks.get(number / block_size) is some(block) and block.has(number % block_size)
}

// Grows the larger set in place, so that a long product takes linear time whichever way it leans.
pub fn NumberSet.union(take self, take other: NumberSet) -> NumberSet {
  claim every number: Size {
    result.has(number) == ((old self).has(number) or (old other).has(number))
  }

  if @blocks.size < other.blocks.size { swap(edit self, edit other) }
  spec larger = self
  for at, theirs in other.blocks {
    invariant every number: Size {
      @has(number)
        == (larger.has(number) or (other.has(number) and not _rest.has(number / block_size)))
    }

    edit mine = @blocks.get_or_insert(at, theirs)
    if not mine.has_all(theirs) { mine.edit_value(block => block.add_all(theirs)) }
  }

  self
}

pub fn NumberSet.intersection(self, other: NumberSet) -> NumberSet {
  claim every number: Size { result.has(number) == (@has(number) and other.has(number)) }

  if @blocks.size <= other.blocks.size { @within(other) } else { other.within(self) }
}

// The intersection, in time that depends on this set's size alone.
fn NumberSet.within(self, other: NumberSet) -> NumberSet {
  claim every number: Size { result.has(number) == (@has(number) and other.has(number)) }

  var both = NumberSet.empty()
  for at, mine in @blocks {
    invariant every number: Size {
      both.has(number)
        == (@has(number) and other.has(number) and not _rest.has(number / block_size))
    }

    theirs = other.blocks.get(at) else continue
    var block = mine
    if not theirs.has_all(block) { block.edit_value(bits => bits.retain_all(theirs)) }
    both.blocks[at] = block
  }

  both
}
