// Places blocks of bytes one after another. Both a struct's fields and an image's objects are
// placed this way.

// The most bytes that a List can hold, and so the most that an image can.
pub const max_bytes = 1 << 48

pub type ByteCount = Int where 0 <= it <= max_bytes
pub type Alignment = Int where it == 1 or it == 2 or it == 4 or it == 8

// Nothing is empty, so two different objects of one type never have the same address.
pub data Extent { size: ByteCount, alignment: Alignment } where size > 0

pub data Packing { offsets: List<ByteCount>, end: ByteCount }
pub data TooLarge {}

// Gives each block the first aligned offset after the block before it.
pub fn pack(blocks: [Extent]) -> Packing {
  claim if succeeds { result.offsets.size == blocks.size }

  // Every block is aligned, and ends inside the whole.
  claim if succeeds {
    every i, block in blocks {
      result.offsets[i] % block.alignment == 0 and result.offsets[i] + block.size <= result.end
    }
  }

  // No two blocks overlap.
  claim if succeeds {
    every j in 0..blocks.size {
      every i in 0..j { result.offsets[i] + blocks[i].size <= result.offsets[j] }
    }
  }

  // No block has more padding before it than its alignment needs.
  claim if succeeds {
    every i, block in blocks {
      result.offsets[i] < end_before(blocks, result.offsets, i) + block.alignment
    }
  }

  claim if succeeds {
    result.end == end_before(blocks, result.offsets, blocks.size)
  }

  // Blocks that would fit even with the most padding are never refused.
  claim if blocks.sum(block => block.size + 7) <= max_bytes { succeeds }

  var offsets = List<ByteCount>(), end: ByteCount = 0
  for done, block in blocks {
    invariant end <= blocks[..done].sum(each => each.size + 7)

    offset = end.round_up(block.alignment)
    end = ByteCount.of(offset + block.size) else fail TooLarge {}
    offsets.push(offset)
  }

  Packing { offsets, end }
}

spec fn end_before(blocks: [Extent], offsets: [ByteCount], index: Int) -> Int {
  if 0 < index <= min(blocks.size, offsets.size) {
    offsets[index - 1] + blocks[index - 1].size
  } else {
    0
  }
}

test "a block is padded up to its alignment" {
  byte = Extent { size: 1, alignment: 1 }
  word = Extent { size: 4, alignment: 4 }
  expect pack([byte, word, byte, byte]) == Packing { offsets: [0, 4, 8, 9], end: 10 }
  expect pack([]) == Packing { offsets: [], end: 0 }
}

test "blocks that don't fit in memory are refused" {
  half = Extent { size: max_bytes / 2, alignment: 8 }
  expect pack([half, half]).end == max_bytes
  expect pack([half, half, Extent { size: 1, alignment: 1 }]) fails TooLarge {}
}
