import masks
import ./blocks {
  Block, block_bits, block_words, blocks_for, clear_padding, combine, add_set_bits, no_bits, is_set,
  ones, put_bit, total, zeros,
}

// A set of positions from 0 up to `size`, which is the size of the vectors that it's used with.
// The bits past the last position are always zero, so that counts and `==` needn't skip them.
pub type Mask { pub readonly size: Size, internal readonly bitmap: List<Block> }
  where bitmap.size == blocks_for(size)
  claim every p in @size..@bitmap.size * block_bits { not is_set(@bitmap, p) }

pub Mask is Equal

// Ignores any bits past the last position.
internal fn Mask.of_bitmap(size: Size, take bitmap: List<Block>) -> Mask {
  require bitmap.size == blocks_for(size)
  claim result.size == size
  claim every p in 0..size { result.has(p) == is_set(old bitmap, p) }

  clear_padding(edit bitmap, size)
  Mask { size, bitmap }
}

pub fn Mask.empty(size: Size) -> Mask {
  claim result.size == size
  claim every p: Int { not result.has(p) }

  Mask { size, bitmap: List.filled(blocks_for(size), zeros) }
}

pub fn Mask.full(size: Size) -> Mask {
  claim result.size == size
  claim every p: Int { result.has(p) == (0 <= p < size) }

  Mask.of_bitmap(size, List.filled(blocks_for(size), ones))
}

// The positions may be in any order, and may repeat.
pub fn Mask.of(size: Size, positions: [Int]) -> Mask {
  require every position in positions { 0 <= position < size }
  claim result.size == size
  claim every p: Int { result.has(p) == positions.has(p) }

  var bitmap = List.filled(blocks_for(size), zeros)
  for position in positions { put_bit(edit bitmap, position, true) }
  Mask { size, bitmap }
}

// Returns false for a position that's out of range.
pub fn Mask.has(self, position: Int) -> Bool { 0 <= position < @size and is_set(@bitmap, position) }

pub simd fn Mask.count(self) -> Size {
  var tally = no_bits
  for block in @bitmap { add_set_bits(edit tally, block) }
  total(tally)
}

// Lists the positions from lowest to highest.
pub simd fn Mask.positions(self) -> List<Int> {
  var positions = List<Int>()
  positions.reserve_exact(@count())
  for at, block in @bitmap {
    for index, word in block {
      var left = word
      while left != 0 {
        decreases left

        positions.push(at * block_bits + index * 64 + masks.first_set_bit(left))
        left = masks.clear_first_set_bit(left)
      }
    }
  }

  positions
}

// The positions that are in both masks.
pub simd fn Mask.intersection(self, other: Mask) -> Mask {
  require other.size == @size
  claim result.size == @size
  claim every p: Int { result.has(p) == (@has(p) and other.has(p)) }

  @merged(other, (a, b) => a & b)
}

// The positions that are in either mask.
pub simd fn Mask.union(self, other: Mask) -> Mask {
  require other.size == @size
  claim result.size == @size
  claim every p: Int { result.has(p) == (@has(p) or other.has(p)) }

  @merged(other, (a, b) => a | b)
}

// The positions that are in this mask and not in the other.
pub simd fn Mask.difference(self, other: Mask) -> Mask {
  require other.size == @size
  claim result.size == @size
  claim every p: Int { result.has(p) == (@has(p) and not other.has(p)) }

  @merged(other, (a, b) => a & ~b)
}

// The positions below `size` that aren't in this mask.
pub simd fn Mask.complement(self) -> Mask {
  claim result.size == @size
  claim every p: Int { result.has(p) == (0 <= p < @size and not @has(p)) }

  @merged(self, (a, _) => ~a)
}

inline fn Mask.merged(self, other: Mask, rule: fn(u64, u64) -> u64) -> Mask {
  require other.size == @size

  var bitmap = List<Block>()
  bitmap.reserve_exact(@bitmap.size)
  for at, block in @bitmap {
    invariant bitmap.size == at
    invariant every done in 0..at {
      every word in 0..block_words {
        bitmap[done][word] == rule(@bitmap[done][word], other.bitmap[done][word])
      }
    }

    bitmap.push(combine(block, other.bitmap[at], rule))
  }

  Mask.of_bitmap(@size, bitmap)
}
