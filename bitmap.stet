part proofs/bitmap

import masks
import ./blocks {
  Block, SegmentSize, add_set_bits, block_bits, block_words, blocks_for, both, clear_padding,
  either, first_only, has_lane, inverted, is_set, lane_count, no_bits, nonzero_words,
  segment_blocks, total,
}
import ./proofs/counting { count_below, count_continues, count_stays }

// One segment of a mask. The bits past the last position are always zero, so that counts and `==`
// needn't skip them. It's counted as it's made, while it's still in the nearest cache.
pub type Bitmap {
  pub readonly size: SegmentSize,
  pub readonly blocks: List<Block>,
  pub readonly count: Size,
} where blocks.size == blocks_for(size)
  claim every p in @size..@blocks.size * block_bits { not is_set(@blocks, p) }
  claim @count == set_below(@blocks, @size)

// Like `is_set`, for any position.
pub spec fn has_position(bitmap: [Block], position: Int) -> Bool {
  0 <= position < bitmap.size * block_bits
    and has_lane(bitmap[position / block_bits], position % block_bits)
}

pub spec fn set_below(bitmap: [Block], end: Int) -> Int {
  count_below(end, p => has_position(bitmap, p))
}

// Ignores any bits past the last position.
pub simd fn Bitmap.of_blocks(size: SegmentSize, take blocks: List<Block>) -> Bitmap {
  require blocks.size == blocks_for(size)
  claim result.size == size
  claim every p in 0..size { result.has(p) == is_set(old blocks, p) }

  clear_padding(edit blocks, size)
  var tally = no_bits
  for at, block in blocks {
    invariant tally.sum() == set_below(blocks, at * block_bits)

    proof block_is_counted(blocks, at)
    add_set_bits(edit tally, block)
  }

  proof count_stays(size, blocks.size * block_bits, p => has_position(blocks, p))
  Bitmap { size, blocks, count: total(tally) }
}

pub fn Bitmap.has(self, position: Int) -> Bool {
  0 <= position < @size and is_set(@blocks, position)
}

// Lists the positions from lowest to highest, counting from `start`.
pub simd fn Bitmap.write_positions(self, start: Size, edit positions: [Int]) {
  require positions.size == @count
  claim lists_lowest(@blocks, start, positions, positions.size)

  proof counts_every_block(self)
  var written = 0
  for at, block in @blocks {
    invariant written == set_below(@blocks, at * block_bits)

    if written == positions.size { return }
    var words = u64(nonzero_words(block))
    spec var next_word = 0
    while words != 0 {
      invariant every k in 0..64 {
        has_bit(words, k) == (next_word <= k < block_words and block[k] != 0)
      }

      invariant written == set_below(@blocks, at * block_bits + next_word * 64)
      decreases words

      index = masks.first_set_bit(words)
      proof skips_words(@blocks, at, next_word, index)
      written = write_word(@blocks, at, index, start, edit positions, written)
      words = masks.clear_first_set_bit(words)
      spec next_word = index + 1
    }

    proof skips_words(@blocks, at, next_word, block_words)
  }
}

// The first `count` items are the bitmap's lowest positions, in order, counting from `start`.
pub spec fn lists_lowest(bitmap: [Block], start: Int, positions: [Int], count: Int) -> Bool {
  0 <= count <= positions.size and every n in 0..count {
    has_position(bitmap, positions[n] - start) and set_below(bitmap, positions[n] - start) == n
  }
}

// Adds one word's positions to the `before` that are written, and returns how many there are now.
inline fn write_word(
  bitmap: [Block],
  at: Size,
  index: Size,
  start: Size,
  edit positions: [Int],
  before: Int,
) -> Int {
  require at < bitmap.size, index < block_words
  spec first = at * block_bits + index * 64
  proved require before == set_below(bitmap, first), lists_lowest(bitmap, start, positions, before)
  proved require positions.size == set_below(bitmap, bitmap.size * block_bits)
  claim result == set_below(bitmap, first + 64), lists_lowest(bitmap, start, positions, result)

  var left = bitmap[at][index], written = before
  spec var next = 0
  while left != 0 {
    invariant every k in 0..64 {
      has_bit(left, k) == (k >= next and has_bit(bitmap[at][index], k))
    }

    invariant written == set_below(bitmap, first + next)
    decreases left

    bit = masks.first_set_bit(left)
    proof skips_bits(bitmap, at, index, next, bit)
    proof bit_is_counted(bitmap, at, index, bit)
    positions[written] = start + at * block_bits + index * 64 + bit
    written += 1
    left = masks.clear_first_set_bit(left)
    spec next = bit + 1
  }

  proof skips_bits(bitmap, at, index, next, 64)
  written
}

// Which positions to keep, by whether they're in a first set and a second.
pub type Rule = both | either | first_only | not_first

pub spec fn keeps(rule: Rule, first: Bool, second: Bool) -> Bool {
  match rule {
    :both => first and second
    :either => first or second
    :first_only => first and not second
    :not_first => not first
  }
}

pub simd fn Bitmap.merged(self, rule: Rule, other: Bitmap) -> Bitmap {
  require other.size == @size
  claim result.size == @size
  claim every p in 0..@size { result.has(p) == keeps(rule, @has(p), other.has(p)) }

  match rule {
    :both => @merged_by(other, both)
    :either => @merged_by(other, either)
    :first_only => @merged_by(other, first_only)
    :not_first => @merged_by(other, (block, _) => inverted(block))
  }
}

inline fn Bitmap.merged_by(self, other: Bitmap, rule: fn(Block, Block) -> Block) -> Bitmap {
  require other.size == @size

  var blocks = List<Block>()
  blocks.reserve_exact(@blocks.size)
  for at, block in @blocks {
    invariant blocks.size == at
    invariant every done in 0..at { blocks[done] == rule(@blocks[done], other.blocks[done]) }

    blocks.push(rule(block, other.blocks[at]))
  }

  Bitmap.of_blocks(@size, blocks)
}
