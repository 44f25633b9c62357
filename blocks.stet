// A bitmap is made of blocks, and every hot loop works on a whole block at once. A block is one
// cache line, and one AVX-512 register.

part proofs/blocks

import masks
import ./proofs/counting { count_below, count_continues }
import ./proofs/digits { digit_of_int, has_digit }

pub const block_words = 8
pub const block_bits = 64 * block_words

// Position p of a block is bit p % 64 of word p / 64.
pub type Block = [u64; block_words]

// A *lane* is a position within a block.
pub spec fn has_lane(block: Block, lane: Int) -> Bool {
  0 <= lane < block_bits and has_bit(block[lane / 64], lane % 64)
}

pub spec fn lane_count(block: Block) -> Int {
  opaque
  count_below(block_bits, lane => has_lane(block, lane))
}

pub const zeros: Block = [0; block_words]
pub const ones: Block = [u64.max_value(); block_words]

// Positions are divided into segments, which are the jobs that cores share. One is large enough to
// be worth handing out, and small enough to stay in a core's cache.
pub const segment_blocks = 128
pub const segment_bits = segment_blocks * block_bits

pub type SegmentSize = Int where 0 <= it <= segment_bits
pub type BlockCount = Int where 0 <= it <= segment_blocks

pub fn segments_for(size: Size) -> Size { size.ceil_div(segment_bits) }

// Every segment but the last is full.
pub fn segment_size(size: Size, index: Size) -> SegmentSize {
  require index < segments_for(size)

  min(size - index * segment_bits, segment_bits)
}

pub fn blocks_for(size: Size) -> Size { size.ceil_div(block_bits) }

pub inline fn is_set(bitmap: [Block], position: Int) -> Bool {
  require position >= 0, position / block_bits < bitmap.size

  word = bitmap[position / block_bits][position % block_bits / 64]
  (word >> (position % 64)) & 1 == 1
}

pub inline fn set_bit(edit bitmap: [Block], position: Size) {
  require position / block_bits < bitmap.size
  claim every p in 0..bitmap.size * block_bits {
    is_set(bitmap, p) == (p == position or is_set(old bitmap, p))
  }

  bitmap[position / block_bits][position % block_bits / 64] |= u64(1) << (position % 64)
}

// Clears the part of the last block that lies past the end of a bitmap of `size` positions.
pub fn clear_padding(edit bitmap: [Block], size: Size) {
  require bitmap.size == blocks_for(size)
  claim every p in 0..bitmap.size * block_bits {
    is_set(bitmap, p) == (p < size and is_set(old bitmap, p))
  }

  used = size % block_bits
  if used == 0 { return }
  edit last = bitmap[bitmap.size - 1]
  last[used / 64] &= (u64(1) << (used % 64)) - 1
  for word in used / 64 + 1..block_words { last[word] = 0 }
}

pub inline fn combine(a: Block, b: Block, rule: fn(u64, u64) -> u64) -> Block {
  var combined = zeros
  for word in 0..block_words { combined[word] = rule(a[word], b[word]) }
  combined
}

pub inline fn both(a: Block, b: Block) -> Block {
  claim every lane in 0..block_bits {
    has_lane(result, lane) == (has_lane(a, lane) and has_lane(b, lane))
  }

  combine(a, b, (x, y) => x & y)
}

pub inline fn either(a: Block, b: Block) -> Block {
  claim every lane in 0..block_bits {
    has_lane(result, lane) == (has_lane(a, lane) or has_lane(b, lane))
  }

  combine(a, b, (x, y) => x | y)
}

pub inline fn first_only(a: Block, b: Block) -> Block {
  claim every lane in 0..block_bits {
    has_lane(result, lane) == (has_lane(a, lane) and not has_lane(b, lane))
  }

  combine(a, b, (x, y) => x & ~y)
}

pub inline fn differing(a: Block, b: Block) -> Block {
  claim every lane in 0..block_bits {
    has_lane(result, lane) == (has_lane(a, lane) != has_lane(b, lane))
  }

  claim every word in 0..block_words { (result[word] == 0) == (a[word] == b[word]) }

  combine(a, b, (x, y) => x ^ y)
}

pub inline fn inverted(block: Block) -> Block {
  claim every lane in 0..block_bits { has_lane(result, lane) != has_lane(block, lane) }

  differing(block, ones)
}

pub inline fn blend(which: Block, if_set: Block, if_clear: Block) -> Block {
  claim every lane in 0..block_bits {
    has_lane(result, lane)
      == if has_lane(which, lane) { has_lane(if_set, lane) } else { has_lane(if_clear, lane) }
  }

  var blended = zeros
  for word in 0..block_words {
    blended[word] = blend_word(which[word], if_set[word], if_clear[word])
  }

  blended
}

pub inline fn blend_word(which: u64, if_set: u64, if_clear: u64) -> u64 {
  (which & if_set) | (~which & if_clear)
}

// A count for each 16-bit piece of a block, with room for a whole segment. Adding across a vector
// is slow, so a loop leaves that until last. Wider pieces would be counted one at a time with AVX2.
pub type Tally = [u16; tally_pieces]

const tally_pieces = block_bits / 16

pub const no_bits: Tally = [0; tally_pieces]

pub inline fn add_set_bits(edit tally: Tally, block: Block) {
  proved require tally.sum() <= segment_bits - block_bits
  claim tally.sum() == (old tally).sum() + lane_count(block)

  var pieces = no_bits
  for piece in 0..tally_pieces {
    pieces[piece] = u16.wrap(block[piece / 4] >> (piece % 4 * 16))
  }

  for piece in 0..tally_pieces {
    invariant tally.sum() == (old tally).sum() + count_below(piece * 16, p => has_lane(block, p))

    proof piece_is_counted(block, piece)
    tally[piece] += u16(pieces[piece].count_ones())
  }
}

pub inline fn total(tally: Tally) -> Int {
  claim result == tally.sum()

  var sum: u32 = 0
  for piece in 0..tally_pieces { sum += tally[piece] }
  sum
}

// A bit is set for each of the block's words that isn't zero.
pub inline fn nonzero_words(block: Block) -> u8 {
  claim every word in 0..block_words { has_bit(result, word) == (block[word] != 0) }

  var found: u8 = 0
  for word in 0..block_words {
    found |= if block[word] != 0 { u8(1) << word } else { 0 }
  }

  found
}

pub inline fn is_zero(block: Block) -> Bool {
  claim result == every word in 0..block_words { block[word] == 0 }
  claim if result {
    every lane in 0..block_bits { not has_lane(block, lane) }
  }

  var has_bits = false
  for word in 0..block_words { has_bits = has_bits | (block[word] != 0) }
  not has_bits
}

pub inline fn first_lane(block: Block) -> Int? {
  claim if result is some(lane) { has_lane(block, lane) }
  claim every lane in 0..(result else block_bits) { not has_lane(block, lane) }

  for index, word in block {
    if word != 0 { return index * 64 + masks.first_set_bit(word) }
  }

  none
}

// A word whose every bit is `is_on`.
pub inline fn spread(is_on: Bool) -> u64 { u64.wrap(-Int(is_on)) }

// One digit of a number, for every lane. The sign stands for the digits above it.
pub inline fn digit_in_every_lane(number: Int, digit: Size) -> Block {
  claim every lane in 0..block_bits { has_lane(result, lane) == has_digit(number, digit) }

  proof digit_of_int(number, digit)
  [spread((number >> min(digit, 63)) & 1 == 1); block_words]
}

// The processor's own prefetching stops at each page, so the hot loops ask for about this many
// blocks ahead of the one that they're using.
pub const prefetch_blocks = 32

pub type Lookahead = Int where 0 <= it <= 1024

// Returns a block, and prefetches a later one. It names a word of that, since naming a whole block
// would fetch both of its ends.
pub inline fn stream_in(blocks: [Block], at: Int, lookahead: Lookahead) -> Block {
  require 0 <= at < blocks.size

  blocks[at].prefetch(lookahead * block_words)
  blocks[at]
}

// Appends a block, and prefetches the room for a later one.
pub inline fn stream_out(edit blocks: List<Block>, block: Block) {
  blocks.push(block)
  blocks[blocks.size - 1].prefetch(prefetch_blocks * block_words)
}

pub inline fn blocks_by(count: BlockCount, block_at: fn(BlockCount) -> Block) -> List<Block> {
  var blocks = List<Block>()
  blocks.reserve_exact(count)
  for at in 0..count { stream_out(edit blocks, block_at(at)) }
  blocks
}
