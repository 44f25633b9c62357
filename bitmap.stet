import masks
import ./blocks {
  Block, SegmentSize, add_set_bits, block_bits, block_words, blocks_for, clear_padding, combine,
  is_set, no_bits, nonzero_words, total,
}

// One segment of a mask. The bits past the last position are always zero, so that counts and `==`
// needn't skip them. It's counted as it's made, while it's still in the nearest cache.
pub type Bitmap {
  pub readonly size: SegmentSize,
  pub readonly blocks: List<Block>,
  pub readonly count: Size,
} where blocks.size == blocks_for(size)
  claim every p in @size..@blocks.size * block_bits { not is_set(@blocks, p) }

// Ignores any bits past the last position.
pub simd fn Bitmap.of_blocks(size: SegmentSize, take blocks: List<Block>) -> Bitmap {
  require blocks.size == blocks_for(size)
  claim result.size == size
  claim every p in 0..size { result.has(p) == is_set(old blocks, p) }

  clear_padding(edit blocks, size)
  var tally = no_bits
  for block in blocks { add_set_bits(edit tally, block) }
  Bitmap { size, blocks, count: total(tally) }
}

pub fn Bitmap.has(self, position: Int) -> Bool {
  0 <= position < @size and is_set(@blocks, position)
}

// Lists the positions from lowest to highest, counting from `start`.
pub simd fn Bitmap.write_positions(self, start: Size, edit positions: [Int]) {
  require positions.size == @count

  var written = 0
  for at, block in @blocks {
    if written == positions.size { break }
    each_set_bit(nonzero_words(block), index => {
      each_set_bit(block[index], bit => {
        positions[written] = start + at * block_bits + index * 64 + bit
        written += 1
      })
    })
  }
}

inline fn each_set_bit(word: u64, visit: fn(Int)) {
  var left = word
  while left != 0 {
    decreases left

    visit(masks.first_set_bit(left))
    left = masks.clear_first_set_bit(left)
  }
}

// Which positions to keep, by whether they're in a first set and a second.
pub type Rule = both | either | first_only | not_first

pub spec fn keeps(rule: Rule, first: Bool, second: Bool) -> Bool {
  match rule {
    :both => first and second
    :either => first or second
    :first_only => first and not second
    :not_first => not first
  }
}

pub simd fn Bitmap.merged(self, rule: Rule, other: Bitmap) -> Bitmap {
  require other.size == @size
  claim result.size == @size
  claim every p in 0..@size { result.has(p) == keeps(rule, @has(p), other.has(p)) }

  match rule {
    :both => @merged_by(other, (a, b) => a & b)
    :either => @merged_by(other, (a, b) => a | b)
    :first_only => @merged_by(other, (a, b) => a & ~b)
    :not_first => @merged_by(other, (a, _) => ~a)
  }
}

inline fn Bitmap.merged_by(self, other: Bitmap, rule: fn(u64, u64) -> u64) -> Bitmap {
  require other.size == @size

  var blocks = List<Block>()
  blocks.reserve_exact(@blocks.size)
  for at, block in @blocks {
    invariant blocks.size == at
    invariant every done in 0..at {
      every word in 0..block_words {
        blocks[done][word] == rule(@blocks[done][word], other.blocks[done][word])
      }
    }

    blocks.push(combine(block, other.blocks[at], rule))
  }

  Bitmap.of_blocks(@size, blocks)
}
