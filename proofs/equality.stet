// There's only one way to store a segment, which is what lets `==` compare blocks.

import ../bitmap { Bitmap, has_position }
import ../blocks { Block, block_bits, block_words, has_lane }
import ../planes { Planes, is_stored, stack_is_stored }
import ./digits { is_significant, sign_repeats }

proof fn words_are_equal(a: u64, b: u64) {
  require every bit in 0..64 { has_bit(a, bit) == has_bit(b, bit) }
  claim a == b
}

proof fn blocks_are_equal(a: Block, b: Block) {
  require every lane in 0..block_bits { has_lane(a, lane) == has_lane(b, lane) }
  claim a == b

  prove every word in 0..block_words { a[word] == b[word] } by { words_are_equal(a[word], b[word]) }
}

pub proof fn bitmaps_are_equal(a: Bitmap, b: Bitmap) {
  require a.size == b.size, every p in 0..a.size { a.has(p) == b.has(p) }
  claim a == b

  prove every at in 0..a.blocks.size { a.blocks[at] == b.blocks[at] } by {
    prove every lane in 0..block_bits {
      has_lane(a.blocks[at], lane) == has_lane(b.blocks[at], lane)
    } by {
      prove has_position(a.blocks, at * block_bits + lane)
        == has_position(b.blocks, at * block_bits + lane)
    }

    blocks_are_equal(a.blocks[at], b.blocks[at])
  }
}

spec fn have_same_numbers(a: Planes, b: Planes) -> Bool {
  a.size == b.size and every p in 0..a.size { a.number(p) == b.number(p) }
}

proof fn trimmed_is_smallest(trimmed: Planes, other: Planes) {
  require have_same_numbers(trimmed, other), trimmed.is_trimmed()
  claim other.shape.covers(trimmed.shape)

  prove every p in 0..other.size { other.shape.fits(trimmed.number(p)) } by { is_stored(other, p) }

  top = trimmed.shape.digits - 1
  if other.shape.digits <= top {
    prove every p in 0..other.size { not is_significant(trimmed.number(p), top) } by {
      sign_repeats(trimmed.number(p), other.shape.digits, top)
    }
  }
}

proof fn stacks_are_equal(a: Planes, b: Planes, count: Int) {
  spec end = count * a.shape.depth()

  require have_same_numbers(a, b), a.shape == b.shape, 0 <= count <= a.stack_count()

  claim 0 <= end <= a.blocks.size and a.blocks[..end] == b.blocks[..end]

  if count > 0 {
    at = count - 1
    stacks_are_equal(a, b, at)
    stack_is_equal(a, b, at)
  }
}

proof fn stack_is_equal(a: Planes, b: Planes, at: Int) {
  spec a_stack = a.shape.stack_of(a.blocks, at)
  spec b_stack = b.shape.stack_of(b.blocks, at)

  require have_same_numbers(a, b), a.shape == b.shape, 0 <= at < a.stack_count()

  claim a_stack == b_stack

  stack_is_stored(a, at, a.shape.digits)
  stack_is_stored(b, at, a.shape.digits)
  prove every digit in 0..a_stack.size { a_stack[digit] == b_stack[digit] } by {
    blocks_are_equal(a_stack[digit], b_stack[digit])
  }
}

pub proof fn planes_are_equal(a: Planes, b: Planes) {
  require have_same_numbers(a, b), a.is_trimmed(), b.is_trimmed()
  claim a == b

  trimmed_is_smallest(a, b)
  trimmed_is_smallest(b, a)
  stacks_are_equal(a, b, a.stack_count())
}
