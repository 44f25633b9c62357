// Compares numbers as one would by hand: from the top digit down, the first that differs decides.

import ./blocks { Block, block_words, is_zero, ones, spread, zeros }
import ./planes { Plane, Width, block_of_digit, max_width, width_of }

// The columns say whether a comparison holds if its left side is less, equal or greater.
pub table Comparison | if_less: Bool | if_equal: Bool | if_greater: Bool {
  less               | true          | false          | false
  at_most            | true          | true           | false
  equal              | false         | true           | false
  not_equal          | true          | false          | true
  at_least           | false         | true           | true
  greater            | false         | false          | true
}

// Each digit settles about half of the ties, so a block is seldom done in fewer digits than this,
// and it isn't worth asking.
const digits_before_early_exit = 13

// The bitmap's padding may have bits set.
pub simd fn compare_with_number(left: [Plane], comparison: Comparison, right: Int) -> List<Block> {
  require 1 <= left.size <= max_width
  require every plane in left { plane.size == left[0].size }
  claim result.size == left[0].size

  width = max(left.size, width_of(right))
  compare(left, comparison, width, (digit, _) => [spread((right >> digit) & 1 == 1); block_words])
}

// The bitmap's padding may have bits set.
pub simd fn compare_with_planes(
  left: [Plane],
  comparison: Comparison,
  right: [Plane],
) -> List<Block> {
  require 1 <= left.size <= max_width, 1 <= right.size <= max_width
  require every plane in left { plane.size == left[0].size }
  require every plane in right { plane.size == left[0].size }
  claim result.size == left[0].size

  width = max(left.size, right.size)
  compare(left, comparison, width, (digit, at) => block_of_digit(right, digit, at))
}

inline fn compare(
  left: [Plane],
  comparison: Comparison,
  width: Width,
  right_block: fn(Int, Int) -> Block,
) -> List<Block> {
  require left.size >= 1

  if_less = spread(comparison.if_less)
  if_equal = spread(comparison.if_equal)
  if_greater = spread(comparison.if_greater)

  var bitmap = List<Block>()
  bitmap.reserve_exact(left[0].size)
  for at in 0..left[0].size {
    var greater = zeros, tied = ones

    // A 1 in the sign makes a number smaller, so there the two sides swap.
    left_sign = block_of_digit(left, width - 1, at)
    compare_digit(right_block(width - 1, at), left_sign, edit greater, edit tied)
    for digit in reverse 0..width - 1 {
      left_digit = block_of_digit(left, digit, at)
      compare_digit(left_digit, right_block(digit, at), edit greater, edit tied)
      if width - digit >= digits_before_early_exit and is_zero(tied) { break }
    }

    var holds = zeros
    for word in 0..block_words {
      less = ~(greater[word] | tied[word])
      holds[word] = (less & if_less) | (tied[word] & if_equal) | (greater[word] & if_greater)
    }

    bitmap.push(holds)
  }

  bitmap
}

inline fn compare_digit(left: Block, right: Block, edit greater: Block, edit tied: Block) {
  for word in 0..block_words {
    greater[word] |= tied[word] & left[word] & ~right[word]
    tied[word] &= ~(left[word] ^ right[word])
  }
}
