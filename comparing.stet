// Compares numbers as one would by hand: from the top digit down, the first that differs decides.

import ./blocks { Block, block_words, blocks_by, combine, is_zero, ones, spread, stream_in, zeros }
import ./planes { Digits, Planes, int_digits }

// The columns say whether a comparison holds if its left side is less, equal or greater.
pub table Comparison | if_less: Bool | if_equal: Bool | if_greater: Bool {
  less               | true          | false          | false
  at_most            | true          | true           | false
  equal              | false         | true           | false
  not_equal          | true          | false          | true
  at_least           | false         | true           | true
  greater            | false         | false          | true
}

// Each digit settles about half of the ties, so a run of this many usually settles a whole block,
// and the digits below it needn't be read.
const run_digits = 14

// The bitmap's padding may have bits set.
pub simd fn compare_with_number(left: Planes, comparison: Comparison, right: Int) -> List<Block> {
  require left.shape.digits <= int_digits
  claim result.size == left.stack_count()

  if not left.shape.holds(right) {
    holds = if right < 0 { comparison.if_greater } else { comparison.if_less }
    return List.filled(left.stack_count(), if holds { ones } else { zeros })
  }

  lookahead = left.lookahead()
  var right_digits = [u64(0); 64]
  for digit in 0..64 { right_digits[digit] = spread((right >> digit) & 1 == 1) }

  blocks_by(left.stack_count(), at => {
    stack = left.stack(at)
    order = Order.of_signs(left.shape.sign_in(stack), [spread(right < 0); block_words])
      .then_digits(left.shape.digits, digit => {
        (stream_in(stack, digit, lookahead), [right_digits[digit]; block_words])
      })

    order.passing(comparison)
  })
}

// The bitmap's padding may have bits set.
pub simd fn compare_with_planes(
  left: Planes,
  comparison: Comparison,
  right: Planes,
) -> List<Block> {
  require left.size == right.size
  claim result.size == left.stack_count()

  (left_lookahead, right_lookahead) = (left.lookahead(), right.lookahead())
  shared = min(left.shape.digits, right.shape.digits)
  digits = max(left.shape.digits, right.shape.digits)
  blocks_by(left.stack_count(), at => {
    a = left.stack(at)
    b = right.stack(at)
    order = Order.of_signs(left.shape.sign_in(a), right.shape.sign_in(b))
      .then_digits(digits, digit => {
        if digit < shared {
          (stream_in(a, digit, left_lookahead), stream_in(b, digit, right_lookahead))
        } else {
          (left.shape.digit_in(a, digit), right.shape.digit_in(b, digit))
        }
      })

    order.passing(comparison)
  })
}

// How the two sides compare at a block of positions. `greater` means nothing where they're tied.
type Order { tied: Block, greater: Block }

inline fn Order.of_signs(left: Block, right: Block) -> Order {
  Order { tied: combine(left, right, (a, b) => ~(a ^ b)), greater: right }
}

// Breaks ties by the digits below the sign, a run at a time. Each run is read upward, as it lies in
// memory, so within one the last difference decides.
inline fn Order.then_digits(self, digits: Digits, blocks_of: fn(Size) -> (Block, Block)) -> Order {
  var tied = @tied, greater = @greater, end = digits
  while end > 0 {
    start = max(end - run_digits, 0)
    var run_tied = ones, run_greater = zeros
    for digit in start..end {
      (left, right) = blocks_of(digit)
      for word in 0..block_words {
        run_greater[word] = choose(left[word] ^ right[word], left[word], run_greater[word])
        run_tied[word] &= ~(left[word] ^ right[word])
      }
    }

    for word in 0..block_words {
      greater[word] = choose(tied[word], run_greater[word], greater[word])
      tied[word] &= run_tied[word]
    }

    if start == 0 or is_zero(tied) { break }
    end = start
  }

  Order { tied, greater }
}

inline fn Order.passing(self, comparison: Comparison) -> Block {
  if_less = spread(comparison.if_less)
  if_equal = spread(comparison.if_equal)
  if_greater = spread(comparison.if_greater)
  combine(
    @tied,
    @greater,
    (tied, greater) => choose(tied, if_equal, choose(greater, if_greater, if_less)),
  )
}

inline fn choose(which: u64, if_set: u64, if_clear: u64) -> u64 {
  (which & if_set) | (~which & if_clear)
}
