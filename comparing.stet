// Compares numbers as one would by hand: from the top digit down, the first that differs decides.

part proofs/comparing

import ./blocks {
  Block, blend_word, block_bits, block_words, blocks_by, combine, differing, has_lane, inverted,
  is_zero, ones, spread, stream_in, zeros,
}
import ./planes { Digits, Planes, holding_is_fitting, int_digits, is_stored, stack_is_stored }
import ./proofs/digits { is_int, upper, upper_decides, upper_is_shift }
import ./proofs/numbers { Numbers, is_digit_of, is_sign_of }

// The columns say whether a comparison holds if its left side is less, equal or greater.
pub table Comparison | if_less: Bool | if_equal: Bool | if_greater: Bool {
  less               | true          | false          | false
  at_most            | true          | true           | false
  equal              | false         | true           | false
  not_equal          | true          | false          | true
  at_least           | false         | true           | true
  greater            | false         | false          | true
}

// What each comparison means. It doesn't read the table, so a slip in that fails the proof.
pub spec fn Comparison.holds(self, left: Int, right: Int) -> Bool {
  match self {
    :less => left < right
    :at_most => left <= right
    :equal => left == right
    :not_equal => left != right
    :at_least => left >= right
    :greater => left > right
  }
}

// Whether a block has just the lanes where the comparison holds.
internal spec fn Comparison.picks(self, block: Block, left: Numbers, right: Numbers) -> Bool {
  every lane in 0..block_bits {
    has_lane(block, lane) == @holds(left.lanes[lane], right.lanes[lane])
  }
}

pub spec fn in_every_lane(number: Int) -> Numbers {
  opaque

  claim every lane in 0..block_bits { result.lanes[lane] == number }

  Numbers.of(range_list(0, block_bits).map(_ => number))
}

// Each digit settles about half of the ties, so a run of this many usually settles a whole block,
// and the digits below it needn't be read.
const run_digits = 14

// The bitmap's padding may have bits set.
pub simd fn compare_with_number(left: Planes, comparison: Comparison, right: Int) -> List<Block> {
  require left.shape.digits <= int_digits
  claim result.size == left.stack_count()
  claim every at, block in result {
    comparison.picks(block, left.numbers(at), in_every_lane(right))
  }

  proof holding_is_fitting(left.shape, right)
  if not left.shape.holds(right) {
    proof misfit_is_beyond(left, right)
    holds = if right < 0 { comparison.if_greater } else { comparison.if_less }
    return List.filled(left.stack_count(), if holds { ones } else { zeros })
  }

  lookahead = left.lookahead()

  // The limit's digits are spread once for the whole segment. `digit_in_every_lane` would do that
  // again for each stack, which makes a comparison up to a third slower.
  var right_digits = [u64(0); 64]
  for digit in 0..64 { right_digits[digit] = spread((right >> digit) & 1 == 1) }

  blocks_by(left.stack_count(), at => {
    proof stack_is_stored(left, at, left.shape.digits)
    proof limit_is_spread(right)
    stack = left.stack(at)
    standing = Standing.of_signs(left.shape.sign_in(stack), [spread(right < 0); block_words])
      .then_digits(left.shape.digits, beside_number(left, right, at), digit => {
        (stream_in(stack, digit, lookahead), [right_digits[digit]; block_words])
      })

    standing.passing(comparison)
  })
}

// The bitmap's padding may have bits set.
pub simd fn compare_with_planes(
  left: Planes,
  comparison: Comparison,
  right: Planes,
) -> List<Block> {
  require left.size == right.size
  claim result.size == left.stack_count()
  claim every at, block in result { comparison.picks(block, left.numbers(at), right.numbers(at)) }

  (left_lookahead, right_lookahead) = (left.lookahead(), right.lookahead())
  shared = min(left.shape.digits, right.shape.digits)
  digits = max(left.shape.digits, right.shape.digits)
  blocks_by(left.stack_count(), at => {
    proof stack_is_stored(left, at, digits)
    proof stack_is_stored(right, at, digits)
    a = left.stack(at)
    b = right.stack(at)
    standing = Standing.of_signs(left.shape.sign_in(a), right.shape.sign_in(b))
      .then_digits(digits, beside_planes(left, right, at), digit => {
        if digit < shared {
          (stream_in(a, digit, left_lookahead), stream_in(b, digit, right_lookahead))
        } else {
          (left.shape.digit_in(a, digit), right.shape.digit_in(b, digit))
        }
      })

    standing.passing(comparison)
  })
}

// How the two sides compare at a block of positions. `greater` means nothing where they're tied.
type Standing { tied: Block, greater: Block }

inline fn Standing.of_signs(left: Block, right: Block) -> Standing {
  claim every lane in 0..block_bits {
    result.sign(lane) == Int(has_lane(right, lane)) - Int(has_lane(left, lane))
  }

  Standing { tied: inverted(differing(left, right)), greater: right }
}

// Breaks ties by the digits below the sign, a run at a time. Each run is read upward, as it lies in
// memory, so within one the last difference decides.
inline fn Standing.then_digits(
  self,
  digits: Digits,
  sides: ProofOnly<Sides>,
  blocks_of: fn(Size) -> (Block, Block),
) -> Standing {
  proved require sides.are_ordered(self, digits)
  proved require every digit in 0..digits {
    if blocks_of(digit) returns blocks { sides.have_digits(blocks.0, blocks.1, digit) }
  }

  claim sides.are_ordered(result, 0)

  var standing = self, end = digits
  while end > 0 {
    invariant end <= digits and sides.are_ordered(standing, end)

    start = max(end - run_digits, 0)
    var run = Standing { tied: ones, greater: zeros }
    for digit in start..end {
      invariant sides.run_gives(run, start, digit)

      (left, right) = blocks_of(digit)
      proof run_rises(sides, run, left, right, start, digit)
      run = run.overruled_by(left, right)
    }

    proof run_breaks_ties(sides, standing, run, start, end)
    standing = standing.then(run)
    proof standing_is_final(sides, standing, start)
    if start == 0 or is_zero(standing.tied) { break }
    end = start
  }

  standing
}

// A higher digit decides wherever the two sides differ in it.
inline fn Standing.overruled_by(self, left: Block, right: Block) -> Standing {
  claim every lane in 0..block_bits {
    result.sign(lane)
      == if has_lane(left, lane) == has_lane(right, lane) {
        @sign(lane)
      } else if has_lane(left, lane) {
        1
      } else {
        -1
      }
  }

  var tied = @tied, greater = @greater
  for word in 0..block_words {
    greater[word] = blend_word(left[word] ^ right[word], left[word], greater[word])
    tied[word] &= ~(left[word] ^ right[word])
  }

  Standing { tied, greater }
}

// The lower digits decide wherever the two sides are tied.
inline fn Standing.then(self, lower: Standing) -> Standing {
  claim every lane in 0..block_bits {
    result.sign(lane) == if @sign(lane) == 0 { lower.sign(lane) } else { @sign(lane) }
  }

  var tied = @tied, greater = @greater
  for word in 0..block_words {
    greater[word] = blend_word(tied[word], lower.greater[word], greater[word])
    tied[word] &= lower.tied[word]
  }

  Standing { tied, greater }
}

inline fn Standing.passing(self, comparison: Comparison) -> Block {
  claim every lane in 0..block_bits { has_lane(result, lane) == comparison.holds(@sign(lane), 0) }

  if_less = spread(comparison.if_less)
  if_equal = spread(comparison.if_equal)
  if_greater = spread(comparison.if_greater)
  combine(
    @tied,
    @greater,
    (tied, greater) => blend_word(tied, if_equal, blend_word(greater, if_greater, if_less)),
  )
}
