// Works out one segment of a weighted score, a stack at a time.

import ./bitplanes { Overflow, Vector }
import ./blocks {
  Block, BlockCount, block_bits, blocks_for, clear_padding, combine, digit_in_every_lane,
  first_lane, is_zero, ones, segment_bits, segment_size, segments_for, stream_out, zeros,
}
import ./mask { Mask }
import ./planes { Planes, Shape, int_digits }
import ./wide { add_multiple, divide, remainder_digits }

// One part of a score. It borrows its vector and its mask.
pub type Term =
  | weighted(read Vector, Int)
  | weighted_among(read Vector, Int, read Mask)
  | bonus(read Mask, Int)

// Whether the term can be part of a score of that size.
pub fn Term.has_size(self, size: Int) -> Bool {
  match self {
    :weighted(vector, _) => vector.size == size
    :weighted_among(vector, _, among) => vector.size == size and among.size == size
    :bonus(among, _) => among.size == size
  }
}

// In this segment, what the term adds is no further from zero than 2 to this power.
fn Term.digits(self, index: Size) -> Int {
  match self {
    :weighted(vector, weight) | :weighted_among(vector, weight, _) =>
      vector.segments[index].shape.digits + Shape.of(weight).digits
    :bonus(_, bonus) => Shape.of(bonus).digits
  }
}

// Enough digits for any total in this segment, not counting the sign.
fn total_digits(terms: [Term], constant: Int, index: Size) -> Int {
  var widest = Shape.of(constant).digits
  for term in terms { widest = max(widest, term.digits(index)) }
  widest + u64(terms.size + 1).bit_width()
}

inline fn Term.add_to(self, edit totals: [Block], index: Size, at: BlockCount) {
  match self {
    :weighted(vector, weight) => {
      planes = vector.segments[index]
      add_multiple(edit totals, planes.shape, planes.stack(at), ones, weight)
    }
    :weighted_among(vector, weight, among) => {
      planes = vector.segments[index]
      chosen = among.segments[index].blocks[at]
      add_multiple(edit totals, planes.shape, planes.stack(at), chosen, weight)
    }
    :bonus(among, bonus) => {
      add_multiple(edit totals, Shape.of(1), [ones], among.segments[index].blocks[at], bonus)
    }
  }
}

pub simd fn score_segment(
  size: Size,
  terms: [Term],
  constant: Int,
  divisor: Int,
  index: Size,
) -> Planes fails Overflow {
  require index < segments_for(size), divisor >= 1

  length = segment_size(size, index)
  var in_range = List.filled(blocks_for(length), ones)
  clear_padding(edit in_range, length)

  digits = max(total_digits(terms, constant, index) - Shape.of(divisor).digits + 1, 0)
  lowest = remainder_digits(divisor)
  shape = Shape { digits: min(digits, int_digits), has_sign: true }
  var totals = List.filled(lowest + digits + 1, zeros), blocks = List<Block>()
  blocks.reserve_exact(in_range.size * shape.depth())
  for at, lanes in in_range {
    // The padding has to stay zero, so it doesn't get the constant.
    for digit in 0..totals.size {
      totals[digit] = combine(digit_in_every_lane(constant, digit), lanes, (a, b) => a & b)
    }

    for term in terms { term.add_to(edit totals, index, at) }
    divide(edit totals, divisor)

    scores = totals[lowest..]
    if first_too_wide(scores) is some(lane) {
      fail Overflow { position: index * segment_bits + at * block_bits + lane }
    }

    for digit in 0..shape.depth() { stream_out(edit blocks, scores[digit]) }
  }

  Planes.of_stacks(length, shape, blocks)
}

// The lowest lane whose number doesn't fit in an Int. The stack ends with the sign.
inline fn first_too_wide(stack: [Block]) -> Int? {
  sign = stack[stack.size - 1]
  var too_wide = zeros
  for digit in int_digits..stack.size {
    too_wide = combine(too_wide, combine(stack[digit], sign, (a, b) => a ^ b), (a, b) => a | b)
  }

  if is_zero(too_wide) { none } else { first_lane(too_wide) }
}
