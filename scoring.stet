// Works out one segment of a weighted score, a stack at a time.

part proofs/scoring

import ./arithmetic { Addition }
import ./bitplanes { Vector }
import ./blocks {
  Block, BlockCount, block_bits, block_words, blocks_for, both, clear_padding, differing,
  digit_in_every_lane, either, first_lane, has_lane, is_set, is_zero, ones, segment_bits,
  segment_size, segments_for, stream_out, zeros,
}
import ./mask { Mask }
import ./planes { Planes, Shape, int_digits, is_stored, stack_is_appended }
import ./proofs/digits { digits_give_range, ends_below, ints_have_63_digits, is_int, sign_repeats }
import ./proofs/numbers { Numbers, all_end_below, has_appended, is_digit_of }
import ./wide { add_multiple, divide, remainder_digits_for }

// One part of a score. It borrows its vector and its mask.
pub type Term =
  | weighted(read Vector, Int)
  | weighted_among(read Vector, Int, read Mask)
  | bonus(read Mask, Int)

// Whether the term can be part of a score of that size.
pub fn Term.has_size(self, size: Int) -> Bool {
  match self {
    :weighted(vector, _) => vector.size == size
    :weighted_among(vector, _, among) => vector.size == size and among.size == size
    :bonus(among, _) => among.size == size
  }
}

// Like `has`, for a position of any size.
pub spec fn is_among(mask: Mask, position: Int) -> Bool { is_int(position) and mask.has(position) }

// What the term adds at a position.
pub spec fn Term.value_at(self, position: Int) -> Int {
  match self {
    :weighted(vector, weight) => weight * vector.number(position)
    :weighted_among(vector, weight, among) => if is_among(among, position) {
      weight * vector.number(position)
    } else {
      0
    }
    :bonus(among, bonus) => if is_among(among, position) { bonus } else { 0 }
  }
}

// The score at a position, in arithmetic that has no limit.
pub spec fn exact_score(terms: [Term], constant: Int, divisor: Int, position: Int) -> Int {
  require divisor >= 1

  (terms.sum(term => term.value_at(position)) + constant).floor_div(divisor)
}

pub proof fn order_of_terms_is_ignored(
  a: [Term],
  b: [Term],
  constant: Int,
  divisor: Int,
  position: Int,
) {
  require is_permutation(a, b), divisor >= 1
  claim exact_score(a, constant, divisor, position) == exact_score(b, constant, divisor, position)
}

// In this segment, what the term adds is no further from zero than 2 to this power.
fn Term.digits(self, size: Size, index: Size) -> Size {
  require @has_size(size), index < segments_for(size)
  claim result <= 2 * int_digits

  match self {
    :weighted(vector, weight) | :weighted_among(vector, weight, _) =>
      vector.segments[index].shape.digits + Shape.of(weight).digits
    :bonus(_, bonus) => Shape.of(bonus).digits
  }
}

// Enough digits for any score in this segment, not counting the sign.
fn score_digits(size: Size, terms: [Term], constant: Int, divisor: Int, index: Size) -> Size {
  require index < segments_for(size), divisor >= 1, every term in terms { term.has_size(size) }
  claim result <= 3 * 64
  claim every p in index * segment_bits..index * segment_bits + segment_size(size, index) {
    ends_below(exact_score(terms, constant, divisor, p), result)
  }

  var widest = Shape.of(constant).digits
  for term in terms { widest = max(widest, term.digits(size, index)) }

  // The constant counts as one more term. Dividing drops a digit for each of the divisor's but one.
  total_digits = widest + Shape.of(terms.size + 1).digits
  digits = max(total_digits - Shape.of(divisor).digits + 1, 0)
  prove every p in index * segment_bits..index * segment_bits + segment_size(size, index) {
    ends_below(exact_score(terms, constant, divisor, p), digits)
  } by {
    total_is_bounded(size, terms, constant, index, p, widest)
    quotient_is_bounded(
      terms.sum(term => term.value_at(p)) + constant,
      total_digits,
      divisor,
      digits,
    )
  }

  digits
}

inline fn Term.add_to(
  self,
  edit totals: [Block],
  size: Size,
  index: Size,
  at: BlockCount,
  addition: ProofOnly<Addition>,
) {
  require @has_size(size), index < segments_for(size), at < blocks_for(segment_size(size, index))
  proved require addition.before.are_in(totals), @is_added_by(addition, first_position(index, at))
  claim addition.after.are_in(totals)

  match self {
    :weighted(vector, weight) => {
      planes = vector.segments[index]
      proof vector_has_lanes(vector, index, at)
      add_multiple(edit totals, planes.shape, planes.stack(at), ones, weight, addition)
    }
    :weighted_among(vector, weight, among) => {
      planes = vector.segments[index]
      chosen = among.segments[index].blocks[at]
      proof vector_has_lanes(vector, index, at)
      add_multiple(edit totals, planes.shape, planes.stack(at), chosen, weight, addition)
    }
    :bonus(among, bonus) => {
      chosen = among.segments[index].blocks[at]
      proof mask_has_lanes(among, index, at)
      add_multiple(edit totals, Shape.of(1), [ones], chosen, bonus, addition)
    }
  }
}

// Fills a stack with the low digits of its positions' totals. The padding has to stay zero, so only
// the lanes that are in range get the constant.
inline fn add_up(
  edit totals: [Block],
  size: Size,
  terms: [Term],
  constant: Int,
  index: Size,
  at: BlockCount,
  in_range: Block,
) {
  require index < segments_for(size), at < blocks_for(segment_size(size, index))
  require every term in terms { term.has_size(size) }

  spec first = first_position(index, at)
  proved require every lane in 0..block_bits { has_lane(in_range, lane) == (first + lane < size) }
  claim totals_from(first, size, terms, constant).are_in(totals)

  for digit in 0..totals.size {
    block = both(digit_in_every_lane(constant, digit), in_range)
    proof sign_repeats(0, 0, digit)
    prove is_digit_of(block, totals_from(first, size, terms[..0], constant), digit)
    totals[digit] = block
  }

  for done, term in terms {
    invariant totals_from(first, size, terms[..done], constant).are_in(totals)

    spec addition = addition_of(first, size, terms, constant, done)
    term.add_to(edit totals, size, index, at, proof_only(addition))
  }
}

// One segment of a score, or else the lowest of its positions that overflows, as a position of the
// whole vector. That isn't a failure, since a proof can't follow one out of a parallel loop.
pub type Scored = segment(Planes) | overflow(Int)

pub spec fn Scored.is_right(
  self,
  size: Size,
  terms: [Term],
  constant: Int,
  divisor: Int,
  index: Size,
) -> Bool {
  require index < segments_for(size), divisor >= 1

  start = index * segment_bits
  end = start + segment_size(size, index)
  match self {
    :segment(planes) => planes.size == end - start
      and planes.is_trimmed()
      and planes.shape.digits <= int_digits
      and every p in start..end {
        planes.number(p - start) == exact_score(terms, constant, divisor, p)
      }
      and every p in start..end { is_int(exact_score(terms, constant, divisor, p)) }
    :overflow(position) => start <= position < end and every p in start..=position {
      is_int(exact_score(terms, constant, divisor, p)) == (p < position)
    }
  }
}

pub simd fn score_segment(
  size: Size,
  terms: [Term],
  constant: Int,
  divisor: Int,
  index: Size,
) -> Scored {
  require index < segments_for(size), divisor >= 1, every term in terms { term.has_size(size) }

  claim result.is_right(size, terms, constant, divisor, index)

  start = index * segment_bits
  length = segment_size(size, index)
  var in_range = List.filled(blocks_for(length), ones)
  clear_padding(edit in_range, length)

  digits = score_digits(size, terms, constant, divisor, index)
  remainder_digits = remainder_digits_for(divisor)
  shape = Shape { digits: min(digits, int_digits), has_sign: true }
  var totals = List.filled(remainder_digits + digits + 1, zeros), blocks = List<Block>()
  blocks.reserve_exact(in_range.size * shape.depth())
  for at, lanes in in_range {
    invariant blocks.size == at * shape.depth(), totals.size == remainder_digits + digits + 1
    invariant every p in 0..at * block_bits {
      shape.number_at(blocks, p) == padded_score(size, terms, constant, divisor, start + p)
    }

    invariant every p in start..start + at * block_bits {
      is_int(padded_score(size, terms, constant, divisor, p))
    }

    spec first = first_position(index, at)
    spec dividends = totals_from(first, size, terms, constant)
    spec numbers = dividends.over(divisor)
    proof scores_are_quotients(size, terms, constant, divisor, index, at, digits)
    prove every lane in 0..block_bits { has_lane(lanes, lane) == (first + lane < size) } by {
      prove is_set(in_range, at * block_bits + lane) == has_lane(lanes, lane)
    }

    add_up(edit totals, size, terms, constant, index, at, lanes)
    divide(edit totals, divisor, proof_only(dividends))

    scores = totals[remainder_digits..]
    if first_too_wide(scores, proof_only(numbers)) is some(lane) {
      return :overflow(start + at * block_bits + lane)
    }

    spec earlier = blocks
    for digit in 0..shape.depth() {
      invariant has_appended(earlier, blocks, numbers, digit)

      stream_out(edit blocks, scores[digit])
    }

    prove every lane in 0..block_bits { shape.fits(numbers.lanes[lane]) } by {
      ints_have_63_digits(numbers.lanes[lane])
    }

    proof stack_is_appended(shape, earlier, blocks, at, numbers)
  }

  :segment(Planes.of_stacks(length, shape, blocks))
}

// The lowest lane whose number doesn't fit in an Int. The stack ends with the sign.
inline fn first_too_wide(stack: [Block], numbers: ProofOnly<Numbers>) -> Int? {
  require stack.size > 0
  proved require numbers.are_in(stack), all_end_below(numbers, stack.size - 1)
  claim if result is some(lane) { 0 <= lane < block_bits and not is_int(numbers.lanes[lane]) }
  claim every lane in 0..(result else block_bits) { is_int(numbers.lanes[lane]) }

  sign = stack[stack.size - 1]
  var too_wide = zeros
  for digit in reverse min(int_digits, stack.size - 1)..stack.size - 1 {
    invariant every lane in 0..block_bits {
      has_lane(too_wide, lane) != ends_below(numbers.lanes[lane], digit)
    }

    differs = differing(stack[digit], sign)
    proof digit_shows_width(numbers, stack, digit, differs)
    too_wide = either(too_wide, differs)
  }

  proof narrow_numbers_are_ints(numbers, stack.size - 1)
  if is_zero(too_wide) { none } else { first_lane(too_wide) }
}
