part proofs/adding, proofs/summing

import ./bitmap { has_position }
import ./blocks {
  Block, BlockCount, add_set_bits, block_bits, block_words, both, differing, has_lane, is_zero,
  lane_count, no_bits, prefetch_blocks, spread, stream_in, stream_out, total, zeros,
}
import ./planes {
  Digits, Planes, Shape, int_digits, is_stored, spelling_is_read, stack_is_added, stack_is_stored,
  wider_fits_all,
}
import ./proofs/counting { count_below, count_continues, count_stays, sum_below }
import ./proofs/digits { has_digit, upper, upper_is_shift, upper_step }
import ./proofs/numbers { Numbers, all_end_below, has_appended, is_digit_of }

// The sum of the chosen numbers below position `end`.
pub spec fn chosen_sum(planes: Planes, chosen: [Block], end: Int) -> Int {
  sum_below(end, p => if has_position(chosen, p) { planes.number(p) } else { 0 })
}

// Each plane adds its digit's weight once for each chosen position that has the digit.
pub simd fn sum_among(planes: Planes, chosen: [Block]) -> i128 {
  require chosen.size == planes.stack_count(), planes.shape.digits <= int_digits
  claim result == chosen_sum(planes, chosen, planes.size)

  digits = planes.shape.digits
  lookahead = planes.lookahead()
  var tallies = [no_bits; 64]
  for at, block in chosen {
    invariant every d in 0..=digits {
      tallies[d].sum() == with_digit(planes, chosen, d, at * block_bits)
    }

    proof skipped_blocks_count_nothing(planes, chosen, at)
    if is_zero(block) { continue }
    stack = planes.stack(at)
    for digit in 0..stack.size {
      invariant every d in 0..digit {
        tallies[d].sum() == with_digit(planes, chosen, d, (at + 1) * block_bits)
      }

      bits = both(stream_in(stack, digit, lookahead), block)
      proof digit_is_counted(planes, chosen, at, digit, bits)
      add_set_bits(edit tallies[digit], bits)
    }
  }

  // The sign's weight is negative.
  spec end = planes.padded_size()
  proof sign_is_weighed(planes, chosen, end)
  var sum: i128 = -total(tallies[digits])
  for digit in reverse 0..digits {
    invariant sum == upper_sum(planes, chosen, digit, end)

    proof digit_is_weighed(planes, chosen, digit, end)
    proof upper_sum_is_bounded(planes, chosen, digit + 1, end)
    sum = sum * 2 + total(tallies[digit])
  }

  proof padding_adds_nothing(planes, chosen, end)
  sum
}

pub type Operation = add | subtract

pub spec fn Operation.of(self, left: Int, right: Int) -> Int {
  match self {
    :add => left + right
    :subtract => left - right
  }
}

pub spec fn Operation.gives(self, left: Planes, right: Planes, answer: Planes) -> Bool {
  answer.size == left.size
    and answer.is_trimmed()
    and every p in 0..answer.size { answer.number(p) == @of(left.number(p), right.number(p)) }
}

// An empty list with room for any sum or difference of the two.
pub fn room_for_sum(left: Planes, right: Planes) -> List<Block> {
  var blocks = List<Block>()
  blocks.reserve_exact(left.stack_count() * (max(left.shape.digits, right.shape.digits) + 2))
  blocks
}

// Adds or subtracts two segments, a stack at a time. The result may need a sign, and one more digit
// than the wider side. It starts with neither, and starts again if a stack needs one. That happens
// at most twice, and usually at the first stack.
pub simd fn ripple(
  left: Planes,
  operation: Operation,
  right: Planes,
  take room: List<Block>,
) -> Planes {
  require left.size == right.size, room.is_empty()
  proved require left.shape.digits <= int_digits, right.shape.digits <= int_digits
  claim operation.gives(left, right, result)

  wider = max(left.shape.digits, right.shape.digits)
  stack_count = left.stack_count()
  var blocks = room

  var has_extra = false, has_sign = false, at = 0
  while at < stack_count {
    spec shape = Shape { digits: wider + Int(has_extra), has_sign }

    // A restart clears the blocks, so they're always `at` whole stacks.
    invariant 0 <= at <= stack_count and blocks.size == at * shape.depth()

    // The stacks that are written spell the answers, in the shape that's being tried.
    invariant every p in 0..at * block_bits {
      shape.number_at(blocks, p) == operation.of(left.number(p), right.number(p))
    }

    decreases (3 - Int(has_extra) - Int(has_sign)) * stack_count - at

    spec earlier = blocks
    spec answers = operation.answers(left.numbers(at), right.numbers(at))
    (extra, sign) = add_stack(left, operation, right, at, edit blocks)
    if has_extra { stream_out(edit blocks, extra) }
    if has_sign { stream_out(edit blocks, sign) }
    proof stack_is_added(shape, earlier, blocks, at)
    proof stack_is_summed(answers, wider, shape, blocks[earlier.size..], extra, sign)

    lacks_extra = not has_extra and not is_zero(differing(extra, sign))
    lacks_sign = not has_sign and not is_zero(sign)
    if lacks_extra or lacks_sign {
      has_extra = has_extra or lacks_extra
      has_sign = has_sign or lacks_sign
      blocks.clear()
      at = 0
    } else {
      at += 1
    }
  }

  Planes.of_stacks(left.size, Shape { digits: wider + Int(has_extra), has_sign }, blocks)
}

// Ripples a carry up through one stack, and appends as many of the answers' digits as the wider
// side has. It returns the next digit and the sign, which may not need planes.
inline fn add_stack(
  left: Planes,
  operation: Operation,
  right: Planes,
  at: BlockCount,
  edit blocks: List<Block>,
) -> (Block, Block) {
  spec answers = operation.answers(left.numbers(at), right.numbers(at))
  spec digits = max(left.shape.digits, right.shape.digits)
  proved require left.size == right.size, at < left.stack_count()
  claim has_appended(old blocks, blocks, answers, digits), all_end_below(answers, digits + 1)
  claim is_digit_of(result.0, answers, digits), is_digit_of(result.1, answers, digits + 1)

  shared = min(left.shape.digits, right.shape.digits)
  wider = max(left.shape.digits, right.shape.digits)
  proof stack_is_stored(left, at, wider)
  proof stack_is_stored(right, at, wider)
  proof stack_is_stored(left, at, wider + 1)
  proof stack_is_stored(right, at, wider + 1)
  a = left.stack(at)
  b = right.stack(at)
  a_sign = left.shape.sign_in(a)
  b_sign = right.shape.sign_in(b)
  negated = [spread(operation is :subtract); block_words]
  addition: ProofOnly<Addition> =
    proof_only(Addition { before: left.numbers(at), addends: right.numbers(at), after: answers })
  var carry = copy negated

  // The narrower side's sign stands for the digits that it lacks. One loop would have to test for
  // that at each digit, which is up to 30% slower.
  append_digits(edit blocks, 0, shared, negated, edit carry, addition, digit => {
    (stream_in(a, digit, prefetch_blocks), stream_in(b, digit, prefetch_blocks))
  })

  append_digits(edit blocks, shared, left.shape.digits, negated, edit carry, addition, digit => {
    (stream_in(a, digit, prefetch_blocks), b_sign)
  })

  append_digits(edit blocks, left.shape.digits, wider, negated, edit carry, addition, digit => {
    (a_sign, stream_in(b, digit, prefetch_blocks))
  })

  proof one_more_digit_is_enough(addition, negated, carry, wider)
  proof carries_on(addition, negated, a_sign, b_sign, carry, wider)
  extra = add_blocks(a_sign, b_sign, negated, edit carry)
  proof carries_on(addition, negated, a_sign, b_sign, carry, wider + 1)
  (extra, add_blocks(a_sign, b_sign, negated, edit carry))
}

// Appends the answers' digits from `start` up to `end`, after their lower ones.
inline fn append_digits(
  edit blocks: List<Block>,
  start: Digits,
  end: Digits,
  negated: Block,
  edit carry: Block,
  addition: ProofOnly<Addition>,
  blocks_of: fn(Size) -> (Block, Block),
) {
  proved require start <= end, start <= blocks.size

  spec earlier = (old blocks)[..old blocks.size - start]
  proved require has_appended(earlier, blocks, addition.after, start)
  proved require addition.carries(negated, carry, start)
  proved require every digit in start..end {
    if blocks_of(digit) returns sides {
      is_digit_of(sides.0, addition.before, digit) and is_digit_of(sides.1, addition.addends, digit)
    }
  }

  claim has_appended(earlier, blocks, addition.after, end), addition.carries(negated, carry, end)

  for digit in start..end {
    invariant has_appended(earlier, blocks, addition.after, digit)

    // The carry is all that the lower digits pass on to the higher ones.
    invariant addition.carries(negated, carry, digit)

    (a, b) = blocks_of(digit)
    proof carries_on(addition, negated, a, b, carry, digit)
    stream_out(edit blocks, add_blocks(a, b, negated, edit carry))
  }
}

// One digit of a + b, or of a - b in the lanes of `negated`. To subtract is to add the flipped bits
// and 1, so the lowest digit's carry has to be `negated` too.
pub inline fn add_blocks(a: Block, b: Block, negated: Block, edit carry: Block) -> Block {
  claim is_full_adder(a, b, negated, old carry, result, carry)

  var sum = zeros
  for word in 0..block_words {
    (sum[word], carry[word]) = add_bits(a[word], b[word] ^ negated[word], carry[word])
  }

  sum
}

// A full adder for each bit of a word. It returns the sums and the carries.
inline fn add_bits(a: u64, b: u64, carry: u64) -> (u64, u64) {
  claim every k in 0..64 {
    Int(has_bit(result.0, k)) + 2 * Int(has_bit(result.1, k))
      == Int(has_bit(a, k)) + Int(has_bit(b, k)) + Int(has_bit(carry, k))
  }

  (a ^ b ^ carry, (a & b) | (carry & (a | b)))
}
