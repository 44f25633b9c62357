part of arithmetic

// How many of the chosen numbers below position `end` have a digit.
spec fn with_digit(planes: Planes, chosen: [Block], digit: Int, end: Int) -> Int {
  count_below(end, p => is_counted(planes, chosen, digit, p))
}

spec fn is_counted(planes: Planes, chosen: [Block], digit: Int, position: Int) -> Bool {
  has_position(chosen, position) and has_digit(planes.number(position), digit)
}

// Like `chosen_sum`, leaving out the digits below `lowest`.
spec fn upper_sum(planes: Planes, chosen: [Block], lowest: Int, end: Int) -> Int {
  sum_below(end, p => if has_position(chosen, p) { upper(planes.number(p), lowest) } else { 0 })
}

proof fn digit_is_counted(planes: Planes, chosen: [Block], at: Int, digit: Int, bits: Block) {
  spec stack = planes.shape.stack_of(planes.blocks, at)

  require chosen.size == planes.stack_count(), 0 <= at < chosen.size, 0 <= digit < stack.size
  require every word in 0..block_words { bits[word] == stack[digit][word] & chosen[at][word] }

  claim with_digit(planes, chosen, digit, (at + 1) * block_bits)
    == with_digit(planes, chosen, digit, at * block_bits) + lane_count(bits)

  stack_is_stored(planes, at, planes.shape.digits)
  prove is_digit_of(stack[digit], planes.numbers(at), digit)
  count_continues(
    at * block_bits,
    block_bits,
    p => is_counted(planes, chosen, digit, p),
    lane => has_lane(bits, lane),
  )
  unfold lane_count(bits)
}

// The loop skips a stack where nothing is chosen, and a sign that isn't stored.
proof fn skipped_blocks_count_nothing(planes: Planes, chosen: [Block], at: Int) {
  require chosen.size == planes.stack_count(), 0 <= at < chosen.size
  claim every digit in 0..=planes.shape.digits {
    if digit == planes.shape.depth() or every word in 0..block_words { chosen[at][word] == 0 } {
      with_digit(planes, chosen, digit, (at + 1) * block_bits)
        == with_digit(planes, chosen, digit, at * block_bits)
    }
  } by {
    stack_is_stored(planes, at, planes.shape.digits)

    count_stays(at * block_bits, (at + 1) * block_bits, p => is_counted(planes, chosen, digit, p))
  }
}

proof fn sign_is_weighed(planes: Planes, chosen: [Block], end: Int) {
  spec sign = planes.shape.digits

  require end <= planes.padded_size()

  claim upper_sum(planes, chosen, sign, end) == -with_digit(planes, chosen, sign, end)

  wider_fits_all(planes, planes.shape)
  if end > 0 { sign_is_weighed(planes, chosen, end - 1) }
}

proof fn digit_is_weighed(planes: Planes, chosen: [Block], digit: Int, end: Int) {
  require digit >= 0
  claim upper_sum(planes, chosen, digit, end)
    == 2 * upper_sum(planes, chosen, digit + 1, end) + with_digit(planes, chosen, digit, end)

  if end > 0 { digit_is_weighed(planes, chosen, digit, end - 1) }
}

// Each term is an Int, so a segment's sum is far from overflowing an i128.
proof fn upper_sum_is_bounded(planes: Planes, chosen: [Block], lowest: Int, end: Int) {
  require 0 <= lowest <= planes.shape.digits <= int_digits, 0 <= end <= planes.padded_size()
  claim -(end << 63) <= upper_sum(planes, chosen, lowest, end) <= end << 63

  if end > 0 {
    upper_sum_is_bounded(planes, chosen, lowest, end - 1)
    is_stored(planes, end - 1)  // With at most 63 digits, the number is an Int.
    upper_is_shift(planes.number(end - 1), lowest)
  }
}

proof fn padding_adds_nothing(planes: Planes, chosen: [Block], end: Int) {
  require end <= planes.padded_size()
  claim upper_sum(planes, chosen, 0, end) == chosen_sum(planes, chosen, min(end, planes.size))

  if end > 0 { padding_adds_nothing(planes, chosen, end - 1) }
}
