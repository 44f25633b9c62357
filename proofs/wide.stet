part of wide

// Whether it adds a weight times the numbers of a stack, in some of its lanes.
pub spec fn adds_multiple(
  addition: Addition,
  shape: Shape,
  stack: [Block],
  among: Block,
  weight: Int,
) -> Bool {
  every lane in 0..block_bits {
    addition.addends.lanes[lane]
        == (if has_lane(among, lane) { shape.number_in(stack, lane) } else { 0 })
      and addition.after.lanes[lane]
        == addition.before.lanes[lane] + weight * addition.addends.lanes[lane]
  }
}

// The final numbers from one digit up, less what the rest of the weight has still to add.
spec fn totals_lacking(addition: Addition, shift: Int, rest: Int) -> Numbers {
  opaque

  claim every lane in 0..block_bits {
    result.lanes[lane]
      == upper(addition.after.lanes[lane], shift) - rest * addition.addends.lanes[lane]
  }

  Numbers.of(
    range_list(0, block_bits)
      .map(lane => upper(addition.after.lanes[lane], shift) - rest * addition.addends.lanes[lane])
  )
}

// The step that leaves the rest of the weight even.
spec fn step_to_even(addition: Addition, shift: Int, rest: Int, next: Int) -> Addition {
  Addition {
    before: totals_lacking(addition, shift, rest),
    addends: addition.addends,
    after: totals_lacking(addition, shift, 2 * next),
  }
}

proof fn step_is_right(addition: Addition, shift: Int, rest: Int, next: Int, negated: Block) {
  require every lane in 0..block_bits {
    rest == 2 * next + if has_lane(negated, lane) { -1 } else { 1 }
  }

  claim step_to_even(addition, shift, rest, next).is_right(negated)
}

proof fn zero_has_no_digits(digit: Int) { claim upper(0, digit) == 0 }

proof fn addends_are_masked(
  addition: Addition,
  shape: Shape,
  stack: [Block],
  among: Block,
  weight: Int,
  depth: Int,
) {
  require adds_multiple(addition, shape, stack, among, weight)
  claim every digit in 0..depth {
    every lane in 0..block_bits {
      has_digit(addition.addends.lanes[lane], digit)
        == (shape.bit_in(stack, digit, lane) and has_lane(among, lane))
    }
  } by {
    zero_has_no_digits(digit)
    bit_is_digit(shape, stack, lane, digit)
  }
}

proof fn digit_moves(whole: Numbers, higher: Numbers, shift: Int, digit: Int) {
  require shift >= 0, digit >= 0, higher.are_upper_of(whole, shift)
  claim every lane in 0..block_bits {
    has_digit(higher.lanes[lane], digit) == has_digit(whole.lanes[lane], shift + digit)
  } by {
    upper_of_upper(whole.lanes[lane], shift, digit)
  }
}

proof fn halves_are_joined(whole: Numbers, higher: Numbers, stack: [Block], shift: Int) {
  require 0 <= shift <= stack.size, higher.are_upper_of(whole, shift)
  require whole.are_in(stack[..shift]), higher.are_in(stack[shift..])
  claim whole.are_in(stack)

  prove every digit in shift..stack.size { is_digit_of(stack[digit], whole, digit) } by {
    digit_moves(whole, higher, shift, digit - shift)
  }
}

proof fn lower_half_is_dropped(whole: Numbers, higher: Numbers, stack: [Block], shift: Int) {
  require 0 <= shift <= stack.size, higher.are_upper_of(whole, shift), whole.are_in(stack)
  claim higher.are_in(stack[shift..])

  prove every digit in 0..stack.size - shift {
    is_digit_of(stack[shift + digit], higher, digit)
  } by {
    digit_moves(whole, higher, shift, digit)
  }
}

// An even weight can't change the lowest digit.
proof fn digit_is_final(addition: Addition, totals: [Block], shift: Int, next: Int) {
  spec even = totals_lacking(addition, shift, 2 * next)
  spec halved = totals_lacking(addition, shift + 1, next)

  require 0 <= shift < totals.size
  require addition.after.are_in(totals[..shift]), even.are_in(totals[shift..])

  claim addition.after.are_in(totals[..shift + 1]), halved.are_in(totals[shift + 1..])

  // What's still to be added is even, so halving the totals halves it exactly.
  prove every lane in 0..block_bits {
    halved.lanes[lane] == upper(even.lanes[lane], 1)
      and has_digit(even.lanes[lane], 0) == has_digit(addition.after.lanes[lane], shift)
  }

  lower_half_is_dropped(even, halved, totals[shift..], 1)
}
