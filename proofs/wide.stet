part of wide

// What a stack holds before and after something is added to it.
pub spec data Addition { before: Numbers, addends: Numbers, after: Numbers }

spec fn Addition.is_right(self, negated: Block) -> Bool {
  every lane in 0..block_bits {
    @after.lanes[lane]
      == @before.lanes[lane]
        + if has_lane(negated, lane) { -@addends.lanes[lane] } else { @addends.lanes[lane] }
  }
}

// Flipping the bits of n gives -1 - n.
spec fn Addition.carries_in(self, lane: Int, negated: Block, carry: Block, digit: Int) -> Bool {
  require 0 <= lane < block_bits

  addend = upper(@addends.lanes[lane], digit)
  flipped = if has_lane(negated, lane) { -1 - addend } else { addend }
  upper(@after.lanes[lane], digit)
    == upper(@before.lanes[lane], digit) + flipped + Int(has_lane(carry, lane))
}

spec fn Addition.carries(self, negated: Block, carry: Block, digit: Int) -> Bool {
  every lane in 0..block_bits { @carries_in(lane, negated, carry, digit) }
}

proof fn carries_on(
  addition: Addition,
  negated: Block,
  total: Block,
  addend: Block,
  flipped: Block,
  carry: Block,
  digit: Int,
) {
  require digit >= 0, addition.carries(negated, carry, digit)
  require is_digit_of(total, addition.before, digit), is_digit_of(addend, addition.addends, digit)
  require every word in 0..block_words { flipped[word] == addend[word] ^ negated[word] }
  claim every out: Block {
    every next: Block {
      if is_full_adder(total, flipped, 0, carry, out, next) {
        is_digit_of(out, addition.after, digit) and addition.carries(negated, next, digit + 1)
      }
    }
  } by {
    prove every lane in 0..block_bits {
      has_lane(out, lane) == has_digit(addition.after.lanes[lane], digit)
        and addition.carries_in(lane, negated, next, digit + 1)
    } by {
      prove has_lane(flipped, lane) == (has_lane(addend, lane) != has_lane(negated, lane))
      upper_step(addition.before.lanes[lane], digit)
    }
  }
}

// Whether it adds a weight times the numbers of a stack, in some of its lanes.
pub spec fn Addition.is_multiple(
  self,
  shape: Shape,
  stack: [Block],
  among: Block,
  weight: Int,
) -> Bool {
  every lane in 0..block_bits {
    @addends.lanes[lane] == (if has_lane(among, lane) { shape.number_in(stack, lane) } else { 0 })
      and @after.lanes[lane] == @before.lanes[lane] + weight * @addends.lanes[lane]
  }
}

// The final numbers from one digit up, less what the rest of the weight has still to add.
spec fn Addition.lacking(self, shift: Int, rest: Int) -> Numbers {
  opaque

  claim every lane in 0..block_bits {
    result.lanes[lane] == upper(@after.lanes[lane], shift) - rest * @addends.lanes[lane]
  }

  Numbers.of(
    range_list(0, block_bits)
      .map(lane => upper(@after.lanes[lane], shift) - rest * @addends.lanes[lane])
  )
}

// The step that leaves the rest of the weight even.
spec fn Addition.step(self, shift: Int, rest: Int, next: Int) -> Addition {
  Addition { before: @lacking(shift, rest), addends: @addends, after: @lacking(shift, 2 * next) }
}

proof fn step_is_right(addition: Addition, shift: Int, rest: Int, next: Int, negated: Block) {
  require every lane in 0..block_bits {
    rest == 2 * next + if has_lane(negated, lane) { -1 } else { 1 }
  }

  claim addition.step(shift, rest, next).is_right(negated)
}

proof fn zero_has_no_digits(digit: Int) { claim upper(0, digit) == 0 }

proof fn addends_are_masked(
  addition: Addition,
  shape: Shape,
  stack: [Block],
  among: Block,
  weight: Int,
  depth: Int,
) {
  require addition.is_multiple(shape, stack, among, weight)
  claim every digit in 0..depth {
    every lane in 0..block_bits {
      has_digit(addition.addends.lanes[lane], digit)
        == (shape.bit_in(stack, digit, lane) and has_lane(among, lane))
    }
  } by {
    zero_has_no_digits(digit)
    bit_is_digit(shape, stack, lane, digit)
  }
}

proof fn digit_moves(whole: Numbers, higher: Numbers, shift: Int, digit: Int) {
  require shift >= 0, digit >= 0, higher.are_upper_of(whole, shift)
  claim every lane in 0..block_bits {
    has_digit(higher.lanes[lane], digit) == has_digit(whole.lanes[lane], shift + digit)
  } by {
    upper_of_upper(whole.lanes[lane], shift, digit)
  }
}

proof fn halves_are_joined(whole: Numbers, higher: Numbers, stack: [Block], shift: Int) {
  require 0 <= shift <= stack.size, higher.are_upper_of(whole, shift)
  require whole.are_in(stack[..shift]), higher.are_in(stack[shift..])
  claim whole.are_in(stack)

  prove every digit in shift..stack.size { is_digit_of(stack[digit], whole, digit) } by {
    digit_moves(whole, higher, shift, digit - shift)
  }
}

proof fn lower_half_is_dropped(whole: Numbers, higher: Numbers, stack: [Block], shift: Int) {
  require 0 <= shift <= stack.size, higher.are_upper_of(whole, shift), whole.are_in(stack)
  claim higher.are_in(stack[shift..])

  prove every digit in 0..stack.size - shift {
    is_digit_of(stack[shift + digit], higher, digit)
  } by {
    digit_moves(whole, higher, shift, digit)
  }
}

// An even weight can't change the lowest digit.
proof fn digit_is_final(addition: Addition, totals: [Block], shift: Int, next: Int) {
  spec even = addition.lacking(shift, 2 * next)
  spec halved = addition.lacking(shift + 1, next)

  require 0 <= shift < totals.size
  require addition.after.are_in(totals[..shift]), even.are_in(totals[shift..])

  claim addition.after.are_in(totals[..shift + 1]), halved.are_in(totals[shift + 1..])

  prove every lane in 0..block_bits {
    halved.lanes[lane] == upper(even.lanes[lane], 1)
      and has_digit(even.lanes[lane], 0) == has_digit(addition.after.lanes[lane], shift)
  }

  lower_half_is_dropped(even, halved, totals[shift..], 1)
}
