part of arithmetic

// A stack's numbers before and after something is added to them.
pub spec data Addition { before: Numbers, addends: Numbers, after: Numbers }

// Whether the addends are added, or subtracted in the lanes of `negated`.
pub spec fn Addition.is_right(self, negated: Block) -> Bool {
  every lane in 0..block_bits {
    @after.lanes[lane]
      == @before.lanes[lane]
        + if has_lane(negated, lane) { -@addends.lanes[lane] } else { @addends.lanes[lane] }
  }
}

// The rest of an answer is the sum of the carry and the rest of the two sides. Flipping the bits of
// n gives -1 - n.
spec fn Addition.carries_in(self, lane: Int, negated: Block, carry: Block, digit: Int) -> Bool {
  require 0 <= lane < block_bits

  addend = upper(@addends.lanes[lane], digit)
  flipped = if has_lane(negated, lane) { -1 - addend } else { addend }
  upper(@after.lanes[lane], digit)
    == upper(@before.lanes[lane], digit) + flipped + Int(has_lane(carry, lane))
}

pub spec fn Addition.carries(self, negated: Block, carry: Block, digit: Int) -> Bool {
  every lane in 0..block_bits { @carries_in(lane, negated, carry, digit) }
}

spec fn is_full_adder(
  a: Block,
  b: Block,
  negated: Block,
  carry: Block,
  out: Block,
  next: Block,
) -> Bool {
  every lane in 0..block_bits {
    Int(has_lane(out, lane)) + 2 * Int(has_lane(next, lane))
      == Int(has_lane(a, lane))
        + Int(has_lane(b, lane) != has_lane(negated, lane))
        + Int(has_lane(carry, lane))
  }
}

// `add_blocks` gives one digit of the answers, and the right carry for the next.
pub proof fn carries_on(
  addition: Addition,
  negated: Block,
  a: Block,
  b: Block,
  carry: Block,
  digit: Int,
) {
  require digit >= 0, addition.carries(negated, carry, digit)
  require is_digit_of(a, addition.before, digit), is_digit_of(b, addition.addends, digit)
  claim every out: Block {
    every next: Block {
      if is_full_adder(a, b, negated, carry, out, next) {
        is_digit_of(out, addition.after, digit) and addition.carries(negated, next, digit + 1)
      }
    }
  }
}

// The sums or differences of one stack's lanes.
spec fn Operation.answers(self, left: Numbers, right: Numbers) -> Numbers {
  opaque

  claim every lane in 0..block_bits {
    result.lanes[lane] == @of(left.lanes[lane], right.lanes[lane])
  }

  Numbers.of(range_list(0, block_bits).map(lane => @of(left.lanes[lane], right.lanes[lane])))
}

proof fn one_more_digit_is_enough(addition: Addition, negated: Block, carry: Block, wider: Int) {
  require wider >= 0, addition.carries(negated, carry, wider)
  require all_end_below(addition.before, wider), all_end_below(addition.addends, wider)
  claim all_end_below(addition.after, wider + 1)
}

// The stack spells the answers, unless it has left out a plane that one of them needs.
proof fn stack_is_summed(
  answers: Numbers,
  wider: Int,
  shape: Shape,
  stack: [Block],
  extra: Block,
  sign: Block,
) {
  require 0 <= wider <= shape.digits <= wider + 1, stack.size == shape.depth()
  require all_end_below(answers, wider + 1)
  require every digit in 0..wider { is_digit_of(stack[digit], answers, digit) }
  require is_digit_of(extra, answers, wider), is_digit_of(sign, answers, wider + 1)
  require shape.digits == wider or stack[wider] == extra
  require not shape.has_sign or stack[shape.digits] == sign

  claim every lane in 0..block_bits {
    if (shape.digits > wider or extra[lane / 64] == sign[lane / 64])
        and (shape.has_sign or sign[lane / 64] == 0) {
      shape.number_in(stack, lane) == answers.lanes[lane]
    }
  } by {
    spelling_is_read(shape, stack, lane, answers.lanes[lane])
  }
}
