part of arithmetic

// The sums or differences of one stack's lanes, which are written after the `earlier` blocks.
spec type Sum { left: Numbers, operation: Operation, right: Numbers, earlier: List<Block> }

spec fn Sum.answers(self) -> Numbers {
  opaque

  claim every lane in 0..block_bits {
    result.lanes[lane] == @operation.of(@left.lanes[lane], @right.lanes[lane])
  }

  Numbers.of(
    range_list(0, block_bits).map(lane => @operation.of(@left.lanes[lane], @right.lanes[lane]))
  )
}

// The rest of an answer is the sum of the carry and the rest of the two sides. Flipping the bits of
// n gives -1 - n.
spec fn Sum.carries_in(self, lane: Int, carry: Block, digit: Int) -> Bool {
  require 0 <= lane < block_bits

  right = upper(@right.lanes[lane], digit)
  addend = if @operation is :subtract { -1 - right } else { right }
  upper(@answers().lanes[lane], digit)
    == upper(@left.lanes[lane], digit) + addend + Int(has_lane(carry, lane))
}

spec fn Sum.carries(self, carry: Block, digit: Int) -> Bool {
  every lane in 0..block_bits { @carries_in(lane, carry, digit) }
}

spec fn Sum.is_written(self, blocks: [Block], digits: Int) -> Bool {
  blocks.size == @earlier.size + digits
    and @earlier.is_prefix_of(blocks)
    and every digit in 0..digits {
      is_digit_of(blocks[@earlier.size + digit], @answers(), digit)
    }
}

pub spec fn is_full_adder(
  a: Block,
  b: Block,
  flip: u64,
  carry: Block,
  out: Block,
  next: Block,
) -> Bool {
  every lane in 0..block_bits {
    Int(has_lane(out, lane)) + 2 * Int(has_lane(next, lane))
      == Int(has_lane(a, lane))
        + Int(has_lane(b, lane) != has_bit(flip, lane % 64))
        + Int(has_lane(carry, lane))
  }
}

proof fn adds_digit(sum: Sum, a: Block, b: Block, carry: Block, digit: Int) {
  require digit >= 0, sum.carries(carry, digit)
  require is_digit_of(a, sum.left, digit), is_digit_of(b, sum.right, digit)
  claim every out: Block {
    every next: Block {
      if is_full_adder(a, b, spread(sum.operation is :subtract), carry, out, next) {
        is_digit_of(out, sum.answers(), digit) and sum.carries(next, digit + 1)
      }
    }
  } by {
    prove every lane in 0..block_bits {
      has_lane(out, lane) == has_digit(sum.answers().lanes[lane], digit)
        and sum.carries_in(lane, next, digit + 1)
    } by {
      upper_step(sum.left.lanes[lane], digit)
      upper_step(sum.right.lanes[lane], digit)
      upper_step(sum.answers().lanes[lane], digit)
    }
  }
}

proof fn one_more_digit_is_enough(sum: Sum, carry: Block, wider: Int) {
  require wider >= 0, sum.carries(carry, wider)
  require all_end_below(sum.left, wider), all_end_below(sum.right, wider)
  claim all_end_below(sum.answers(), wider + 1)
}

// The stack spells the answers, unless it has left out a plane that one of them needs.
proof fn stack_is_summed(
  sum: Sum,
  wider: Int,
  shape: Shape,
  stack: [Block],
  extra: Block,
  sign: Block,
) {
  spec answers = sum.answers()

  require 0 <= wider <= shape.digits <= wider + 1, stack.size == shape.depth()
  require all_end_below(answers, wider + 1)
  require every digit in 0..wider { is_digit_of(stack[digit], answers, digit) }
  require is_digit_of(extra, answers, wider), is_digit_of(sign, answers, wider + 1)
  require shape.digits == wider or stack[wider] == extra
  require not shape.has_sign or stack[shape.digits] == sign

  claim every lane in 0..block_bits {
    if (shape.digits > wider or extra[lane / 64] == sign[lane / 64])
        and (shape.has_sign or sign[lane / 64] == 0) {
      shape.number_in(stack, lane) == answers.lanes[lane]
    }
  } by {
    upper_step(answers.lanes[lane], wider)
    prove has_lane(sign, lane) == (answers.lanes[lane] < 0)
    spelling_is_read(shape, stack, lane, answers.lanes[lane])
  }
}
