// The numbers of one stack, and what it means for blocks to hold their digits.

import ../blocks { Block, block_bits, has_lane }
import ./digits { ends_below, has_digit, upper }

// A number of any size for each lane.
pub spec type Numbers { pub readonly lanes: List<Int> }
  claim @lanes.size == block_bits

pub spec fn Numbers.of(lanes: List<Int>) -> Numbers {
  require lanes.size == block_bits

  Numbers { lanes }
}

pub spec fn Numbers.over(self, divisor: Int) -> Numbers {
  opaque

  require divisor >= 1
  claim every lane in 0..block_bits { result.lanes[lane] == @lanes[lane].floor_div(divisor) }

  Numbers.of(range_list(0, block_bits).map(lane => @lanes[lane].floor_div(divisor)))
}

// Whether these are the other numbers without their digits below `shift`.
pub spec fn Numbers.are_upper_of(self, whole: Numbers, shift: Int) -> Bool {
  every lane in 0..block_bits { @lanes[lane] == upper(whole.lanes[lane], shift) }
}

// Whether a block has one digit of each lane's number.
pub spec fn is_digit_of(block: Block, numbers: Numbers, digit: Int) -> Bool {
  every lane in 0..block_bits {
    has_lane(block, lane) == has_digit(numbers.lanes[lane], digit)
  }
}

pub spec fn is_sign_of(block: Block, numbers: Numbers) -> Bool {
  every lane in 0..block_bits { has_lane(block, lane) == (numbers.lanes[lane] < 0) }
}

pub spec fn all_end_below(numbers: Numbers, digit: Int) -> Bool {
  every number in numbers.lanes { ends_below(number, digit) }
}

// Whether a stack has their lowest digits.
pub spec fn Numbers.are_in(self, stack: [Block]) -> Bool {
  every digit in 0..stack.size { is_digit_of(stack[digit], self, digit) }
}

// Whether the blocks are the earlier ones, and then the lowest digits of a stack's numbers.
pub spec fn has_appended(earlier: [Block], blocks: [Block], numbers: Numbers, digits: Int) -> Bool {
  blocks.size == earlier.size + digits
    and earlier.is_prefix_of(blocks)
    and every digit in 0..digits { is_digit_of(blocks[earlier.size + digit], numbers, digit) }
}
