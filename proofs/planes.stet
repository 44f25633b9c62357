part of planes

proof fn reads_upper(shape: Shape, stack: [Block], lane: Int, digit: Int) {
  require 0 <= digit
  claim shape.read(stack, lane, digit) == upper(shape.read(stack, lane, 0), digit)

  if digit > 0 { reads_upper(shape, stack, lane, digit - 1) }
}

pub proof fn bit_is_digit(shape: Shape, stack: [Block], lane: Int, digit: Int) {
  require 0 <= digit
  claim shape.bit_in(stack, digit, lane) == has_digit(shape.number_in(stack, lane), digit)

  reads_upper(shape, stack, lane, digit)
  unfold shape.number_in(stack, lane)
}

// Whether a lane of a stack has a number's digits.
pub spec fn spells(stack: [Block], lane: Int, number: Int) -> Bool {
  every digit in 0..stack.size { has_lane(stack[digit], lane) == has_digit(number, digit) }
}

pub proof fn lane_is_spelled(shape: Shape, stack: [Block], lane: Int) {
  spec number = shape.number_in(stack, lane)

  require stack.size == shape.depth()

  claim shape.fits(number), spells(stack, lane, number)
  claim shape.bit_in(stack, shape.digits, lane) == (number < 0)

  reads_upper(shape, stack, lane, shape.digits)
  unfold shape.number_in(stack, lane)
  prove every digit in 0..stack.size {
    has_lane(stack[digit], lane) == has_digit(number, digit)
  } by {
    bit_is_digit(shape, stack, lane, digit)
  }
}

proof fn reads_spelled(shape: Shape, stack: [Block], lane: Int, number: Int, digit: Int) {
  require stack.size == shape.depth(), shape.fits(number), spells(stack, lane, number)
  require 0 <= digit <= shape.digits
  decreases shape.digits - digit
  claim shape.read(stack, lane, digit) == upper(number, digit)

  if digit < shape.digits { reads_spelled(shape, stack, lane, number, digit + 1) }
  upper_step(number, digit)
}

pub proof fn spelling_is_read(shape: Shape, stack: [Block], lane: Int, number: Int) {
  require stack.size == shape.depth(), shape.fits(number), spells(stack, lane, number)
  claim shape.number_in(stack, lane) == number

  reads_spelled(shape, stack, lane, number, 0)
  unfold shape.number_in(stack, lane)
}

pub proof fn stack_is_whole(shape: Shape, blocks: [Block], count: Int, at: Int) {
  require 0 <= at < count, count * shape.depth() <= blocks.size
  claim 0 <= at * shape.depth(), at * shape.depth() + shape.depth() <= count * shape.depth()
  claim shape.stack_of(blocks, at) == blocks[at * shape.depth()..at * shape.depth() + shape.depth()]
  claim shape.stack_of(blocks, at).size == shape.depth()

  unfold shape.stack_of(blocks, at)
}

pub proof fn is_stored(planes: Planes, position: Int) {
  spec stack = planes.shape.stack_of(planes.blocks, position / block_bits)
  spec number = planes.number(position)

  require 0 <= position < planes.stack_count() * block_bits

  claim stack.size == planes.shape.depth(), spells(stack, position % block_bits, number)
  claim planes.shape.fits(number)
  claim if planes.shape.digits <= int_digits { is_int(number) }

  stack_is_whole(planes.shape, planes.blocks, planes.stack_count(), position / block_bits)
  lane_is_spelled(planes.shape, stack, position % block_bits)
  if planes.shape.digits <= int_digits { sign_repeats(number, planes.shape.digits, int_digits) }
  ints_have_63_digits(number)
}

// An Int with zeros in place of all but its lowest `count` bits.
pub spec fn low_bits(number: Int, count: Int) -> Int {
  opaque
  if is_int(number) and 0 <= count < 64 { number & ~(-1 <<% count) } else { number }
}

pub proof fn no_low_bits(number: Int) {
  require is_int(number)
  claim low_bits(number, 0) == 0
}

proof fn next_low_bit(number: Int, digit: Int, word: u64, bit: Int) {
  require is_int(number),
    0 <= digit < 64,
    0 <= bit < 64,
    has_bit(word, bit) == has_digit(number, digit)
  claim low_bits(number, digit + 1) == low_bits(number, digit) | (Int((word >> bit) & 1) <<% digit)

  upper_is_shift(number, digit)
  unfold low_bits(number, digit)
  unfold low_bits(number, digit + 1)
}

pub proof fn sign_restores(shape: Shape, number: Int) {
  require is_int(number), shape.digits <= int_digits, shape.fits(number)
  claim shape.sign_extended(low_bits(number, shape.depth())) == number

  upper_is_shift(number, shape.digits)
  unfold low_bits(number, shape.depth())
}
