part of planes

proof fn reads_upper(shape: Shape, stack: [Block], lane: Int, digit: Int) {
  require 0 <= digit
  claim shape.read(stack, lane, digit) == upper(shape.read(stack, lane, 0), digit)

  if digit > 0 { reads_upper(shape, stack, lane, digit - 1) }
}

pub proof fn bit_is_digit(shape: Shape, stack: [Block], lane: Int, digit: Int) {
  require 0 <= digit
  claim shape.bit_in(stack, digit, lane) == has_digit(shape.number_in(stack, lane), digit)

  reads_upper(shape, stack, lane, digit)
}

// Whether a lane of a stack has a number's digits.
pub spec fn spells(stack: [Block], lane: Int, number: Int) -> Bool {
  every digit in 0..stack.size { has_lane(stack[digit], lane) == has_digit(number, digit) }
}

proof fn lane_is_spelled(shape: Shape, stack: [Block], lane: Int) {
  spec number = shape.number_in(stack, lane)

  require stack.size == shape.depth()

  claim shape.fits(number), spells(stack, lane, number)
  claim shape.bit_in(stack, shape.digits, lane) == (number < 0)

  reads_upper(shape, stack, lane, shape.digits)
  prove every digit in 0..stack.size {
    has_lane(stack[digit], lane) == has_digit(number, digit)
  } by {
    bit_is_digit(shape, stack, lane, digit)
  }
}

proof fn reads_spelled(shape: Shape, stack: [Block], lane: Int, number: Int, digit: Int) {
  require stack.size == shape.depth(), shape.fits(number), spells(stack, lane, number)
  require 0 <= digit <= shape.digits
  decreases shape.digits - digit
  claim shape.read(stack, lane, digit) == upper(number, digit)

  if digit < shape.digits { reads_spelled(shape, stack, lane, number, digit + 1) }
}

pub proof fn spelling_is_read(shape: Shape, stack: [Block], lane: Int, number: Int) {
  require stack.size == shape.depth(), shape.fits(number), spells(stack, lane, number)
  claim shape.number_in(stack, lane) == number

  reads_spelled(shape, stack, lane, number, 0)
}

proof fn zeros_spell_zero(shape: Shape, stack: [Block]) {
  require stack.size == shape.depth(), every block in stack { block == zeros }
  claim every lane in 0..block_bits { shape.number_in(stack, lane) == 0 } by {
    prove every digit in 0..=stack.size { ends_below(0, digit) and not has_digit(0, digit) }

    spelling_is_read(shape, stack, lane, 0)
  }
}

pub proof fn is_stored(planes: Planes, position: Int) {
  spec stack = planes.shape.stack_of(planes.blocks, position / block_bits)
  spec number = planes.number(position)

  require 0 <= position < planes.stack_count() * block_bits

  claim stack.size == planes.shape.depth(), spells(stack, position % block_bits, number)
  claim planes.shape.fits(number)
  claim planes.shape.bit_in(stack, planes.shape.digits, position % block_bits) == (number < 0)
  claim if planes.shape.digits <= int_digits { is_int(number) }

  lane_is_spelled(planes.shape, stack, position % block_bits)
  if planes.shape.digits <= int_digits { sign_repeats(number, planes.shape.digits, int_digits) }
  ints_have_63_digits(number)
}

pub proof fn numbers_are_ints(planes: Planes) {
  claim every p in 0..planes.size {
    planes.shape.digits > int_digits or is_int(planes.number(p))
  } by {
    is_stored(planes, p)
  }
}

proof fn overflow_is_significant(planes: Planes) {
  require planes.shape.digits > int_digits
  claim every p in 0..planes.padded_size() {
    is_int(planes.number(p)) != is_significant(planes.number(p), int_digits)
  } by {
    is_stored(planes, p)
    ints_have_63_digits(planes.number(p))
  }
}

// The numbers in one stack.
pub spec fn Planes.numbers(self, at: Int) -> Numbers {
  opaque

  claim every lane in 0..block_bits { result.lanes[lane] == @number(at * block_bits + lane) }

  Numbers.of(range_list(0, block_bits).map(lane => @number(at * block_bits + lane)))
}

pub proof fn digit_is_stored(planes: Planes, at: Int, digit: Int) {
  spec stack = planes.shape.stack_of(planes.blocks, at)
  spec index = min(digit, planes.shape.digits)

  require 0 <= at < planes.stack_count(), 0 <= digit

  claim is_digit_of(
    if index < stack.size { stack[index] } else { zeros },
    planes.numbers(at),
    digit,
  )

  prove every lane in 0..block_bits {
    planes.shape.bit_in(stack, digit, lane) == has_digit(planes.numbers(at).lanes[lane], digit)
  } by {
    bit_is_digit(planes.shape, stack, lane, digit)
  }
}

// The sign stands for any digit that the shape doesn't have.
proof fn sign_is_stored(planes: Planes, at: Int, digit: Int) {
  spec stack = planes.shape.stack_of(planes.blocks, at)
  spec index = planes.shape.digits

  require 0 <= at < planes.stack_count(), index <= digit

  claim is_sign_of(if index < stack.size { stack[index] } else { zeros }, planes.numbers(at))
  claim all_end_below(planes.numbers(at), digit)

  prove every lane, number in planes.numbers(at).lanes {
    planes.shape.bit_in(stack, index, lane) == (number < 0) and ends_below(number, digit)
  } by {
    is_stored(planes, at * block_bits + lane)
    sign_repeats(number, index, digit)
  }
}

// All that a loop over a stack's digits needs, if it reads up to `top`.
pub proof fn stack_is_stored(planes: Planes, at: Int, top: Int) {
  spec stack = planes.shape.stack_of(planes.blocks, at)
  spec digits = planes.shape.digits
  spec sign = if digits < stack.size { stack[digits] } else { zeros }

  require 0 <= at < planes.stack_count(), digits <= top

  claim stack.size == planes.shape.depth()
  claim is_sign_of(sign, planes.numbers(at)), all_end_below(planes.numbers(at), top)
  claim every digit in 0..=top {
    is_digit_of(if digit < digits { stack[digit] } else { sign }, planes.numbers(at), digit)
  } by {
    digit_is_stored(planes, at, digit)
  }

  sign_is_stored(planes, at, top)
}

pub proof fn wider_fits_all(planes: Planes, shape: Shape) {
  require shape.covers(planes.shape)
  claim every p in 0..planes.padded_size() { shape.fits(planes.number(p)) } by {
    is_stored(planes, p)
  }
}

pub proof fn holding_is_fitting(shape: Shape, value: Int) {
  require is_int(value)
  claim shape.holds(value) == shape.fits(value)

  digits = Shape.of(value).digits
  upper_is_shift(value, digits)
  if digits <= shape.digits {
    sign_repeats(value, digits, shape.digits)
  } else {
    upper_is_shift(value, digits - 1)
    if shape.fits(value) { sign_repeats(value, shape.digits, digits - 1) }
  }
}

pub proof fn stack_is_added(shape: Shape, before: [Block], after: [Block], at: Int) {
  require at >= 0, before.size == at * shape.depth(), before.is_prefix_of(after)
  require after.size == before.size + shape.depth()
  claim every p in 0..at * block_bits { shape.number_at(after, p) == shape.number_at(before, p) }
  claim shape.stack_of(after, at) == after[before.size..]
}

pub proof fn stack_is_appended(
  shape: Shape,
  earlier: [Block],
  blocks: [Block],
  at: Int,
  numbers: Numbers,
) {
  require at >= 0, earlier.size == at * shape.depth()
  require has_appended(earlier, blocks, numbers, shape.depth())
  require every lane in 0..block_bits { shape.fits(numbers.lanes[lane]) }
  claim every p in 0..at * block_bits { shape.number_at(blocks, p) == shape.number_at(earlier, p) }
  claim every p in at * block_bits..(at + 1) * block_bits {
    shape.number_at(blocks, p) == numbers.lanes[p - at * block_bits]
  }

  stack = blocks[earlier.size..]
  prove every lane in 0..block_bits { shape.number_in(stack, lane) == numbers.lanes[lane] } by {
    spelling_is_read(shape, stack, lane, numbers.lanes[lane])
  }
}

proof fn one_stack_changes(shape: Shape, before: [Block], after: [Block], count: Int, at: Int) {
  spec start = at * shape.depth()

  require 0 <= at < count, before.size == count * shape.depth(), after.size == before.size
  require every index in 0..after.size {
    start <= index < start + shape.depth() or after[index] == before[index]
  }

  claim 0 <= start, start + shape.depth() <= after.size
  claim shape.stack_of(before, at) == before[start..start + shape.depth()]
  claim shape.stack_of(after, at) == after[start..start + shape.depth()]
  claim every other in 0..count {
    other == at or shape.stack_of(after, other) == shape.stack_of(before, other)
  }
}

proof fn stack_is_reshaped(planes: Planes, at: Int, shape: Shape, stack: [Block]) {
  require 0 <= at < planes.stack_count(), stack.size == shape.depth()
  require every p in 0..planes.padded_size() { shape.fits(planes.number(p)) }
  require every digit in 0..stack.size {
    stack[digit] == planes.shape.digit_in(planes.stack(at), digit)
  }

  claim every p in at * block_bits..(at + 1) * block_bits {
    shape.number_in(stack, p % block_bits) == planes.number(p)
  } by {
    lane = p % block_bits
    prove every digit in 0..stack.size {
      has_lane(stack[digit], lane) == has_digit(planes.number(p), digit)
    } by {
      bit_is_digit(planes.shape, planes.stack(at), lane, digit)
    }

    spelling_is_read(shape, stack, lane, planes.number(p))
  }
}

spec fn changes_lane(before: Block, after: Block, lane: Int, is_on: Bool) -> Bool {
  every other in 0..block_bits {
    has_lane(after, other) == if other == lane { is_on } else { has_lane(before, other) }
  }
}

spec fn writes_lane(before: [Block], after: [Block], lane: Int, number: Int) -> Bool {
  before.size == after.size and every digit in 0..after.size {
    changes_lane(before[digit], after[digit], lane, has_digit(number, digit))
  }
}

proof fn one_lane_changes(planes: Planes, blocks: [Block], position: Int, value: Int) {
  spec shape = planes.shape
  spec at = position / block_bits

  require 0 <= position < planes.size, shape.fits(value)
  require every other in 0..planes.stack_count() {
    other == at or shape.stack_of(blocks, other) == shape.stack_of(planes.blocks, other)
  }

  require writes_lane(
    shape.stack_of(planes.blocks, at),
    shape.stack_of(blocks, at),
    position % block_bits,
    value,
  )

  claim every p in 0..planes.padded_size() {
    shape.number_at(blocks, p) == if p == position { value } else { planes.number(p) }
  } by {
    is_stored(planes, p)
    if p / block_bits == at {
      number = if p == position { value } else { planes.number(p) }
      spelling_is_read(shape, shape.stack_of(blocks, at), p % block_bits, number)
    }
  }
}

// An Int with zeros in place of all but its lowest `count` bits.
pub spec fn low_bits(number: Int, count: Int) -> Int {
  opaque
  if is_int(number) and 0 <= count < 64 { number & ~(-1 <<% count) } else { number }
}

proof fn next_low_bit(number: Int, digit: Int, word: u64, bit: Int) {
  require is_int(number),
    0 <= digit < 64,
    0 <= bit < 64,
    has_bit(word, bit) == has_digit(number, digit)
  claim low_bits(number, digit + 1) == low_bits(number, digit) | (Int((word >> bit) & 1) <<% digit)

  upper_is_shift(number, digit)
  mask_grows(number, digit)  // Without this, an importer's search runs out.
}

proof fn mask_grows(number: Int, digit: Int) {
  require is_int(number), 0 <= digit < 64

  spec grown = (number & ~(-1 <<% digit)) | (((number >> digit) & 1) <<% digit)
  claim if digit < 63 { grown == number & ~(-1 <<% (digit + 1)) } by bits
  claim if digit == 63 { grown == number } by bits
}

pub proof fn sign_restores(shape: Shape, number: Int) {
  require is_int(number), shape.digits <= int_digits, shape.fits(number)
  claim shape.sign_extended(low_bits(number, shape.depth())) == number

  upper_is_shift(number, shape.digits)
  shifts_restore(number, shape.digits)  // Without this, an importer's search runs out.
}

proof fn shifts_restore(number: Int, digits: Int) {
  require is_int(number), 0 <= digits <= 63, -1 <= number >> digits <= 0

  spec unused = 63 - digits
  spec without_sign = number & ~(-1 <<% digits)
  claim if number >= 0 { (without_sign <<% unused) >> unused == number } by bits
  claim if digits < 63 {
    ((number & ~(-1 <<% (digits + 1))) <<% unused) >> unused == number
  } by bits
}

// A word needs a plane if one of its numbers does, and only if one of the segment's does.
proof fn word_shows_needs(planes: Planes, position: Int) {
  require 0 <= position < planes.size

  spec shape = planes.shape
  spec stack = planes.stack(position / block_bits)
  spec word = position % block_bits / 64
  spec needs = needs_of_word(stack, shape, word)
  claim if planes.number(position) < 0 { needs.sign }
  claim if shape.digits > 0 and is_significant(planes.number(position), shape.digits - 1) {
    needs.top_digit
  }

  claim if needs.sign { planes.needs_sign() }
  claim if needs.top_digit { planes.needs_digit(shape.digits - 1) }

  is_stored(planes, position)
  signs = if shape.has_sign { stack[shape.digits][word] } else { 0 }
  if needs.sign {
    negative = position / 64 * 64 + masks.first_set_bit(signs)
    is_stored(planes, negative)
  }

  if needs.top_digit {
    widest = position / 64 * 64 + masks.first_set_bit(stack[shape.digits - 1][word] ^ signs)
    is_stored(planes, widest)
    prove is_significant(planes.number(widest), shape.digits - 1)
  }
}
