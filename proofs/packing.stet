part of packing

spec fn numbers_of_word(planes: Planes, word: Int) -> List<Int> {
  opaque

  claim result.size == 64, every lane in 0..64 { result[lane] == planes.number(word * 64 + lane) }

  range_list(0, 64).map(lane => planes.number(word * 64 + lane))
}

// Whether one word of a stack's first `depth` blocks has the digits of 64 numbers.
spec fn word_spells(stack: [Block], word: Int, numbers: [Int], depth: Int) -> Bool {
  0 <= word < block_words
    and numbers.size == 64
    and depth <= stack.size
    and every digit in 0..depth {
      every lane in 0..64 {
        has_bit(stack[digit][word], lane) == has_digit(numbers[lane], digit)
      }
    }
}

proof fn word_is_stored(planes: Planes, word: Int) {
  spec stack = planes.shape.stack_of(planes.blocks, word / block_words)
  spec numbers = numbers_of_word(planes, word)

  require 0 <= word * 64 < planes.size, planes.shape.digits <= int_digits

  claim word_spells(stack, word % block_words, numbers, stack.size)
  claim every lane in 0..64 {
    is_int(numbers[lane]) and planes.shape.fits(numbers[lane]) and low_bits(numbers[lane], 0) == 0
  } by {
    is_stored(planes, word * 64 + lane)
  }

  prove every lane in 0..64 {
    every digit in 0..stack.size {
      has_bit(stack[digit][word % block_words], lane) == has_digit(numbers[lane], digit)
    }
  } by {
    is_stored(planes, word * 64 + lane)
  }
}

// An Int's digits from `lowest` up to `end`, which are at most eight.
spec fn byte_of(number: Int, lowest: Int, end: Int) -> u8 {
  opaque

  claim if end == lowest { result == 0 }

  if not (is_int(number) and 0 <= lowest < 64 and lowest < end <= lowest + 8) { return 0 }
  u8.wrap(number >> lowest) & (u8(255) >> (lowest + 8 - end))
}

proof fn next_bit_of_byte(number: Int, lowest: Int, digit: Int) {
  require is_int(number), 0 <= lowest <= digit < min(lowest + 8, 64)
  claim byte_of(number, lowest, digit + 1)
    == byte_of(number, lowest, digit)
      | if has_digit(number, digit) { u8(1) << (digit - lowest) } else { 0 }

  upper_is_shift(number, digit)
  unfold byte_of(number, lowest, digit)
  unfold byte_of(number, lowest, digit + 1)
}

proof fn next_byte(number: Int, lowest: Int, end: Int) {
  require is_int(number), 0 <= lowest < end <= min(lowest + 8, 64)
  claim low_bits(number, end)
    == low_bits(number, lowest) | (Int(byte_of(number, lowest, end)) <<% lowest)
}

proof fn bit_of_byte(number: Int, lowest: Int, digit: Int) {
  require is_int(number), 0 <= lowest <= digit < min(lowest + 8, 64)
  claim (u8.wrap(number >> lowest) & (u8(1) << (digit - lowest)) != 0) == has_digit(number, digit)

  upper_is_shift(number, digit)
}

proof fn width_of_either(a: u64, b: u64) {
  claim (a | b).bit_width() == max(a.bit_width(), b.bit_width())
}

spec fn keeps_other_words(before: [Block], after: [Block], word: Int) -> Bool {
  before.size == after.size and every digit in 0..after.size {
    every other in 0..block_words { other == word or after[digit][other] == before[digit][other] }
  }
}

spec fn is_blank_from(stack: [Block], first: Int) -> Bool {
  every block in stack {
    every word in max(first, 0)..block_words { block[word] == 0 }
  }
}

// Whether one word of a stack has the digits of its share of the stack's numbers.
spec fn is_packed(stack: [Block], word: Int, numbers: [Int]) -> Bool {
  0 <= word < block_words and every digit in 0..stack.size {
    every lane in 0..64 {
      has_bit(stack[digit][word], lane) == has_digit(or_zero(numbers, word * 64 + lane), digit)
    }
  }
}

proof fn padding_is_packed(stack: [Block], numbers: [Int]) {
  require is_blank_from(stack, numbers.size.ceil_div(64))
  claim every word in numbers.size.ceil_div(64)..block_words { is_packed(stack, word, numbers) }

  prove every digit in 0..stack.size { not has_digit(0, digit) } by { sign_repeats(0, 0, digit) }
}

proof fn stack_is_packed(shape: Shape, stack: [Block], numbers: [Int], needed: Shape) {
  require stack.size == shape.depth(),
    every word in 0..block_words { is_packed(stack, word, numbers) }
  require shape.covers(needed), every number in numbers { is_int(number) and needed.holds(number) }
  claim every lane in 0..block_bits { shape.number_in(stack, lane) == or_zero(numbers, lane) } by {
    holding_is_fitting(shape, or_zero(numbers, lane))
    spelling_is_read(shape, stack, lane, or_zero(numbers, lane))
  }
}
