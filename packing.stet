// Turns a list of Ints into planes, and back.

part proofs/packing

import masks
import ./blocks { Block, block_bits, block_words, blocks_for, segment_bits, zeros }
import ./planes {
  Planes, Shape, holding_is_fitting, int_digits, is_stored, low_bits, sign_restores,
  significant_bits, spelling_is_read,
}
import ./proofs/digits { has_digit, is_int, sign_repeats, upper_is_shift }

// The number at a position, or 0 in the padding.
pub spec fn or_zero(values: [Int], position: Int) -> Int {
  if 0 <= position < values.size { values[position] } else { 0 }
}

// Reading the numbers takes longer than splitting them, so it tries to do that only once. It
// guesses their shape from the first stack, and starts again if a later one doesn't fit.
pub simd fn pack(values: [Int]) -> Planes {
  require values.size <= segment_bits
  claim result.size == values.size
  claim result.shape.digits <= int_digits, result.is_trimmed()
  claim every p in 0..result.padded_size() { result.number(p) == or_zero(values, p) }

  pack_as(shape_of_all(values.first_items(block_bits)), values)
    else pack_as(shape_of_all(values), values)
    else panic("the shape of all the numbers holds each of them")
}

// Returns none if a number doesn't fit the shape.
simd fn pack_as(shape: Shape, values: [Int]) -> Planes? {
  require values.size <= segment_bits, shape.digits <= int_digits
  claim if every value in values { shape.holds(value) } { result is not none }
  claim if result is some(planes) {
    planes.size == values.size
      and shape.covers(planes.shape)
      and planes.is_trimmed()
      and every p in 0..planes.padded_size() { planes.number(p) == or_zero(values, p) }
  }

  depth = shape.depth()
  stack_count = blocks_for(values.size)
  var blocks = List.filled(stack_count * depth, zeros)
  for at in 0..stack_count {
    invariant every p in 0..at * block_bits { shape.number_at(blocks, p) == or_zero(values, p) }

    numbers = values.chunk_up_to(at, block_bits)
    pack_stack(numbers, edit blocks.chunk(at, depth))
    if shape.widened(shape_of_all(numbers)) != shape { return none }
    proof stack_is_packed(shape, shape.stack_of(blocks, at), numbers, shape_of_all(numbers))
  }

  Planes.of_stacks(values.size, shape, blocks)
}

inline fn pack_stack(numbers: [Int], edit stack: [Block]) {
  require numbers.size <= block_bits, stack.size <= 64
  proved require every block in stack { block == zeros }
  claim every word in 0..block_words { is_packed(stack, word, numbers) }

  whole_words = numbers.size / 64
  for word in 0..whole_words {
    invariant every done in 0..word { is_packed(stack, done, numbers) }
    invariant is_blank_from(stack, word)  // The words that are never written are the padding.

    pack_word(numbers.chunk(word, 64), edit stack, word)
  }

  rest = numbers[whole_words * 64..]
  if not rest.is_empty() {
    var padded = [0; 64]
    padded[..rest.size].copy_from(rest)
    pack_word(padded, edit stack, whole_words)
  }

  proof padding_is_packed(stack, numbers)
}

inline fn shape_of_all(values: [Int]) -> Shape {
  claim result.digits <= int_digits, every value in values { result.holds(value) }
  claim result.digits == 0 or any value in values { Shape.of(value).digits == result.digits }
  claim not result.has_sign or any value in values { value < 0 }

  var significant: u64 = 0, all_bits = 0
  for done, value in values {
    invariant significant <= Int.max_value()

    invariant every earlier in values[..done] {
      significant_bits(earlier).bit_width() <= significant.bit_width()
        and (earlier >= 0 or all_bits < 0)
    }

    proof width_of_either(significant, significant_bits(value))
    significant |= significant_bits(value)
    all_bits |= value
  }

  Shape { digits: significant.bit_width(), has_sign: all_bits < 0 }
}

// It narrows 64 numbers to a byte each, since one vector instruction can then collect a bit from
// all of them.
inline fn pack_word(values: [Int], edit stack: [Block], word: Size) {
  require values.size == 64, stack.size <= 64, word < block_words
  claim word_spells(stack, word, values, stack.size), keeps_other_words(old stack, stack, word)

  // This fetches the same eight cache lines of the next stack's numbers.
  for line in 0..8 { values.prefetch(block_bits + line * 8) }

  for lowest in 0..stack.size by 8 {
    var bytes = [u8(0); 64]
    for lane in 0..64 { bytes[lane] = u8.wrap(values[lane] >> lowest) }
    for digit in lowest..min(lowest + 8, stack.size) {
      invariant word_spells(stack, word, values, digit)
        and keeps_other_words(old stack, stack, word)

      bit = u8(1) << (digit - lowest)
      prove every lane in 0..64 { (bytes[lane] & bit != 0) == has_digit(values[lane], digit) } by {
        bit_of_byte(values[lane], lowest, digit)
      }

      stack[digit][word] = masks.bitmask_x64(lane => bytes[lane] & bit != 0)
    }
  }
}

pub simd fn unpack(planes: Planes, edit values: [Int]) {
  require values.size == planes.size, planes.shape.digits <= int_digits
  claim every p in 0..values.size { values[p] == planes.number(p) }

  whole_words = values.size / 64
  for word in 0..whole_words { values.chunk(word, 64).copy_from(unpack_word(planes, word)) }

  edit rest = values[whole_words * 64..]
  if not rest.is_empty() {
    rest.copy_from(unpack_word(planes, whole_words)[..rest.size])
  }
}

// Joins the digits of 64 numbers up again, a byte at a time.
inline fn unpack_word(planes: Planes, word: Size) -> [Int; 64] {
  require planes.shape.digits <= int_digits
  proved require word * 64 < planes.size
  claim every lane in 0..64 { result[lane] == planes.number(word * 64 + lane) }

  stack = planes.stack(word / block_words)
  spec numbers = numbers_of_word(planes, word)
  proof word_is_stored(planes, word)
  var joined = [0; 64]
  for byte in 0..(stack.size + 7) / 8 {
    invariant every lane in 0..64 {
      joined[lane] == low_bits(numbers[lane], min(byte * 8, stack.size))
    }

    lowest = byte * 8
    end = min(lowest + 8, stack.size)
    var bytes = [u8(0); 64]
    for digit in lowest..end {
      invariant every lane in 0..64 { bytes[lane] == byte_of(numbers[lane], lowest, digit) }

      bit = u8(1) << (digit - lowest)
      bits = stack[digit][word % block_words]
      for lane in 0..64 {
        proof next_bit_of_byte(numbers[lane], lowest, digit)
        bytes[lane] |= if (bits >> lane) & 1 == 1 { bit } else { 0 }
      }
    }

    for lane in 0..64 {
      proof next_byte(numbers[lane], lowest, end)
      joined[lane] |= Int(bytes[lane]) <<% lowest
    }
  }

  for lane in 0..64 {
    proof sign_restores(planes.shape, numbers[lane])
    joined[lane] = planes.shape.sign_extended(joined[lane])
  }

  joined
}
