// The binary digits of a number of any size, in two's complement.

// What's left of a number without its digits below this one. That's `number >> digit`, but halving
// a step at a time keeps powers of two out of the proofs.
pub spec fn upper(number: Int, digit: Int) -> Int {
  claim (result < 0) == (number < 0)

  if digit <= 0 { number } else { upper(number, digit - 1).floor_div(2) }
}

pub spec fn has_digit(number: Int, digit: Int) -> Bool { upper(number, digit).floor_mod(2) == 1 }

// Whether this digit and all those above it only repeat the sign.
pub spec fn ends_below(number: Int, digit: Int) -> Bool { -1 <= upper(number, digit) <= 0 }

pub spec fn is_significant(number: Int, digit: Int) -> Bool {
  has_digit(number, digit) != (number < 0)
}

pub spec fn is_int(number: Int) -> Bool { Int.min_value() <= number <= Int.max_value() }

pub proof fn upper_step(number: Int, digit: Int) {
  require digit >= 0
  claim upper(number, digit) == 2 * upper(number, digit + 1) + Int(has_digit(number, digit))
}

pub proof fn upper_of_upper(number: Int, first: Int, second: Int) {
  require first >= 0, second >= 0
  claim upper(upper(number, first), second) == upper(number, first + second)

  if second > 0 { upper_of_upper(number, first, second - 1) }
}

pub proof fn sign_repeats(number: Int, end: Int, digit: Int) {
  require 0 <= end <= digit, ends_below(number, end)
  claim ends_below(number, digit), has_digit(number, digit) == (number < 0)

  if end < digit { sign_repeats(number, end, digit - 1) }
}

// Once the upper digits have put two numbers in order, the lower ones can't change that.
pub proof fn upper_decides(a: Int, b: Int, low: Int, high: Int) {
  require 0 <= low <= high
  claim if upper(a, high) < upper(b, high) { upper(a, low) < upper(b, low) }
  claim if upper(a, high) > upper(b, high) { upper(a, low) > upper(b, low) }

  if low < high { upper_decides(a, b, low, high - 1) }
}

pub proof fn upper_is_shift(number: Int, digit: Int) {
  require is_int(number), 0 <= digit < 64
  claim upper(number, digit) == number >> digit
  claim has_digit(number, digit) == ((number >> digit) & 1 == 1)

  if digit > 0 { upper_is_shift(number, digit - 1) }
}

proof fn upper_is_any_shift(number: Int, digit: Int) {
  require 0 <= digit
  claim upper(number, digit) == number >> digit

  if digit > 0 { upper_is_any_shift(number, digit - 1) }
}

pub proof fn ints_have_63_digits(number: Int) {
  claim is_int(number) == ends_below(number, 63)

  upper_is_any_shift(number, 63)
}

pub proof fn digit_of_int(number: Int, digit: Int) {
  require is_int(number), 0 <= digit
  claim has_digit(number, digit) == ((number >> min(digit, 63)) & 1 == 1)

  upper_is_shift(number, min(digit, 63))
  if digit > 63 { sign_repeats(number, 63, digit) }
}

pub proof fn digits_give_range(number: Int, digits: Int) {
  require 0 <= digits
  claim ends_below(number, digits) == (-(1 << digits) <= number < 1 << digits)

  upper_is_any_shift(number, digits)
}
