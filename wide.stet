// Arithmetic on one stack of any depth, so its numbers needn't fit in an Int. The stack holds just
// their low digits, and a carry out of its top is dropped. Those digits are still exact, so it only
// has to be deep enough for the final numbers.

import ./arithmetic { add_blocks }
import ./blocks { Block, block_words, combine, digit_in_every_lane, inverted, spread }
import ./planes { Shape }

// Adds a number to each lane's total, or subtracts it in the lanes of `negated`.
inline fn add_digits(edit totals: [Block], negated: Block, block_of: fn(Size) -> Block) {
  var carry = negated
  for digit in 0..totals.size {
    bits = combine(block_of(digit), negated, (a, b) => a ^ b)
    totals[digit] = add_blocks(totals[digit], bits, 0, edit carry)
  }
}

// Adds `weight` times the numbers of a stack, in the lanes of `among`. It adds them once for each
// one in the weight, shifted to that digit. A run of ones takes just two steps, as 7 is 8 - 1.
pub inline fn add_multiple(
  edit totals: [Block],
  shape: Shape,
  stack: [Block],
  among: Block,
  weight: Int,
) {
  var rest = weight
  for shift in 0..totals.size {
    if rest == 0 { break }
    starts_run = rest.floor_mod(4) == 3
    if rest.floor_mod(2) == 1 {
      add_digits(edit totals[shift..], [spread(starts_run); block_words], digit => {
        combine(shape.digit_in(stack, digit), among, (a, b) => a & b)
      })
    }

    rest = rest.floor_div(2) + Int(starts_run)
  }
}

// How many digits a remainder may have.
pub inline fn remainder_digits(divisor: Int) -> Size {
  require divisor >= 1

  Shape.of(divisor - 1).digits
}

// Long division in place, rounding down. It leaves the quotients, with their sign, above the lowest
// `remainder_digits(divisor)` blocks, so the stack has to be deep enough for both.
//
// Each step subtracts the divisor without testing whether it fits. Where it didn't, the remainder
// is left negative, and the next step makes up for that by adding instead.
pub inline fn divide(edit totals: [Block], divisor: Int) {
  require divisor >= 1, totals.size > remainder_digits(divisor)

  if divisor == 1 { return }
  top = remainder_digits(divisor)
  var fitted = inverted(totals[totals.size - 1])
  for shift in reverse 0..totals.size - 1 - top {
    edit remainders = totals[shift..shift + top + 1]
    add_digits(edit remainders, fitted, digit => digit_in_every_lane(divisor, digit))

    // The next step doesn't read this sign, so the quotient's digit takes its place.
    fitted = inverted(remainders[top])
    remainders[top] = fitted
  }
}
