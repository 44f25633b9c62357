// Arithmetic on one stack of any depth, so its numbers needn't fit in an Int. The stack holds just
// their low digits, and a carry out of its top is dropped. Those digits are still exact, so it only
// has to be deep enough for the final numbers.

part proofs/dividing, proofs/wide

import ./arithmetic { Addition, add_blocks, carries_on }
import ./blocks {
  Block, block_bits, block_words, both, digit_in_every_lane, has_lane, inverted, spread,
}
import ./planes { Shape, bit_is_digit }
import ./proofs/digits { digits_give_range, has_digit, upper, upper_of_upper, upper_step }
import ./proofs/numbers { Numbers, all_end_below, is_digit_of }

// Adds a number to each lane's total, or subtracts it in the lanes of `negated`.
inline fn add_digits(
  edit totals: [Block],
  negated: Block,
  addition: ProofOnly<Addition>,
  block_of: fn(Size) -> Block,
) {
  proved require addition.before.are_in(totals), addition.is_right(negated)
  proved require every digit in 0..totals.size {
    if block_of(digit) returns block { is_digit_of(block, addition.addends, digit) }
  }

  claim addition.after.are_in(totals)

  var carry = negated
  for digit in 0..totals.size {
    // The rest of an answer is the sum of the carry and the rest of the two sides.
    invariant addition.carries(negated, carry, digit)

    block = block_of(digit)
    proof carries_on(addition, negated, totals[digit], block, carry, digit)
    totals[digit] = add_blocks(totals[digit], block, negated, edit carry)
  }
}

// Adds `weight` times the numbers of a stack, in the lanes of `among`. It adds them once for each
// one in the weight, shifted to that digit. A run of ones takes just two steps, as 7 is 8 - 1.
pub inline fn add_multiple(
  edit totals: [Block],
  shape: Shape,
  stack: [Block],
  among: Block,
  weight: Int,
  addition: ProofOnly<Addition>,
) {
  proved require addition.before.are_in(totals),
    adds_multiple(addition, shape, stack, among, weight)
  claim addition.after.are_in(totals)

  var rest = weight
  for shift in 0..totals.size {
    // The digits below `shift` are final, and those above lack only the rest of the weight.
    invariant addition.after.are_in(totals[..shift])
    invariant totals_lacking(addition, shift, rest).are_in(totals[shift..])

    if rest == 0 {
      proof halves_are_joined(addition.after, totals_lacking(addition, shift, 0), totals, shift)
      return
    }

    starts_run = rest.floor_mod(4) == 3
    next = rest.floor_div(2) + Int(starts_run)
    if rest.floor_mod(2) == 1 {
      negated = [spread(starts_run); block_words]
      proof addends_are_masked(addition, shape, stack, among, weight, totals.size)
      proof step_is_right(addition, shift, rest, next, negated)
      spec step = step_to_even(addition, shift, rest, next)
      add_digits(edit totals[shift..], negated, proof_only(step), digit => {
        both(shape.digit_in(stack, digit), among)
      })
    }

    proof digit_is_final(addition, totals, shift, next)
    rest = next
  }
}

// How many digits a remainder may have.
pub inline fn remainder_digits_for(divisor: Int) -> Size {
  require divisor >= 1

  Shape.of(divisor - 1).digits
}

// Long division in place, rounding down. It leaves the quotients, with their sign, above the lowest
// `remainder_digits_for(divisor)` blocks, so the stack has to be deep enough for both.
//
// Each step subtracts the divisor without testing whether it fits. Where it didn't, the remainder
// is left negative, and the next step makes up for that by adding instead.
pub inline fn divide(edit totals: [Block], divisor: Int, dividends: ProofOnly<Numbers>) {
  require divisor >= 1, totals.size > remainder_digits_for(divisor)

  spec quotients = dividends.over(divisor)
  proved require dividends.are_in(totals)
  proved require all_end_below(quotients, totals.size - 1 - remainder_digits_for(divisor))
  claim quotients.are_in(totals[remainder_digits_for(divisor)..])

  if divisor == 1 { return }
  remainder_digits = remainder_digits_for(divisor)
  var fitted = inverted(totals[totals.size - 1])
  spec division = Division { dividends, divisor, remainder_digits }
  proof division_starts(division, totals, fitted)
  for shift in reverse 0..totals.size - 1 - remainder_digits {
    // The remainders slide down the stack, between the dividends' digits and the quotients'.
    invariant division.has_reached(shift, totals, fitted)

    spec before = totals
    spec was_fitted = fitted
    spec step = division.step(shift, fitted)
    proof step_starts(division, shift, totals, fitted)
    edit remainders = totals[shift..shift + remainder_digits + 1]
    add_digits(edit remainders, fitted, proof_only(step), digit => {
      digit_in_every_lane(divisor, digit)
    })

    spec added = remainders

    // The next step doesn't read this sign, so the quotient's digit takes its place.
    fitted = inverted(remainders[remainder_digits])
    remainders[remainder_digits] = fitted
    proof step_ends(division, shift, before, was_fitted, added, totals, fitted)
  }
}
