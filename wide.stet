// Arithmetic on one stack of any depth, so its numbers needn't fit in an Int. The stack holds just
// their low digits, and a carry out of its top is dropped. Those digits are still exact, so it only
// has to be deep enough for the final numbers.

import ./arithmetic { add_blocks }
import ./blocks { Block, block_words, combine, spread }
import ./planes { Shape }

// Adds the numbers of a stack to the totals in the lanes of `among`, or subtracts them in the lanes
// that `negated` has too.
inline fn add_stack(
  edit totals: [Block],
  shape: Shape,
  stack: [Block],
  among: Block,
  negated: Block,
) {
  var carry = negated
  for digit in 0..totals.size {
    bits = combine(shape.digit_in(stack, digit), among, (a, b) => a & b)
    totals[digit] =
      add_blocks(totals[digit], combine(bits, negated, (a, b) => a ^ b), 0, edit carry)
  }
}

// Adds `weight` times the numbers of a stack, in the lanes of `among`. It adds them once for each
// one in the weight, shifted to that digit. A run of ones takes just two steps, as 7 is 8 - 1.
pub inline fn add_multiple(
  edit totals: [Block],
  shape: Shape,
  stack: [Block],
  among: Block,
  weight: Int,
) {
  var rest = weight
  for shift in 0..totals.size {
    if rest == 0 { break }
    starts_run = rest.floor_mod(4) == 3
    if rest.floor_mod(2) == 1 {
      add_stack(edit totals[shift..], shape, stack, among, [spread(starts_run); block_words])
    }

    rest = rest.floor_div(2) + Int(starts_run)
  }
}
