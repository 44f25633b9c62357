part of wide

// What's left when a number is divided without its digits below `shift`.
spec fn remainder_at(number: Int, divisor: Int, shift: Int) -> Int {
  opaque

  require divisor >= 1

  upper(number, shift) - divisor * upper(number.floor_div(divisor), shift)
}

proof fn remainder_step(number: Int, divisor: Int, shift: Int) {
  require divisor >= 1, shift >= 0
  claim remainder_at(number, divisor, shift)
    == 2 * remainder_at(number, divisor, shift + 1)
      + Int(has_digit(number, shift))
      - if has_digit(number.floor_div(divisor), shift) { divisor } else { 0 }
}

proof fn remainder_is_small(number: Int, divisor: Int, shift: Int) {
  require divisor >= 1, shift >= 0
  claim 0 <= remainder_at(number, divisor, shift) < divisor

  if shift > 0 { remainder_is_small(number, divisor, shift - 1) }
}

// A remainder's sign lies just above its `remainder_digits` digits.
spec type Division { dividends: Numbers, divisor: Int, remainder_digits: Int }
  claim @divisor >= 1, @remainder_digits >= 0

// Where the divisor didn't fit, it has been taken from the remainder anyway.
spec fn Division.kept(self, lane: Int, shift: Int, has_fitted: Bool) -> Int {
  require 0 <= lane < block_bits

  remainder_at(@dividends.lanes[lane], @divisor, shift) - if has_fitted { 0 } else { @divisor }
}

spec fn Division.quotient(self, lane: Int) -> Int {
  require 0 <= lane < block_bits

  @dividends.lanes[lane].floor_div(@divisor)
}

spec fn Division.remainders(self, shift: Int, fitted: Block) -> Numbers {
  opaque

  claim every lane in 0..block_bits {
    result.lanes[lane] == @kept(lane, shift, has_lane(fitted, lane))
  }

  Numbers.of(range_list(0, block_bits).map(lane => @kept(lane, shift, has_lane(fitted, lane))))
}

// From the bottom, the stack has the dividends' digits that are still to be brought down, the
// remainders, and the quotients' digits that are done.
spec fn Division.has_reached(self, shift: Int, totals: [Block], fitted: Block) -> Bool {
  0 <= shift < totals.size - @remainder_digits
    and every digit in 0..shift { is_digit_of(totals[digit], @dividends, digit) }
    and every digit in shift..shift + @remainder_digits {
      is_digit_of(totals[digit], @remainders(shift, fitted), digit - shift)
    }
    and every digit in shift + @remainder_digits..totals.size {
      is_digit_of(totals[digit], @dividends.over(@divisor), digit - @remainder_digits)
    }
}

// The step that brings down one digit.
spec fn Division.step(self, shift: Int, fitted: Block) -> Addition {
  opaque

  claim every lane in 0..block_bits {
    result.before.lanes[lane]
      == 2 * @kept(lane, shift + 1, has_lane(fitted, lane))
        + Int(has_digit(@dividends.lanes[lane], shift))
  }

  claim every lane in 0..block_bits { result.addends.lanes[lane] == @divisor }
  claim every lane in 0..block_bits {
    result.after.lanes[lane] == @kept(lane, shift, has_digit(@quotient(lane), shift))
  }

  lanes = range_list(0, block_bits)
  Addition {
    before: Numbers.of(
      lanes.map(
        lane => 2 * @kept(lane, shift + 1, has_lane(fitted, lane))
          + Int(has_digit(@dividends.lanes[lane], shift))
      )
    ),
    addends: Numbers.of(lanes.map(_ => @divisor)),
    after: Numbers.of(lanes.map(lane => @kept(lane, shift, has_digit(@quotient(lane), shift)))),
  }
}

proof fn sign_of_kept(division: Division, lane: Int, shift: Int, has_fitted: Bool) {
  require 0 <= lane < block_bits, shift >= 0, division.divisor <= 1 << division.remainder_digits
  claim has_digit(division.kept(lane, shift, has_fitted), division.remainder_digits) != has_fitted

  remainder_is_small(division.dividends.lanes[lane], division.divisor, shift)
  digits_give_range(division.kept(lane, shift, has_fitted), division.remainder_digits)
}

proof fn division_starts(division: Division, totals: [Block], fitted: Block) {
  spec shift = totals.size - 1 - division.remainder_digits
  spec quotients = division.dividends.over(division.divisor)

  require shift >= 0, division.divisor <= 1 << division.remainder_digits
  require division.dividends.are_in(totals), all_end_below(quotients, shift)
  require every lane in 0..block_bits {
    has_lane(fitted, lane) != has_lane(totals[totals.size - 1], lane)
  }

  claim division.has_reached(shift, totals, fitted)

  remainders = division.remainders(shift, fitted)
  prove every lane in 0..block_bits {
    remainders.lanes[lane] == upper(division.dividends.lanes[lane], shift)
      and has_lane(totals[totals.size - 1], lane) == has_digit(quotients.lanes[lane], shift)
  } by {
    number = division.dividends.lanes[lane]
    is_positive = quotients.lanes[lane] >= 0
    sign_of_kept(division, lane, shift, is_positive)
    upper_of_upper(number, shift, division.remainder_digits)
  }

  prove every digit in shift..shift + division.remainder_digits {
    is_digit_of(totals[digit], remainders, digit - shift)
  } by {
    digit_moves(division.dividends, remainders, shift, digit - shift)
  }
}

proof fn step_starts(division: Division, shift: Int, totals: [Block], fitted: Block) {
  spec step = division.step(shift, fitted)

  require shift >= 0, division.has_reached(shift + 1, totals, fitted)

  claim step.is_right(fitted),
    step.before.are_in(totals[shift..shift + division.remainder_digits + 1])

  remainders = division.remainders(shift + 1, fitted)
  prove every lane in 0..block_bits {
    step.after.lanes[lane]
      == step.before.lanes[lane]
        + if has_lane(fitted, lane) { -division.divisor } else { division.divisor }
  } by {
    remainder_step(division.dividends.lanes[lane], division.divisor, shift)
  }

  prove every digit in 1..division.remainder_digits + 1 {
    is_digit_of(totals[shift + digit], step.before, digit)
  } by {
    digit_moves(step.before, remainders, 1, digit - 1)
  }
}

proof fn step_ends(
  division: Division,
  shift: Int,
  before: [Block],
  was_fitted: Block,
  added: [Block],
  totals: [Block],
  fitted: Block,
) {
  spec step = division.step(shift, was_fitted)
  spec remainder_digits = division.remainder_digits

  require shift >= 0,
    division.divisor <= 1 << remainder_digits,
    division.has_reached(shift + 1, before, was_fitted)
  require added.size == remainder_digits + 1, step.after.are_in(added), totals.size == before.size
  require every lane in 0..block_bits {
    has_lane(fitted, lane) != has_lane(added[remainder_digits], lane)
  }

  require every digit in 0..totals.size {
    totals[digit]
      == if digit == shift + remainder_digits {
        fitted
      } else if shift <= digit < shift + remainder_digits {
        added[digit - shift]
      } else {
        before[digit]
      }
  }

  claim division.has_reached(shift, totals, fitted)

  prove is_digit_of(added[remainder_digits], step.after, remainder_digits)
  prove every lane in 0..block_bits {
    has_lane(fitted, lane) == has_digit(division.quotient(lane), shift)
  } by {
    sign_of_kept(division, lane, shift, has_digit(division.quotient(lane), shift))
  }
}
