part of scoring

spec fn first_position(index: Int, at: Int) -> Int { index * segment_bits + at * block_bits }

spec fn Term.weight(self) -> Int {
  match self {
    :weighted(_, weight) | :weighted_among(_, weight, _) | :bonus(_, weight) => weight
  }
}

// What the weight multiplies at a position.
spec fn Term.addend(self, position: Int) -> Int {
  match self {
    :weighted(vector, _) => vector.number(position)
    :weighted_among(vector, _, among) => if is_among(among, position) {
      vector.number(position)
    } else {
      0
    }
    :bonus(among, _) => Int(is_among(among, position))
  }
}

// The padding doesn't get the constant.
spec fn padded_total(size: Int, terms: [Term], constant: Int, position: Int) -> Int {
  terms.sum(term => term.value_at(position)) + if position < size { constant } else { 0 }
}

spec fn padded_score(size: Int, terms: [Term], constant: Int, divisor: Int, position: Int) -> Int {
  require divisor >= 1

  if position < size { exact_score(terms, constant, divisor, position) } else { 0 }
}

spec fn totals_from(first: Int, size: Int, terms: [Term], constant: Int) -> Numbers {
  opaque

  claim every lane in 0..block_bits {
    result.lanes[lane] == padded_total(size, terms, constant, first + lane)
  }

  Numbers.of(
    range_list(0, block_bits).map(lane => padded_total(size, terms, constant, first + lane))
  )
}

spec fn Term.addends_from(self, first: Int) -> Numbers {
  opaque

  claim every lane in 0..block_bits { result.lanes[lane] == @addend(first + lane) }

  Numbers.of(range_list(0, block_bits).map(lane => @addend(first + lane)))
}

spec fn addition_of(first: Int, size: Int, terms: [Term], constant: Int, done: Int) -> Addition {
  require 0 <= done < terms.size

  Addition {
    before: totals_from(first, size, terms[..done], constant),
    addends: terms[done].addends_from(first),
    after: totals_from(first, size, terms[..done + 1], constant),
  }
}

spec fn Term.is_added_by(self, addition: Addition, first: Int) -> Bool {
  every lane in 0..block_bits {
    addition.addends.lanes[lane] == @addend(first + lane)
      and addition.after.lanes[lane]
        == addition.before.lanes[lane] + @weight() * addition.addends.lanes[lane]
  }
}

proof fn vector_has_lanes(vector: Vector, index: Int, at: Int) {
  require 0 <= index < vector.segments.size, 0 <= at < vector.segments[index].stack_count()

  spec planes = vector.segments[index]
  claim every lane in 0..block_bits {
    vector.number(first_position(index, at) + lane)
      == planes.shape.number_in(planes.shape.stack_of(planes.blocks, at), lane)
  }
}

proof fn mask_has_lanes(mask: Mask, index: Int, at: Int) {
  require 0 <= index < mask.segments.size, 0 <= at < mask.segments[index].blocks.size
  claim every lane in 0..block_bits {
    is_among(mask, first_position(index, at) + lane)
      == has_lane(mask.segments[index].blocks[at], lane)
  }
}

proof fn int_is_bounded(number: Int) {
  require is_int(number)
  claim -(1 << Shape.of(number).digits) <= number < 1 << Shape.of(number).digits
}

proof fn product_is_bounded(a: Int, a_limit: Int, b: Int, b_limit: Int) {
  require -a_limit <= a <= a_limit, -b_limit <= b <= b_limit
  claim -(a_limit * b_limit) <= a * b <= a_limit * b_limit
}

proof fn term_is_bounded(term: Term, size: Size, index: Size, position: Int, widest: Int) {
  require term.has_size(size), index < segments_for(size), term.digits(size, index) <= widest
  require 0 <= position - index * segment_bits < segment_size(size, index)
  claim -(1 << widest) <= term.value_at(position) <= 1 << widest

  weight_digits = Shape.of(term.weight()).digits
  digits = term.digits(size, index) - weight_digits
  prove -(1 << digits) <= term.addend(position) <= 1 << digits by {
    match term {
      :weighted(vector, _) | :weighted_among(vector, _, _) => {
        is_stored(vector.segments[index], position - index * segment_bits)
        digits_give_range(vector.number(position), digits)
      }
      :bonus(_, _) => {}
    }
  }

  product_is_bounded(term.weight(), 1 << weight_digits, term.addend(position), 1 << digits)
  shift_of_sum(weight_digits, digits)
}

proof fn sum_is_bounded(terms: [Term], position: Int, limit: Int) {
  require every term in terms { -limit <= term.value_at(position) <= limit }
  claim -(terms.size * limit) <= terms.sum(term => term.value_at(position)) <= terms.size * limit

  if terms.size > 0 { sum_is_bounded(terms[..terms.size - 1], position, limit) }
}

proof fn total_is_bounded(
  size: Size,
  terms: [Term],
  constant: Int,
  index: Size,
  position: Int,
  widest: Int,
) {
  require index < segments_for(size),
    0 <= position - index * segment_bits < segment_size(size, index)
  require every term in terms { term.has_size(size) and term.digits(size, index) <= widest }
  require is_int(constant), Shape.of(constant).digits <= widest, is_int(terms.size + 1)

  spec count_digits = Shape.of(terms.size + 1).digits
  spec limit = 1 << (widest + count_digits)
  claim -limit <= terms.sum(term => term.value_at(position)) + constant < limit

  prove every term in terms { -(1 << widest) <= term.value_at(position) <= 1 << widest } by {
    term_is_bounded(term, size, index, position, widest)
  }

  sum_is_bounded(terms, position, 1 << widest)
  int_is_bounded(constant)
  shift_of_sum(widest, count_digits)
}

proof fn quotient_is_bounded(total: Int, total_digits: Int, divisor: Int, digits: Int) {
  require total_digits >= 0, -(1 << total_digits) <= total < 1 << total_digits
  require is_int(divisor),
    divisor >= 1,
    digits >= 0,
    digits + Shape.of(divisor).digits - 1 >= total_digits
  claim ends_below(total.floor_div(divisor), digits)

  dropped = Shape.of(divisor).digits - 1
  mul_monotonic(1 << dropped, divisor, 1 << digits)
  digits_give_range(total.floor_div(divisor), digits)
}

proof fn padding_adds_nothing(size: Size, terms: [Term], position: Int) {
  require every term in terms { term.has_size(size) }
  require size <= position < blocks_for(size) * block_bits
  claim terms.sum(term => term.value_at(position)) == 0

  prove every term in terms { term.value_at(position) == 0 }
}

proof fn scores_are_quotients(
  size: Size,
  terms: [Term],
  constant: Int,
  divisor: Int,
  index: Size,
  at: Int,
  digits: Int,
) {
  require index < segments_for(size), 0 <= at < blocks_for(segment_size(size, index))
  require divisor >= 1, digits >= 0, every term in terms { term.has_size(size) }
  require every p in index * segment_bits..index * segment_bits + segment_size(size, index) {
    ends_below(exact_score(terms, constant, divisor, p), digits)
  }

  spec first = first_position(index, at)
  spec numbers = totals_from(first, size, terms, constant).over(divisor)
  claim every p in first..first + block_bits {
    padded_score(size, terms, constant, divisor, p) == numbers.lanes[p - first]
  }

  claim every lane in 0..block_bits {
    numbers.lanes[lane] == padded_score(size, terms, constant, divisor, first + lane)
  }

  claim all_end_below(numbers, digits)

  sign_repeats(0, 0, digits)
  prove every lane in 0..block_bits {
    numbers.lanes[lane] == padded_score(size, terms, constant, divisor, first + lane)
  } by {
    if first + lane >= size { padding_adds_nothing(size, terms, first + lane) }
  }
}

proof fn digit_shows_width(numbers: Numbers, stack: [Block], digit: Int, differs: Block) {
  require 0 <= digit < stack.size, numbers.are_in(stack), all_end_below(numbers, stack.size - 1)
  require every word in 0..block_words {
    differs[word] == stack[digit][word] ^ stack[stack.size - 1][word]
  }

  claim every lane in 0..block_bits {
    ends_below(numbers.lanes[lane], digit)
      == (ends_below(numbers.lanes[lane], digit + 1) and not has_lane(differs, lane))
  }
}

proof fn narrow_numbers_are_ints(numbers: Numbers, digits: Int) {
  require digits >= 0, all_end_below(numbers, digits)
  claim every lane in 0..block_bits {
    is_int(numbers.lanes[lane]) == ends_below(numbers.lanes[lane], min(int_digits, digits))
  } by {
    ints_have_63_digits(numbers.lanes[lane])
  }
}
