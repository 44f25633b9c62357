part of choosing

spec fn chosen_lanes(chosen: [Block], first: Planes, second: Planes, at: Int) -> Numbers {
  opaque

  claim every lane in 0..block_bits {
    result.lanes[lane] == chosen_number(chosen, first, second, at * block_bits + lane)
  }

  Numbers.of(
    range_list(0, block_bits)
      .map(lane => chosen_number(chosen, first, second, at * block_bits + lane))
  )
}

// Like `bounded`, but the padding stays zero.
spec fn clamped_number(planes: Planes, lowest: Int, highest: Int, position: Int) -> Int {
  if position < planes.size { bounded(planes.number(position), lowest, highest) } else { 0 }
}

spec fn clamped_lanes(planes: Planes, lowest: Int, highest: Int, at: Int) -> Numbers {
  opaque

  claim every lane in 0..block_bits {
    result.lanes[lane] == clamped_number(planes, lowest, highest, at * block_bits + lane)
  }

  Numbers.of(
    range_list(0, block_bits)
      .map(lane => clamped_number(planes, lowest, highest, at * block_bits + lane))
  )
}

proof fn between_fits(shape: Shape, low: Int, number: Int, high: Int) {
  require low <= number <= high, shape.fits(low), shape.fits(high)
  claim shape.fits(number), shape.fits(0)

  digits_give_range(low, shape.digits)
}

proof fn largest_of_digits(digits: Int) {
  require 0 <= digits <= int_digits
  claim Int.max_value() >> (int_digits - digits) == (1 << digits) - 1
}

proof fn clamped_lanes_fit(planes: Planes, lowest: Int, highest: Int, at: Int) {
  require is_int(lowest), is_int(highest), lowest <= highest
  require planes.shape.digits <= int_digits, 0 <= at < planes.stack_count()

  spec shape = clamped_shape(planes.shape, lowest, highest)
  claim every lane in 0..block_bits {
    shape.fits(clamped_lanes(planes, lowest, highest, at).lanes[lane])
  }

  largest = Int.max_value() >> (int_digits - planes.shape.digits)
  largest_of_digits(planes.shape.digits)
  low = bounded(if planes.shape.has_sign { -1 - largest } else { 0 }, lowest, highest)
  high = bounded(largest, lowest, highest)
  holding_is_fitting(shape, low)
  prove shape.fits(low) and shape.fits(high)
  prove every lane in 0..block_bits {
    shape.fits(clamped_lanes(planes, lowest, highest, at).lanes[lane])
  } by {
    number = planes.number(at * block_bits + lane)
    is_stored(planes, at * block_bits + lane)
    digits_give_range(number, planes.shape.digits)
    between_fits(shape, low, bounded(number, lowest, highest), high)
  }
}
