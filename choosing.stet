// Makes a segment that takes each position's number from one of several sources.

part proofs/choosing

import ./bitmap { has_position }
import ./blocks {
  Block, blend, block_bits, clear_padding, digit_in_every_lane, has_lane, stream_out,
}
import ./comparing { Comparison, compare_with_number }
import ./planes {
  Planes, Shape, digit_is_stored, holding_is_fitting, int_digits, is_stored, stack_is_appended,
  wider_fits_all,
}
import ./proofs/digits { digits_give_range, is_int }
import ./proofs/numbers { Numbers, has_appended, is_digit_of }

pub spec fn chosen_number(chosen: [Block], first: Planes, second: Planes, position: Int) -> Int {
  if has_position(chosen, position) { first.number(position) } else { second.number(position) }
}

// The first segment's numbers at the chosen positions, and the second's elsewhere.
pub simd fn choose_planes(chosen: [Block], first: Planes, second: Planes) -> Planes {
  require first.size == second.size, chosen.size == first.stack_count()
  claim result.size == first.size, result.is_trimmed()
  claim result.shape.digits <= max(first.shape.digits, second.shape.digits)
  claim every p in 0..first.size { result.number(p) == chosen_number(chosen, first, second, p) }

  shape = first.shape.widened(second.shape)
  var blocks = List<Block>()
  blocks.reserve_exact(chosen.size * shape.depth())
  for at, which in chosen {
    invariant every p in 0..at * block_bits {
      shape.number_at(blocks, p) == chosen_number(chosen, first, second, p)
    }

    spec earlier = blocks
    spec numbers = chosen_lanes(chosen, first, second, at)
    a = first.stack(at)
    b = second.stack(at)
    for digit in 0..shape.depth() {
      block = blend(which, first.shape.digit_in(a, digit), second.shape.digit_in(b, digit))
      proof digit_is_stored(first, at, digit)
      proof digit_is_stored(second, at, digit)
      prove is_digit_of(block, numbers, digit)
      stream_out(edit blocks, block)
    }

    proof wider_fits_all(first, shape)
    proof wider_fits_all(second, shape)
    proof stack_is_appended(shape, earlier, blocks, at, numbers)
  }

  Planes.of_stacks(first.size, shape, blocks)
}

pub spec fn bounded(number: Int, lowest: Int, highest: Int) -> Int {
  if number < lowest { lowest } else if number > highest { highest } else { number }
}

pub simd fn clamp_planes(planes: Planes, lowest: Int, highest: Int) -> Planes {
  require lowest <= highest, planes.shape.digits <= int_digits
  claim result.size == planes.size, result.is_trimmed(), result.shape.digits <= int_digits
  claim every p in 0..planes.size {
    result.number(p) == bounded(planes.number(p), lowest, highest)
  }

  too_low = positions_where(planes, :less, lowest)
  too_high = positions_where(planes, :greater, highest)
  shape = clamped_shape(planes.shape, lowest, highest)
  var blocks = List<Block>()
  blocks.reserve_exact(planes.stack_count() * shape.depth())
  for at in 0..planes.stack_count() {
    invariant blocks.size == at * shape.depth()
    invariant every p in 0..at * block_bits {
      shape.number_at(blocks, p) == clamped_number(planes, lowest, highest, p)
    }

    spec earlier = blocks
    spec numbers = clamped_lanes(planes, lowest, highest, at)
    stack = planes.stack(at)
    (is_low, is_high) = (too_low[at], too_high[at])
    for digit in 0..shape.depth() {
      invariant has_appended(earlier, blocks, numbers, digit)

      raised =
        blend(is_low, digit_in_every_lane(lowest, digit), planes.shape.digit_in(stack, digit))
      block = blend(is_high, digit_in_every_lane(highest, digit), raised)
      proof digit_is_stored(planes, at, digit)
      prove is_digit_of(block, numbers, digit)
      stream_out(edit blocks, block)
    }

    proof clamped_lanes_fit(planes, lowest, highest, at)
    proof stack_is_appended(shape, earlier, blocks, at, numbers)
  }

  Planes.of_stacks(planes.size, shape, blocks)
}

// It leaves out the padding, which has to stay zero even if that's out of bounds.
fn positions_where(planes: Planes, comparison: Comparison, limit: Int) -> List<Block> {
  require planes.shape.digits <= int_digits
  claim result.size == planes.stack_count()
  claim every at, block in result {
    every lane in 0..block_bits {
      has_lane(block, lane)
        == (at * block_bits + lane < planes.size
          and comparison.holds(planes.numbers(at).lanes[lane], limit))
    }
  }

  var bitmap = compare_with_number(planes, comparison, limit)
  clear_padding(edit bitmap, planes.size)
  bitmap
}

// A shape that holds whatever the numbers of this one may become, so that a bound which is far
// beyond them adds no planes.
fn clamped_shape(shape: Shape, lowest: Int, highest: Int) -> Shape {
  require lowest <= highest, shape.digits <= int_digits
  claim result.digits <= int_digits

  largest = Int.max_value() >> (int_digits - shape.digits)
  smallest = if shape.has_sign { -1 - largest } else { 0 }
  Shape.of(smallest.clamp(lowest, highest)).widened(Shape.of(largest.clamp(lowest, highest)))
}
