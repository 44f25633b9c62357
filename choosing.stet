// Makes a segment that takes each position's number from one of several sources.

import ./blocks {
  Block, block_words, choose, clear_padding, digit_in_every_lane, stream_out, zeros,
}
import ./comparing { Comparison, compare_with_number }
import ./planes { Planes, Shape, int_digits }

// The first segment's numbers at the chosen positions, and the second's elsewhere.
pub simd fn choose_planes(chosen: [Block], first: Planes, second: Planes) -> Planes {
  require first.size == second.size, chosen.size == first.stack_count()

  shape = first.shape.widened(second.shape)
  var blocks = List<Block>()
  blocks.reserve_exact(chosen.size * shape.depth())
  for at, which in chosen {
    a = first.stack(at)
    b = second.stack(at)
    for digit in 0..shape.depth() {
      block = blend(which, first.shape.digit_in(a, digit), second.shape.digit_in(b, digit))
      stream_out(edit blocks, block)
    }
  }

  Planes.of_stacks(first.size, shape, blocks)
}

pub simd fn clamp_planes(planes: Planes, lowest: Int, highest: Int) -> Planes {
  require lowest <= highest, planes.shape.digits <= int_digits

  too_low = positions_where(planes, :less, lowest)
  too_high = positions_where(planes, :greater, highest)
  shape = clamped_shape(planes.shape, lowest, highest)
  var blocks = List<Block>()
  blocks.reserve_exact(planes.stack_count() * shape.depth())
  for at in 0..planes.stack_count() {
    stack = planes.stack(at)
    (is_low, is_high) = (too_low[at], too_high[at])
    for digit in 0..shape.depth() {
      raised =
        blend(is_low, digit_in_every_lane(lowest, digit), planes.shape.digit_in(stack, digit))
      stream_out(edit blocks, blend(is_high, digit_in_every_lane(highest, digit), raised))
    }
  }

  Planes.of_stacks(planes.size, shape, blocks)
}

// It leaves out the padding, which has to stay zero even if that's out of bounds.
fn positions_where(planes: Planes, comparison: Comparison, limit: Int) -> List<Block> {
  require planes.shape.digits <= int_digits

  var bitmap = compare_with_number(planes, comparison, limit)
  clear_padding(edit bitmap, planes.size)
  bitmap
}

// A shape that holds whatever the numbers of this one may become, so that a bound which is far
// beyond them adds no planes.
fn clamped_shape(shape: Shape, lowest: Int, highest: Int) -> Shape {
  require lowest <= highest, shape.digits <= int_digits

  largest = Int.max_value() >> (int_digits - shape.digits)
  smallest = if shape.has_sign { -1 - largest } else { 0 }
  Shape.of(smallest.clamp(lowest, highest)).widened(Shape.of(largest.clamp(lowest, highest)))
}

inline fn blend(which: Block, if_set: Block, if_clear: Block) -> Block {
  var blended = zeros
  for word in 0..block_words {
    blended[word] = choose(which[word], if_set[word], if_clear[word])
  }

  blended
}
