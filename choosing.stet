// Makes a segment that takes each position's number from one of several sources.

import ./blocks { Block, block_words, choose, stream_out, zeros }
import ./planes { Planes }

// The first segment's numbers at the chosen positions, and the second's elsewhere.
pub simd fn choose_planes(chosen: [Block], first: Planes, second: Planes) -> Planes {
  require first.size == second.size, chosen.size == first.stack_count()

  shape = first.shape.widened(second.shape)
  var blocks = List<Block>()
  blocks.reserve_exact(chosen.size * shape.depth())
  for at, which in chosen {
    a = first.stack(at)
    b = second.stack(at)
    for digit in 0..shape.depth() {
      block = blend(which, first.shape.digit_in(a, digit), second.shape.digit_in(b, digit))
      stream_out(edit blocks, block)
    }
  }

  Planes.of_stacks(first.size, shape, blocks)
}

inline fn blend(which: Block, if_set: Block, if_clear: Block) -> Block {
  var blended = zeros
  for word in 0..block_words {
    blended[word] = choose(which[word], if_set[word], if_clear[word])
  }

  blended
}
