import ./blocks { Block, block_words, combine, count_set, is_zero, spread, zeros }
import ./planes { Plane, block_of_digit, max_width }

// Each plane adds its digit's weight once for each chosen position that has the digit.
pub simd fn sum_among(planes: [Plane], chosen: [Block]) -> i128 {
  require 1 <= planes.size <= max_width, every plane in planes { plane.size == chosen.size }

  // Only these blocks of each plane are read, so a sparse mask is quick.
  var live = List<Int>()
  for at, block in chosen {
    if not is_zero(block) { live.push(at) }
  }

  var sum: i128 = 0
  for digit, plane in reverse planes {
    var count = 0
    for at in live {
      count += count_set(combine(plane[at], chosen[at], (a, b) => a & b))
    }

    // The sign's weight is negative.
    sum = if digit == planes.size - 1 { -count } else { sum * 2 + count }
  }

  sum
}

pub type Operation = add | subtract

// Memory is read fastest in long runs, and this many blocks of carries still fit in the L1 cache.
const tile_blocks = 64

// Ripples a carry up through the planes, a tile of blocks at a time. The result has one more plane
// than the wider side, which is always enough, so the caller has to trim it.
pub simd fn ripple(left: [Plane], operation: Operation, right: [Plane]) -> List<Plane> {
  require left.size >= 1, right.size >= 1

  // To subtract, add the flipped bits and a carry of 1. In the padding that's 0 + -1 + 1, so it
  // stays zero.
  flip = spread(operation is :subtract)
  block_count = left[0].size
  var planes = List.filled(max(left.size, right.size) + 1, List<Block>())
  for edit plane in planes { plane.reserve_exact(block_count) }

  var carries = [zeros; tile_blocks]
  for first in 0..block_count by tile_blocks {
    carries.fill([flip; block_words])
    for digit, edit plane in planes {
      for at in first..min(first + tile_blocks, block_count) {
        a = block_of_digit(left, digit, at)
        b = block_of_digit(right, digit, at)
        var sum = zeros, carry = carries[at - first]
        for word in 0..block_words {
          (sum[word], carry[word]) = add_bits(a[word], b[word] ^ flip, carry[word])
        }

        carries[at - first] = carry
        plane.push(sum)
      }
    }
  }

  planes
}

// A full adder for each bit of a word. It returns the sums and the carries.
inline fn add_bits(a: u64, b: u64, carry: u64) -> (u64, u64) {
  claim every k in 0..64 {
    Int(has_bit(result.0, k)) + 2 * Int(has_bit(result.1, k))
      == Int(has_bit(a, k)) + Int(has_bit(b, k)) + Int(has_bit(carry, k))
  }

  (a ^ b ^ carry, (a & b) | (carry & (a | b)))
}
