import ./blocks { Block, Tally, block_words, combine, is_zero, spread, zeros }
import ./planes { Plane, block_of_digit, max_width }

// Each plane adds its digit's weight once for each chosen position that has the digit.
pub simd fn sum_among(planes: [Plane], chosen: [Block]) -> i128 {
  require 1 <= planes.size <= max_width, every plane in planes { plane.size == chosen.size }

  var tallies = List.filled(planes.size, Tally {})
  for at, block in chosen {
    if is_zero(block) { continue }
    for digit, plane in planes {
      tallies[digit].add(combine(plane[at], block, (a, b) => a & b))
    }
  }

  // The sign's weight is negative.
  sign = planes.size - 1
  var sum = -i128(tallies[sign].total())
  for digit in reverse 0..sign { sum = sum * 2 + tallies[digit].total() }
  sum
}

pub type Operation = add | subtract

// Ripples a carry up through the planes, a block at a time. The result has one more plane than the
// wider side, which is always enough, so the caller has to trim it.
pub simd fn ripple(left: [Plane], operation: Operation, right: [Plane]) -> List<Plane> {
  require left.size >= 1, right.size >= 1

  // To subtract, add the flipped bits and a carry of 1. In the padding that's 0 + -1 + 1, so it
  // stays zero.
  flip = spread(operation is :subtract)
  block_count = left[0].size
  var planes = List.filled(max(left.size, right.size) + 1, List<Block>())
  for edit plane in planes { plane.reserve_exact(block_count) }

  for at in 0..block_count {
    var carry = [flip; block_words]
    for digit, edit plane in planes {
      a = block_of_digit(left, digit, at)
      b = block_of_digit(right, digit, at)
      var sum = zeros
      for word in 0..block_words {
        (sum[word], carry[word]) = add_bits(a[word], b[word] ^ flip, carry[word])
      }

      plane.push(sum)
    }
  }

  planes
}

// A full adder for each bit of a word. It returns the sums and the carries.
inline fn add_bits(a: u64, b: u64, carry: u64) -> (u64, u64) {
  (a ^ b ^ carry, (a & b) | (carry & (a | b)))
}
