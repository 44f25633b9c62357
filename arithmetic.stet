import ./blocks { Block, Tally, combine, is_zero }
import ./planes { Plane, max_width }

// Each plane adds its digit's weight once for each chosen position that has the digit.
pub simd fn sum_among(planes: [Plane], chosen: [Block]) -> i128 {
  require 1 <= planes.size <= max_width, every plane in planes { plane.size == chosen.size }

  var tallies = List.filled(planes.size, Tally {})
  for at, block in chosen {
    if is_zero(block) { continue }
    for digit, plane in planes {
      tallies[digit].add(combine(plane[at], block, (a, b) => a & b))
    }
  }

  // The sign's weight is negative.
  sign = planes.size - 1
  var sum = -i128(tallies[sign].total())
  for digit in reverse 0..sign { sum = sum * 2 + tallies[digit].total() }
  sum
}
