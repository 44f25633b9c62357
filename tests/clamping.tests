import bitplanes { Vector }
import random
import ./plain
import ./samples { edge_sizes, random_values }
import ./vectors { expect_holds }

test "bounds move only the numbers that are outside them" {
  vector = Vector.of([520, 430, -2, 575])
  expect_holds(vector.clamp(0, 500), [500, 430, 0, 500])
  expect_holds(vector.clamp(7, 7), [7, 7, 7, 7])
  expect vector.clamp(Int.min_value(), Int.max_value()) == vector
}

fn expect_clamps(values: [Int], a: Int, b: Int) {
  (lowest, highest) = (min(a, b), max(a, b))
  expect_holds(Vector.of(values).clamp(lowest, highest), plain.clamp(values, lowest, highest))
}

test "any vector takes any bounds" (values: List<Int>, a: Int, b: Int) {
  expect_clamps(values, a, b)
}

test "every small number takes every pair of small bounds" {
  for value in -9..=9 {
    for lowest in -9..=9 {
      for highest in lowest..=9 { expect_clamps([value], lowest, highest) }
    }
  }
}

test "numbers and bounds may be at the ends of Int's range" {
  ends = [Int.min_value(), Int.min_value() + 1, -1, 0, 1, Int.max_value() - 1, Int.max_value()]
  expect_clamps(each([0], [-1], ends), each(ends), each(ends))
}

test "bounds that leave out zero don't reach past a vector's end" {
  var rng = random.new(18)
  (a, b) = each((3, 40), (-40, -3))
  expect_clamps(random_values(edit rng, each(edge_sizes), 8), a, b)
}
