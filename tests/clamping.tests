import bitplanes { Vector }
import random
import ./agreement { holds_values }
import ./plain
import ./samples { edge_sizes, int_ends, random_values }

test "bounds move only the numbers that are outside them" {
  vector = Vector.of([520, 430, -2, 575])
  expect holds_values(vector.clamp(0, 500), [500, 430, 0, 500])
  expect holds_values(vector.clamp(7, 7), [7, 7, 7, 7])
  expect vector.clamp(Int.min_value(), Int.max_value()) == vector
}

fn expect_clamps(values: [Int], a: Int, b: Int) {
  (lowest, highest) = (min(a, b), max(a, b))
  expect holds_values(
    Vector.of(values).clamp(lowest, highest),
    plain.clamp(values, lowest, highest),
  )
}

test "any vector takes any bounds" (values: List<Int>, a: Int, b: Int) {
  expect_clamps(values, a, b)
}

test "every small number takes every pair of small bounds" {
  for value in -9..=9 {
    for lowest in -9..=9 {
      for highest in lowest..=9 { expect_clamps([value], lowest, highest) }
    }
  }
}

test "numbers and bounds may be at the ends of Int's range" {
  expect_clamps(each([0], [-1], int_ends), each(int_ends), each(int_ends))
}

test "bounds that leave out zero don't reach past a vector's end" {
  var rng = random.new(18)
  (a, b) = each((3, 40), (-40, -3))
  expect_clamps(random_values(edit rng, each(edge_sizes), 8), a, b)
}
