import bitplanes { Comparison, Vector }
import random
import ./plain
import ./samples { edge_sizes, positions_where, random_values }

test "negative numbers are less than the rest" {
  vector = Vector.of([3, -4, 0, -1, 7])
  expect vector.compare(:less, 0).positions() == [1, 3]
  expect vector.compare(:at_least, -1).positions() == [0, 2, 3, 4]
  expect vector.compare_each(:greater, Vector.of([-3, 4, 0, -200, 200])).positions() == [0, 3]
}

fn expect_compares(values: [Int], limit: Int) {
  vector = Vector.of(values)
  for comparison in Comparison.all {
    expected = positions_where(values.size, p => plain.holds(values[p], comparison, limit))
    expect vector.compare(comparison, limit).positions() == expected
  }
}

fn expect_compares_each(left: [Int], right: [Int]) {
  for comparison in Comparison.all {
    expected = positions_where(left.size, p => plain.holds(left[p], comparison, right[p]))
    expect Vector.of(left).compare_each(comparison, Vector.of(right)).positions() == expected
  }
}

test "any numbers compare with any limit" (values: List<Int>, limit: Int) {
  expect_compares(values, limit)
}

test "any two vectors compare" (pairs: List<(Int, Int)>) {
  expect_compares_each(pairs.map(pair => pair.0), pairs.map(pair => pair.1))
}

test "a limit may be wider than the vector" {
  lowest = each(-8, 0)
  values = List.filled_by(16, n => lowest + n)
  for limit in -40..=40 { expect_compares(values, limit) }
  expect_compares(values, Int.min_value())
  expect_compares(values, Int.max_value())
}

test "a limit that's one of the numbers finds it in any block" {
  var rng = random.new(4)
  values = random_values(edit rng, each(edge_sizes), each(1, 6, 20, 64))
  expect_compares(values, values.last() else 0)
}

test "vectors of different widths compare" {
  var rng = random.new(5)
  left = random_values(edit rng, 1100, each(1, 3, 20, 64))
  expect_compares_each(left, random_values(edit rng, 1100, each(1, 3, 20, 64)))
}

test "one close pair keeps its block going to the digit that decides it" {
  digit = each(0..63)
  var left = List.filled(1030, Int.max_value()), right = List.filled(1030, 0)
  position = digit * 16 + 21
  left[position] = 1 << digit
  expect_compares_each(left, right)
}
