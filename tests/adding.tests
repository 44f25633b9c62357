import bitplanes { Vector }
import random
import ./agreement { addition_agrees, holds_values }
import ./samples { edge_sizes, int_ends, random_values }

test "a carry adds a plane, and a result that cancels out drops them" {
  vector = Vector.of([127, -128, 5])
  doubled = vector.plus(vector)
  expect holds_values(doubled, [254, -256, 10]) and doubled.plane_count() == 9
  nothing = doubled.minus(doubled)
  expect holds_values(nothing, [0, 0, 0]) and nothing.plane_count() == 1
}

fn expect_adds(left: [Int], right: [Int]) {
  for sign in [1, -1] { expect addition_agrees(left, sign, right) }
}

test "any two vectors add and subtract" (pairs: List<(Int, Int)>) {
  expect_adds(pairs.map(pair => pair.0), pairs.map(pair => pair.1))
}

test "every pair of small numbers adds and subtracts" {
  for a in -9..=9 {
    for b in -9..=9 { expect_adds([a], [b]) }
  }
}

test "a result at the end of Int's range is kept, and one past it fails" {
  expect_adds([each(int_ends)], [each(int_ends)])
}

test "vectors of different widths add and subtract across blocks" {
  var rng = random.new(7)
  size = each(edge_sizes)
  expect_adds(
    random_values(edit rng, size, each(1, 8, 63)),
    random_values(edit rng, size, each(2, 63)),
  )
}

test "carries start afresh in each stack and segment" {
  var rng = random.new(12)
  expect_adds(random_values(edit rng, 67_000, 3), random_values(edit rng, 67_000, 2))
}

test "an overflow names its lowest position" {
  var values = List.filled(2100, 1)
  values[1500] = Int.min_value()
  values[2099] = Int.max_value()
  vector = Vector.of(values)
  message = "{vector.plus(vector).size}" catch e { "{e}" }
  expect message == "the result at position 1500 doesn't fit in an Int"
}

test "a carry or a sign that only a late position needs gets its plane" {
  var left = List.filled(2100, 3), right = List.filled(2100, 2)
  (left[each(600, 2099)], right[each(0, 1100, 2099)]) = (7, each(-8, 7))
  expect_adds(left, right)
}
