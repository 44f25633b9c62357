import bitplanes { Mask, Vector }
import random
import ./plain
import ./samples { edge_sizes, random_positions, random_values, values_and_positions }

test "a sum is of the mask's positions alone" {
  vector = Vector.of([5, -7, 100, 2])
  expect vector.sum(vector.compare(:less, 50)) == 0
  expect vector.sum(Mask.of(4, [1, 2])) == 93
  expect vector.sum(Mask.empty(4)) == 0
  expect vector.sum(vector.all_positions()) == 100
}

test "a sum may be too large for an Int" {
  extreme = each(Int.min_value(), Int.max_value())
  expect Vector.of(List.filled(3000, extreme)).sum(Mask.full(3000)) == i128(extreme) * 3000
}

test "any numbers add up" (items: List<(Int, Bool)>) {
  (values, among) = values_and_positions(items)
  expect Vector.of(values).sum(Mask.of(values.size, among)) == plain.sum(values, among)
}

test "sums are right across blocks, with dense masks and sparse ones" {
  var rng = random.new(6)
  values = random_values(edit rng, each(edge_sizes), each(1, 9, 64))
  among = random_positions(edit rng, values.size, each(1, 2, 1000))
  expect Vector.of(values).sum(Mask.of(values.size, among)) == plain.sum(values, among)
}

test "an empty block of the mask doesn't end the sum" {
  expect Vector.of(List.filled_by(3000, n => n)).sum(Mask.of(3000, [1, 2999])) == 3000
}
