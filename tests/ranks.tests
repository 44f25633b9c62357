import bitplanes { Mask, Vector }
import random
import ./plain
import ./samples { edge_sizes, random_positions, random_values, values_and_positions }

fn median_of(values: List<Int>) -> Int? { Vector.of(values).median(Mask.full(values.size)) }

test median_of {
  []                                 => none
  [7]                                => 7
  [9, -4, 2]                         => 2
  [4, 1, 3, 2]                       => 2
  [5, 5, -1, 5]                      => 5
  [Int.max_value(), Int.min_value()] => Int.min_value()
}

test "a median is of the mask's positions alone" {
  vector = Vector.of([-50, 1, -60, 2, 3])
  expect vector.median(vector.compare(:greater, 0)) == 2
  expect vector.median(Mask.empty(5)) is none
}

fn expect_ranks(values: [Int], among: [Int], ranks: [Int]) {
  vector = Vector.of(values)
  mask = Mask.of(values.size, among)
  sorted = plain.sorted(values, among)
  for rank in ranks { expect vector.nth_smallest(rank, mask) == sorted.get(rank) }
  expect vector.median(mask) == plain.median(values, among)
}

test "every rank of any numbers is found" (items: List<(Int, Bool)>, far_rank: Int) {
  (values, among) = values_and_positions(items)
  expect_ranks(values, among, List.filled_by(among.size + 2, n => n - 1) + [far_rank])
}

test "ranks are found across blocks, with dense masks and sparse ones" {
  var rng = random.new(8)
  values = random_values(edit rng, each(edge_sizes), each(1, 4, 64))
  among = random_positions(edit rng, values.size, each(1, 2, 300))
  expect_ranks(values, among, [0, among.size / 3, among.size - 1, among.size])
}

test "a few ties that are far apart survive when the empty blocks are dropped" {
  var rng = random.new(9)
  values = random_values(edit rng, 20_000, each(3, 30))
  among = random_positions(edit rng, values.size, 500)
  expect_ranks(values, among, List.filled_by(among.size, n => n))
}
