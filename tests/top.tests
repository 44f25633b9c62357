import bitplanes { Mask, Vector }
import random
import ./agreement { check_selections }
import ./samples {
  edge_sizes, positions_where, random_positions, random_values, values_and_positions,
}

test "ties go to lower positions" {
  vector = Vector.of([5, -2, 9, 5, -2, 5])
  all = vector.all_positions()
  expect vector.top(3, all).positions() == [0, 2, 3]
  expect vector.top(2, Mask.of(6, [1, 4, 5])).positions() == [1, 5]
  expect vector.bottom(1, all).positions() == [1]
}

test "asking for none gives none, and asking for too many gives the whole mask" {
  vector = Vector.of([1, 2, 3])
  mask = Mask.of(3, [0, 2])
  expect vector.top(0, mask) == Mask.empty(3)
  expect vector.top(each(2, 3, Int.max_value()), mask) == mask
}

test "if every number is the same, the first positions win" {
  count = each(1, 63, 64, 65, 1024, 1025, 2099)
  vector = Vector.of(List.filled(2100, each(0, -1, 77)))
  expect vector.top(count, vector.all_positions()).positions() == positions_where(count, _ => true)
}

test "every count of any numbers is selected" (items: List<(Int, Bool)>) {
  (values, among) = values_and_positions(items)
  check_selections(values, among, List.filled_by(among.size + 2, n => n))
}

// This is worded from the side of a position that lost, and doesn't use the plain version.
test "nobody is passed over for a smaller number or a later position" (
  values: List<i8>,
  count: u8,
) {
  vector = Vector.of(values.map(n => Int(n) / 16))
  chosen = vector.top(count, vector.all_positions())
  expect chosen.count() == min(Int(count), values.size)
  for loser in chosen.complement().positions() {
    for winner in chosen.positions() {
      expect (values[winner] / 16, -winner) > (values[loser] / 16, -loser)
    }
  }
}

test "selections are right across blocks, with dense masks and sparse ones" {
  var rng = random.new(10)
  values = random_values(edit rng, each(edge_sizes), each(1, 4, 64))
  among = random_positions(edit rng, values.size, each(1, 2, 300))
  check_selections(values, among, [1, among.size / 3, among.size * 9 / 10])
}

test "a few candidates that are far apart survive when the empty blocks are dropped" {
  var rng = random.new(11)
  values = random_values(edit rng, 20_000, each(3, 30))
  among = random_positions(edit rng, values.size, 500)
  check_selections(values, among, List.filled_by(among.size, n => n))
}
