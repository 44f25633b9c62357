// Vectors that are long enough to have several segments, which needn't have the same planes.
import bitplanes { Comparison, Mask, Overflow, Vector }
import random
import ./agreement { addition_agrees, check_lists, check_selections, holds_values, score_agrees }
import ./plain
import ./samples { positions_where, random_positions, random_values, segment, values_and_positions }

// Two whole segments and part of a third, with a width for each. An odd width has no negatives.
fn uneven_values(edit rng: random.Rng, widths: [Int; 3]) -> List<Int> {
  var values = List<Int>()
  for index, width in widths {
    part = random_values(edit rng, if index < 2 { segment } else { 700 }, width)
    values.append(part.map(n => if n < 0 and width % 2 == 1 { ~n } else { n }))
  }

  values
}

test "segments of different widths read back, compare and add" {
  var rng = random.new(13)
  left = uneven_values(edit rng, [1, 12, 5])
  right = uneven_values(edit rng, [4, 3, 40])
  a = Vector.of(left)
  b = Vector.of(right)
  expect holds_values(a, left) and a.plane_count() == 12 and b.plane_count() == 40
  for p in [segment - 1, segment, 2 * segment, left.size] { expect b.get(p) == right.get(p) }
  for sign in [1, -1] { expect addition_agrees(left, sign, right) }

  for comparison in Comparison.all {
    expect a.compare(comparison, 7).positions()
      == positions_where(left.size, p => plain.holds(left[p], comparison, 7))
    expect a.compare_each(comparison, b).positions()
      == positions_where(left.size, p => plain.holds(left[p], comparison, right[p]))
  }
}

test "segments of different widths are summed and ranked together" {
  var rng = random.new(14)
  values = uneven_values(edit rng, each([1, 12, 5], [4, 3, 64], [7, 1, 3], [1, 1, 1]))
  among = random_positions(edit rng, values.size, each(20, 3000))
  vector = Vector.of(values)
  mask = Mask.of(values.size, among)
  expect vector.sum(mask) == plain.sum(values, among)

  sorted = plain.sorted(values, among)
  counts = [1, among.size / 5, among.size / 2, among.size - 1]
  for count in counts { expect vector.nth_smallest(count, mask) == sorted[count] }
  check_selections(values, among, counts)
}

test "segments of different widths are listed in order together" {
  var rng = random.new(21)
  values = uneven_values(edit rng, each([1, 12, 5], [4, 3, 64]))
  among = random_positions(edit rng, values.size, 100)
  check_lists(values, among, [10, among.size / 2, among.size])
}

test "edited numbers are listed in order across a segment's end" {
  var vector = Vector.of(List.filled_by(70_000, p => p))
  vector.set(5, 100_000)
  vector.set(65_536, -1)
  mask = Mask.of(70_000, positions_where(65_538, _ => true))
  expect vector.ranked(:largest_first, 3, mask) == [5, 65_537, 65_535]
  expect vector.ranked(:smallest_first, 3, mask) == [65_536, 0, 1]
}

test "segments of different widths are chosen between" {
  var rng = random.new(16)
  first = uneven_values(edit rng, [1, 12, 5])
  second = uneven_values(edit rng, [4, 3, 40])
  among = random_positions(edit rng, first.size, 2)
  chosen = Vector.choose(Mask.of(first.size, among), Vector.of(first), Vector.of(second))
  expect holds_values(chosen, plain.choose(among, first, second))
}

test "segments of different widths get the same bounds" {
  var rng = random.new(17)
  values = uneven_values(edit rng, [1, 12, 5])
  (lowest, highest) = each((-100, 9), (3, 5000))
  expect holds_values(
    Vector.of(values).clamp(lowest, highest),
    plain.clamp(values, lowest, highest),
  )
}

test "segments of different widths are scored" {
  var rng = random.new(20)
  left = uneven_values(edit rng, [1, 12, 5])
  right = uneven_values(edit rng, [4, 3, 40])
  terms: List<plain.Term> = [
    :weighted(left, -3),
    :weighted_among(right, 70, random_positions(edit rng, left.size, 2)),
    :bonus(random_positions(edit rng, left.size, 9), 11),
  ]

  expect score_agrees(left.size, terms, 5, 7)
}

test "ties go to lower positions across segments" {
  vector = Vector.of(List.filled(2 * segment + 5, 9))
  count = each(segment - 1, segment, segment + 1, 2 * segment + 1)
  expect vector.top(count, vector.all_positions()).positions() == positions_where(count, _ => true)
}

test "a vector grows into a new segment, and its widest number may be in any" {
  var values = List.filled(segment - 2, 1), vector = Vector.of(values)
  for value in [5, -300, 0, 70_000] {
    vector.push(value)
    values.push(value)
    expect holds_values(vector, values)
  }

  for position in [segment + 1, segment - 1] {
    vector.set(position, 0)
    values[position] = 0
    expect holds_values(vector, values)
  }
}

test "a score and its bounded copy grow into a new segment" {
  var score = Vector.score(65_535, [], constant: -7, divisor: 2), bounded = score.clamp(1, 9)
  for value in [0, 6] {
    score.push(value)
    bounded.push(value)
  }

  all = score.all_positions()
  expect score.sum(all) == -262_134 and bounded.sum(all) == 65_541
  expect score.ranked(:largest_first, 3, all) == [65_536, 65_535, 0]
  expect bounded.ranked(:largest_first, 3, all) == [65_536, 0, 1]
}

test "an overflow in a later segment names its position in the vector" {
  var values = List.filled(2 * segment + 5, 1)
  values[segment + 600] = Int.max_value()
  values[2 * segment] = Int.max_value()
  vector = Vector.of(values)
  expect vector.plus(vector) fails Overflow { position: segment + 600 }
}

// The generated numbers lie on both sides of a segment's end, and the mask chooses only from them.
test "any numbers are summed and ranked across a segment's end" (
  items: List<(Int, Bool)>,
  count: u8,
) {
  (generated, picks) = values_and_positions(items)
  start = segment - generated.size / 2
  values = List.filled(start, 0) + generated
  among = picks.map(pick => start + pick)
  vector = Vector.of(values)
  mask = Mask.of(values.size, among)
  expect vector.sum(mask) == plain.sum(values, among)
  expect vector.median(mask) == plain.median(values, among)
  check_selections(values, among, [Int(count) % (among.size + 1)])
}
