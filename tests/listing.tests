import bitplanes { Mask, Order, Vector }
import random
import ./agreement { check_lists }
import ./samples { edge_sizes, random_positions, random_values, values_and_positions }

fn ranked(values: [Int], order: Order, count: Int) -> List<Int> {
  Vector.of(values).ranked(order, count, Mask.full(values.size))
}

test "largest first lists equal numbers in order of position" {
  expect ranked([70, -5, 92, 70, 41], :largest_first, 3) == [2, 0, 3]
  expect ranked([70, -5, 92, 70, 41], :largest_first, 10) == [2, 0, 3, 4, 1]
}

test "smallest first lists the cheapest of the mask" {
  prices = Vector.of([20_000, 5000, 150, 0])
  expect prices.ranked(:smallest_first, 3, prices.all_positions()) == [3, 2, 1]
  expect prices.ranked(:smallest_first, 2, Mask.of(4, [0, 1, 2])) == [2, 1]
}

test "scores that reach a bound are listed as ties" {
  scores = Vector.of([520, 430, -2, 575])
  all = scores.all_positions()
  expect scores.ranked(:largest_first, 3, all) == [3, 0, 1]
  expect scores.clamp(0, 500).ranked(:largest_first, 3, all) == [0, 3, 1]
}

test "the numbers and the count may be at the ends of an Int" {
  values = [0, Int.max_value(), Int.min_value(), -1]
  expect ranked(values, :largest_first, Int.max_value()) == [1, 0, 3, 2]
  expect ranked(values, :smallest_first, Int.max_value()) == [2, 3, 0, 1]
}

test "a count of 0, an empty mask or an empty vector gives an empty list" {
  order = each(Order.all)
  expect ranked([3, 1, 2], order, 0).is_empty()
  expect Vector.of([3, 1, 2]).ranked(order, 5, Mask.empty(3)).is_empty()
  expect ranked([], order, 5).is_empty()
}

test "equal numbers are listed from the lower position, in either order" {
  order = each(Order.all)
  expect ranked([5, 5, 5], order, 1) == [0]
  expect ranked([5, 5, 5], order, 2) == [0, 1]
  expect ranked([5, 5, 5], order, 3) == [0, 1, 2]
  expect ranked([5, 5, 5], order, 4) == [0, 1, 2]
}

test "a tie keeps its order whether or not the count cuts through it" {
  values = [70, -5, 92, 70, 41]
  expect ranked(values, :smallest_first, 3) == [1, 4, 0]
  expect ranked(values, :smallest_first, 4) == [1, 4, 0, 3]
  expect ranked(values, :smallest_first, 5) == [1, 4, 0, 3, 2]
  expect ranked(values, :largest_first, 5) == [2, 0, 3, 4, 1]
}

test "ties at the ends of an Int are listed from the lower position" {
  (lowest, highest) = (Int.min_value(), Int.max_value())
  values = [highest, lowest, 0, lowest, highest, 0]
  expect ranked(values, :smallest_first, highest) == [1, 3, 2, 5, 0, 4]
  expect ranked(values, :largest_first, highest) == [0, 4, 2, 5, 1, 3]
  expect Vector.of(values).ranked(:smallest_first, 4, Mask.of(6, [0, 2, 3, 4, 5])) == [3, 2, 5, 0]
}

test "ties across the ends of words and segments are listed from the lower position" {
  var values = List.filled(70_000, 9)
  for position in [63, 64, 65_535, 65_536, 69_999] { values[position] = -1 }
  expect ranked(values, :smallest_first, 3) == [63, 64, 65_535]
  expect ranked(values, :smallest_first, 7) == [63, 64, 65_535, 65_536, 69_999, 0, 1]
}

test "tied prices that are stored dearest first are listed cheapest first, across segments" {
  prices = Vector.of(List.filled_by(70_000, p => (69_999 - p) / 4))
  even = Mask.of(70_000, List.filled_by(35_000, n => 2 * n))
  expect prices.ranked(:smallest_first, 5, even) == [69_996, 69_998, 69_992, 69_994, 69_988]

  whole = prices.ranked(:smallest_first, Int.max_value(), even)
  expect whole.size == 35_000
  expect whole[2230..2234] == [65_536, 65_538, 65_532, 65_534]
  expect whole.last_items(4) == [4, 6, 0, 2]
}

test "five pages of a million prices, with 200 at each price, show a hundred different items" {
  prices = Vector.of(List.filled_by(1_000_000, p => 100 * (p % 5000) + 99))
  var shown = List<Int>()
  for count in [20, 40, 60, 80, 100] {
    shown.extend(prices.ranked(:smallest_first, count, prices.all_positions()).last_items(20))
  }

  expect shown == List.filled_by(100, n => n * 5000)
}

// This uses neither the plain version nor `bottom`.
test "smallest first is largest first of the negated numbers" (items: List<i8>) {
  values = items.map(n => Int(n) / 16)
  negated = values.map(n => -n)
  for count in 1..=values.size {
    expect ranked(values, :smallest_first, count) == ranked(negated, :largest_first, count)
  }
}

test "paging by skipping shows each of the mask's items once" (items: List<(i8, Bool)>) {
  order = each(Order.all)
  page_size = each(1, 3)
  (values, among) = values_and_positions(items.map(item => (Int(item.0) / 32, item.1)))
  vector = Vector.of(values)
  mask = Mask.of(values.size, among)
  var shown = List<Int>()
  for page in 1..=among.size.ceil_div(page_size) {
    longer = vector.ranked(order, page * page_size, mask)
    shown.extend(longer[shown.size..])
    expect shown == longer
  }

  expect shown.sorted() == among
}

test "paging by taking each page out of the mask shows every item once, in order" (
  items: List<i8>,
) {
  order = each(Order.all)
  values = items.map(n => Int(n) / 32)
  vector = Vector.of(values)
  var left = vector.all_positions(), shown = List<Int>()
  for _ in 0..values.size.ceil_div(3) {
    page = vector.ranked(order, 3, left)
    left = left.difference(Mask.of(vector.size, page))
    shown.extend(page)
  }

  expect shown.sorted() == vector.all_positions().positions()
  expect shown.map(p => if order is :smallest_first { values[p] } else { -values[p] }).is_sorted()
}

test "every count of any numbers is listed" (items: List<(Int, Bool)>) {
  (values, among) = values_and_positions(items)
  check_lists(values, among, List.filled_by(among.size + 2, n => n))
}

test "numbers that are stored in order, or all but one of them, are listed" (items: List<i8>) {
  rising = items.map(n => Int(n) / 32).sorted()
  for stored in [rising, rising.reversed()] {
    for values in [stored, [0] + stored, stored + [0]] {
      check_lists(values, List.filled_by(values.size, p => p), [values.size / 2, values.size])
    }
  }
}

test "lists are right across blocks, with many ties and with few" {
  var rng = random.new(22)
  values = random_values(edit rng, each(edge_sizes), each(1, 4, 64))
  among = random_positions(edit rng, values.size, each(1, 30))
  check_lists(values, among, [1, among.size / 3, among.size])
}
