// A shorter list is the start of a longer one, so a caller can page by skipping what it has shown.
// That's about two calls, so it's claimed of a function that makes both.

import ../bitplanes { Mask, Order, Vector }

pub fn list_twice(
  vector: Vector,
  order: Order,
  fewer: Int,
  more: Int,
  among: Mask,
) -> (List<Int>, List<Int>) {
  require among.size == vector.size, 0 <= fewer <= more
  claim result.0.size == min(fewer, among.count()), result.1.size == min(more, among.count())
  claim result.0.is_prefix_of(result.1)

  shorter = vector.ranked(order, fewer, among)
  longer = vector.ranked(order, more, among)
  proof lists_agree(vector, order, among, shorter, longer, shorter.size)
  (shorter, longer)
}

// Whether a list of the mask's positions is in order, and ahead of all that it leaves out.
spec fn starts_ranking(vector: Vector, order: Order, among: Mask, list: [Int]) -> Bool {
  every position in list { 0 <= position < vector.size and among.has(position) }
    and every j in 0..list.size {
      every i in 0..j { vector.lists_before(order, list[i], list[j]) }
    }
    and every winner in list {
      every loser in 0..vector.size {
        if among.has(loser) and not list.has(loser) { vector.lists_before(order, winner, loser) }
      }
    }
}

// At the first place where two such lists differed, each one's position would beat the other's.
proof fn lists_agree(vector: Vector, order: Order, among: Mask, a: [Int], b: [Int], count: Int) {
  require starts_ranking(vector, order, among, a), starts_ranking(vector, order, among, b)
  require 0 <= count <= min(a.size, b.size)
  claim every i in 0..count { a[i] == b[i] }

  if count > 0 {
    last = count - 1
    lists_agree(vector, order, among, a, b, last)

    // Neither position came earlier, so the other list has it later, or leaves it out.
    prove a[last] == b[last] or vector.lists_before(order, a[last], b[last])
    prove a[last] == b[last] or vector.lists_before(order, b[last], a[last])
  }
}
