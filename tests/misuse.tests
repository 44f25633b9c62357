// Sizes that differ by one have the same blocks, so only a `require` stops these calls from giving
// a wrong answer or writing to the padding.
import bitplanes { Mask, Order, Term, Vector }
import sim
import tasks

fn panics(call: fn(edit Vector) -> Int) -> Bool {
  sim.allow_panics(2)
  _ = tasks.isolated(() => {
    var vector = Vector.of([5, -2, 9])
    call(edit vector)
  }) catch _ {
    return true
  }

  false
}

test "a position that's out of range panics" {
  (position, is_refused) = each((-1, true), (0, false), (2, false), (3, true))
  expect panics((edit _) => Mask.of(3, [position]).size) == is_refused
  expect is_refused == panics((edit vector) => {
    vector.set(position, 1)
    0
  })
}

test "a negative count panics" {
  count = each(-1, 0)
  expect panics((edit vector) => vector.top(count, Mask.full(3)).size) == (count < 0)
  expect panics((edit vector) => vector.bottom(count, Mask.full(3)).size) == (count < 0)
}

test "a negative count for a list panics, even with an empty mask" {
  (order, count) = (each(Order.all), each(Int.min_value(), -1, 0))
  mask = each(Mask.full(3), Mask.empty(3))
  expect panics((edit vector) => vector.ranked(order, count, mask).size) == (count < 0)
}

test "a mask of another size for a list panics, even at a count of 0" {
  (order, count, size) = (each(Order.all), each(0, 1, 5), each(2, 3, 4))
  expect panics((edit vector) => vector.ranked(order, count, Mask.full(size)).size) == (size != 3)
}

test "a size that's out of range for a mask panics" {
  size = each(-1, 0, (1 << 56) + 1)
  expect panics((edit _) => Mask.empty(size).size) == (size != 0)
  expect panics((edit _) => Mask.full(size).size) == (size != 0)
  expect panics((edit _) => Mask.of(size, []).size) == (size != 0)
}

test "a size that's out of range for a score panics" {
  size = each(-1, 0, (1 << 56) + 1)
  expect panics((edit _) => Vector.score(size, []).size catch _ { 0 }) == (size != 0)
}

test "a divisor below 1 panics" {
  (size, divisor) = (each(0, 3), each(Int.min_value(), -1, 0, 1))
  expect panics((edit _) => Vector.score(size, [], 0, divisor).size catch _ { 0 }) == (divisor < 1)
}

test "a lowest bound above the highest panics" {
  highest = each(4, 5, 6)
  expect panics((edit vector) => vector.clamp(5, highest).size) == (highest < 5)
  expect panics((edit _) => Vector.new().clamp(5, highest).size) == (highest < 5)
}

type Call =
  | compare_each
  | plus
  | minus
  | choose_first
  | choose_second
  | choose_mask
  | weighted
  | weighted_among_vector
  | weighted_among_mask
  | bonus
  | sum
  | nth_smallest
  | median
  | top
  | bottom
  | intersection
  | union
  | difference

fn size_of_score(terms: [Term]) -> Int {
  Vector.score(3, terms).size catch _ { 0 }
}

fn Call.on_size(self, vector: Vector, size: Int) -> Int {
  other = Vector.of(List.filled(size, 1))
  mask = Mask.full(size)
  match self {
    :compare_each => vector.compare_each(:less, other).size
    :plus => vector.plus(other).size catch _ { 0 }
    :minus => vector.minus(other).size catch _ { 0 }
    :choose_first => Vector.choose(vector.all_positions(), other, vector).size
    :choose_second => Vector.choose(vector.all_positions(), vector, other).size
    :choose_mask => Vector.choose(mask, vector, vector).size
    :weighted => size_of_score([:weighted(vector, 1), :weighted(other, 0)])
    :weighted_among_vector => size_of_score([:weighted_among(other, 1, vector.all_positions())])
    :weighted_among_mask => size_of_score([:weighted_among(vector, 1, mask)])
    :bonus => size_of_score([:bonus(mask, 1)])
    :sum => Int(vector.sum(mask))
    :nth_smallest => vector.nth_smallest(0, mask) else 0
    :median => vector.median(mask) else 0
    :top => vector.top(1, mask).size
    :bottom => vector.bottom(1, mask).size
    :intersection => vector.all_positions().intersection(mask).size
    :union => vector.all_positions().union(mask).size
    :difference => vector.all_positions().difference(mask).size
  }
}

test "a vector or a mask of another size panics" {
  (call, size) = (each(Call.all), each(2, 3, 4))
  expect panics((edit vector) => call.on_size(vector, size)) == (size != 3)
}
