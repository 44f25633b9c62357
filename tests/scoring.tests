import bitplanes { Mask, Overflow, Term, Vector }
import random
import ./agreement { holds_values, score_agrees }
import ./plain
import ./samples { edge_sizes, int_ends, positions_where, random_positions, random_values }

const largest = Int.max_value()
const smallest = Int.min_value()

test "a score is weighted, given a bonus, scaled down and capped" {
  relevance = Vector.of([900, 400, 0, 650])
  rating = Vector.of([3, 5, 0, 4])
  price = Vector.of([20_000, 5000, 150, 0])
  five_stars = rating.compare(:equal, 5)
  terms: List<Term> = [
    :weighted(relevance, 70),
    :weighted(rating, 3000),
    :weighted(price, -1),
    :bonus(five_stars, 5000),
  ]

  score = Vector.score(4, terms, divisor: 100)
  expect holds_values(score, [520, 430, -2, 575])
  expect score.plane_count() == 11 and score.top(1, score.all_positions()).positions() == [3]

  capped = score.clamp(0, 500)
  expect holds_values(capped, [500, 430, 0, 500])
  expect capped.plane_count() == 10 and capped.top(1, capped.all_positions()).positions() == [0]
}

test "the total is divided once, rounding toward minus infinity" {
  vector = Vector.of([-7, -5, -1, 0, 5, 7])
  term: Term = :weighted(vector, 1)
  expect holds_values(Vector.score(6, [term], divisor: 2), [-4, -3, -1, 0, 2, 3])
  expect holds_values(Vector.score(6, [term], constant: 1, divisor: 2), [-3, -2, 0, 0, 3, 4])
  expect Vector.score(6, [term, term], divisor: 2) == vector
}

test "a score may have no terms, or no positions" {
  score = Vector.score(3, [], constant: -7, divisor: 2)
  expect holds_values(score, [-4, -4, -4])
  expect score.plane_count() == 3 and score.sum(score.all_positions()) == -12

  raised = score.clamp(1, 9)
  expect holds_values(raised, [1, 1, 1])
  expect raised.sum(raised.all_positions()) == 3
  expect Vector.score(0, [], constant: -7, divisor: 2) == Vector.new()
}

test "a term has a size only if its vector and its mask both do" {
  (vector, three, four) = (Vector.of([1, 2, 3]), Mask.full(3), Mask.full(4))
  size = each(-1, 3, 4)
  expect Term.weighted(vector, 2).has_size(size) == (size == 3)
  expect Term.weighted_among(vector, 2, three).has_size(size) == (size == 3)
  expect Term.bonus(four, 2).has_size(size) == (size == 4)
  expect not Term.weighted_among(vector, 2, four).has_size(size)
}

test "a total that's wider than an Int may be divided until it fits" {
  vector = Vector.of([largest, smallest, 5])
  expect Vector.score(3, [:weighted(vector, largest)], divisor: largest) == vector
}

test "one more in the total is enough to overflow, at either end" {
  divisor = each(1, 2, 3, 1 << 62, largest)
  (high, low) = (Vector.of([largest]), Vector.of([smallest]))
  expect Vector.score(1, [:weighted(high, divisor)], divisor - 1, divisor) == high
  expect Vector.score(
    1,
    [:weighted(high, divisor)],
    constant: divisor,
    divisor: divisor,
  ) fails Overflow { position: 0 }
  expect Vector.score(1, [:weighted(low, divisor)], 0, divisor) == low
  expect Vector.score(1, [:weighted(low, divisor)], -1, divisor) fails Overflow { position: 0 }
}

test "every small total takes every small divisor" {
  for divisor in 1..=34 {
    for total in -70..=70 { expect score_agrees(1, [], total, divisor) }
  }
}

test "products that are wider than an Int may cancel out" {
  vector = Vector.of([largest, smallest, 5])
  score = Vector.score(3, [:weighted(vector, largest), :weighted(vector, -largest)], constant: 3)
  expect holds_values(score, [3, 3, 3])
  expect score.plane_count() == 3
}

test "a total that would wrap around to zero in 128 bits overflows" {
  vector = Vector.of([smallest])
  expect Vector.score(1, List<Term>.filled(4, :weighted(vector, smallest))) fails Overflow {
    position: 0,
  }
}

test "only the positions in a term's mask can overflow" {
  vector = Vector.of([1, smallest, smallest])
  expect Vector.score(3, [:weighted(vector, -1)]) fails Overflow { position: 1 }
  score = Vector.score(3, [:weighted_among(vector, -1, Mask.of(3, [0]))])
  expect holds_values(score, [-1, 0, 0])
  expect score.plane_count() == 1
}

test "an overflow names its lowest position, in any segment" {
  vector = Vector.of(List.filled_by(each(70_000, 140_000), p => p))
  expect Vector.score(vector.size, [:weighted(vector, 1 << 47)]) fails Overflow { position: 65_536 }
  expect Vector.score(vector.size, [:weighted(vector, -(1 << 47))]) fails Overflow {
    position: 65_537,
  }
}

test "a score's overflow has its position in its message" {
  vector = Vector.of([0, 1, largest])
  message = "{Vector.score(3, [:weighted(vector, 2)]).size}" catch e { "{e}" }
  expect message == "the result at position 2 doesn't fit in an Int"
}

test "every small number takes every small weight" {
  for value in -9..=9 {
    for weight in -17..=17 { expect score_agrees(1, [:weighted([value], weight)], 0) }
  }
}

test "numbers, weights, the constant and the divisor may be at the ends of Int's range" {
  expect score_agrees(
    1,
    [:weighted([each(int_ends)], each(int_ends))],
    each(int_ends),
    each(1, 2, largest),
  )
}

// These are the largest totals for their planes, so they'd be the first to wrap around.
test "many terms may all pull the same way" {
  (value, weight, constant) = each((-4, -8, 31), (-4, 7, -32), (-1, -1, 0), (0, 0, -1))
  for count in 0..=33 {
    expect score_agrees(1, List<plain.Term>.filled(count, :weighted([value], weight)), constant)
  }
}

// It's shifted right, so that numbers of every width are common.
data Number { bits: Int, shift: u8 }

fn Number.value(self) -> Int { @bits >> (@shift % 64) }

type AnyTerm =
  | weighted([Number; 3], Number)
  | weighted_among([Number; 3], Number, [Bool; 3])
  | bonus([Bool; 3], Number)

fn AnyTerm.plain(self) -> plain.Term {
  match self {
    :weighted(numbers, weight) => :weighted(numbers.map(n => n.value()), weight.value())
    :weighted_among(numbers, weight, among) => :weighted_among(
      numbers.map(n => n.value()),
      weight.value(),
      positions_where(3, p => among[p]),
    )
    :bonus(among, bonus) => :bonus(positions_where(3, p => among[p]), bonus.value())
  }
}

test "any terms give the exact score, in either order" (
  any_terms: List<AnyTerm>,
  constant: Number,
  scale: Number,
) {
  terms = any_terms.map(term => term.plain())
  for divisor in [1, max(scale.value() & largest, 2)] {
    expect score_agrees(3, terms, constant.value(), divisor)
    expect score_agrees(3, terms.reversed(), constant.value(), divisor)
  }
}

test "terms of each kind are added across blocks, and the constant stops at the end" {
  var rng = random.new(19)
  size = each(edge_sizes)
  terms: List<plain.Term> = [
    :weighted(random_values(edit rng, size, each(1, 40)), -3000),
    :weighted_among(random_values(edit rng, size, 11), 70, random_positions(edit rng, size, 2)),
    :bonus(random_positions(edit rng, size, 5), -77),
  ]

  expect score_agrees(size, terms, each(-5, largest - 1000), each(1, 100))
}
