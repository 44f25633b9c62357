import bitplanes { Mask, Overflow, Term, Vector }
import random
import ./plain
import ./samples { edge_sizes, positions_where, random_positions, random_values }
import ./scores { score_agrees }
import ./vectors { expect_holds }

const largest = Int.max_value()
const smallest = Int.min_value()

test "products that are wider than an Int may cancel out" {
  vector = Vector.of([largest, smallest, 5])
  score = Vector.score(3, [:weighted(vector, largest), :weighted(vector, -largest)], constant: 3)
  expect_holds(score, [3, 3, 3])
  expect score.plane_count() == 3
}

test "a total that would wrap around to zero in 128 bits overflows" {
  vector = Vector.of([smallest])
  expect Vector.score(1, List<Term>.filled(4, :weighted(vector, smallest))) fails Overflow {
    position: 0,
  }
}

test "only the positions in a term's mask can overflow" {
  vector = Vector.of([1, smallest, smallest])
  expect Vector.score(3, [:weighted(vector, -1)]) fails Overflow { position: 1 }
  score = Vector.score(3, [:weighted_among(vector, -1, Mask.of(3, [0]))])
  expect_holds(score, [-1, 0, 0])
  expect score.plane_count() == 1
}

test "an overflow names its lowest position, in any segment" {
  vector = Vector.of(List.filled_by(each(70_000, 140_000), p => p))
  expect Vector.score(vector.size, [:weighted(vector, 1 << 47)]) fails Overflow { position: 65_536 }
  expect Vector.score(vector.size, [:weighted(vector, -(1 << 47))]) fails Overflow {
    position: 65_537,
  }
}

test "every small number takes every small weight" {
  for value in -9..=9 {
    for weight in -17..=17 { expect score_agrees(1, [:weighted([value], weight)], 0) }
  }
}

test "numbers, weights and the constant may be at the ends of Int's range" {
  ends = [smallest, smallest + 1, -1, 0, 1, largest - 1, largest]
  expect score_agrees(1, [:weighted([each(ends)], each(ends))], each(ends))
}

// These are the largest totals for their planes, so they'd be the first to wrap around.
test "many terms may all pull the same way" {
  (value, weight, constant) = each((-4, -8, 31), (-4, 7, -32), (-1, -1, 0), (0, 0, -1))
  for count in 0..=33 {
    expect score_agrees(1, List<plain.Term>.filled(count, :weighted([value], weight)), constant)
  }
}

// It's shifted right, so that numbers of every width are common.
data Number { bits: Int, shift: u8 }

fn Number.value(self) -> Int { @bits >> (@shift % 64) }

type AnyTerm =
  | weighted([Number; 3], Number)
  | weighted_among([Number; 3], Number, [Bool; 3])
  | bonus([Bool; 3], Number)

fn AnyTerm.plain(self) -> plain.Term {
  match self {
    :weighted(numbers, weight) => :weighted(numbers.map(n => n.value()), weight.value())
    :weighted_among(numbers, weight, among) => :weighted_among(
      numbers.map(n => n.value()),
      weight.value(),
      positions_where(3, p => among[p]),
    )
    :bonus(among, bonus) => :bonus(positions_where(3, p => among[p]), bonus.value())
  }
}

test "any terms give the exact score, in either order" (
  any_terms: List<AnyTerm>,
  constant: Number,
) {
  terms = any_terms.map(term => term.plain())
  expect score_agrees(3, terms, constant.value())
  expect score_agrees(3, terms.reversed(), constant.value())
}

test "terms of each kind are added across blocks, and the constant stops at the end" {
  var rng = random.new(19)
  size = each(edge_sizes)
  terms: List<plain.Term> = [
    :weighted(random_values(edit rng, size, each(1, 40)), -3000),
    :weighted_among(random_values(edit rng, size, 11), 70, random_positions(edit rng, size, 2)),
    :bonus(random_positions(edit rng, size, 5), -77),
  ]

  expect score_agrees(size, terms, each(-5, largest - 1000))
}
