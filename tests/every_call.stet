// Makes every call on lists of a given size and kind, and compares the answers with plain
// arithmetic. The programs optimized.stet and development.stet each give it their own cases.
import bitplanes { Comparison, Mask, Vector }
import random
import ./agreement {
  addition_agrees, agree, check_lists, check_selections, holds_positions, holds_values,
  score_agrees,
}
import ./plain
import ./samples { positions_where, random_positions, random_values, segment }

// The kinds of list that are tried. A width counts the sign.
pub type Kind = signed(Int) | unsigned(Int) | same(Int) | close_together | outliers | uneven

fn Kind.values(self, edit rng: random.Rng, size: Int) -> List<Int> {
  wide = random_values(edit rng, size, 64)
  List.filled_by(size, p => match self {
    :signed(width) => wide[p] >> (64 - width)
    :unsigned(width) => (wide[p] & Int.max_value()) >> (64 - width)
    :same(value) => value
    // Only the lowest digits tell these apart, so no loop can stop early.
    :close_together => Int.min_value() + rng.below(5)
    :outliers => if rng.below(size / 3 + 1) == 0 { wide[p] } else { rng.below(4) }
    :uneven => wide[p] >> [60, 0, 63, 31][p / segment % 4]
  })
}

fn check_storing(vector: Vector, values: [Int]) {
  agree("of", holds_values(vector, values))
  agree("all_positions", vector.all_positions() == Mask.full(values.size))
  for p in -1..=values.size { agree("get", vector.get(p) == values.get(p)) }
}

// It pushes the last few numbers, overwrites some, and then puts those back.
fn check_editing(values: [Int], others: [Int], edit rng: random.Rng) {
  start = max(values.size - 600, 0)
  var vector = Vector.of(values[..start]), model = copy values
  for value in values[start..] { vector.push(value) }
  agree("push", holds_values(vector, values))

  changed = positions_where(values.size, p => p == values.size - 1 or rng.below(values.size) < 20)
  for p in changed {
    vector.set(p, others[p])
    model[p] = others[p]
  }

  agree("set", holds_values(vector, model))
  for p in changed { vector.set(p, values[p]) }
  agree("set back", holds_values(vector, values))
}

fn check_comparing(vector: Vector, values: [Int], others: [Int]) {
  other = Vector.of(others)
  for comparison in Comparison.all {
    for limit in [values.last() else 0, others.first() else -1, Int.min_value(), Int.max_value()] {
      passing = positions_where(values.size, p => plain.holds(values[p], comparison, limit))
      agree("compare {comparison}", holds_positions(vector.compare(comparison, limit), passing))
    }

    passing = positions_where(values.size, p => plain.holds(values[p], comparison, others[p]))
    mask = vector.compare_each(comparison, other)
    agree("compare_each {comparison}", holds_positions(mask, passing))
  }
}

fn check_adding(values: [Int], others: [Int]) {
  for (call, sign) in [("plus", 1), ("minus", -1)] {
    agree(call, addition_agrees(values, sign, others))

    // Wide numbers nearly always overflow somewhere, so it tries again without the pairs that do.
    exact = plain.added(values, sign, others)
    safe = List.filled_by(values.size, p => if exact[p] is none { 0 } else { others[p] })
    agree("{call} with no overflow", addition_agrees(values, sign, safe))
  }
}

fn random_number(edit rng: random.Rng, width: Int) -> Int { random_values(edit rng, 1, width)[0] }

// The weights have a random width. The first divisor often leaves an overflow, and the second
// seldom.
fn check_scoring(values: [Int], others: [Int], edit rng: random.Rng) {
  width = rng.below(64) + 1
  terms: List<plain.Term> = [
    :weighted(values, random_number(edit rng, width)),
    :weighted_among(
      others,
      random_number(edit rng, width),
      random_positions(edit rng, values.size, 3),
    ),
    :bonus(random_positions(edit rng, values.size, 2), random_number(edit rng, width)),
  ]

  constant = random_number(edit rng, width)
  for divisor in [rng.below(4) + 1, (Int.max_value() - rng.below(1 << 62)) >> max(62 - width, 0)] {
    agree("score over {divisor}", score_agrees(values.size, terms, constant, divisor))
  }
}

fn check_clamping(vector: Vector, values: [Int], others: [Int]) {
  limits = [values.last() else 0, others.first() else -1, Int.min_value(), Int.max_value()].sorted()
  for index, lowest in limits {
    for highest in limits[index..] {
      expected = plain.clamp(values, lowest, highest)
      agree("clamp {lowest} to {highest}", holds_values(vector.clamp(lowest, highest), expected))
    }
  }
}

fn check_choosing(vector: Vector, values: [Int], others: [Int], among: [Int]) {
  chosen = Vector.choose(Mask.of(values.size, among), vector, Vector.of(others))
  agree("choose", holds_values(chosen, plain.choose(among, values, others)))
}

fn check_masked(vector: Vector, values: [Int], among: [Int]) {
  mask = Mask.of(values.size, among)
  agree("sum", vector.sum(mask) == plain.sum(values, among))
  agree("median", vector.median(mask) == plain.median(values, among))

  sorted = plain.sorted(values, among)
  for rank in [-1, 0, among.size / 3, among.size - 1, among.size] {
    agree("nth_smallest {rank}", vector.nth_smallest(rank, mask) == sorted.get(rank))
  }

  check_selections(values, among, [1, among.size * 2 / 3])
}

fn check_masks(size: Int, rarity: Int, edit rng: random.Rng) {
  in_a = List.filled_by(size, _ => rng.below(2) == 0)
  in_b = List.filled_by(size, _ => rng.below(rarity) == 0)
  a = Mask.of(size, positions_where(size, p => in_a[p]))
  b = Mask.of(size, positions_where(size, p => in_b[p]))
  for (call, mask, expected) in [
    ("intersection", a.intersection(b), positions_where(size, p => in_a[p] and in_b[p])),
    ("union", a.union(b), positions_where(size, p => in_a[p] or in_b[p])),
    ("difference", a.difference(b), positions_where(size, p => in_a[p] and not in_b[p])),
    ("complement", b.complement(), positions_where(size, p => not in_b[p])),
    ("empty", Mask.empty(size), positions_where(size, _ => false)),
    ("full", Mask.full(size), positions_where(size, _ => true)),
  ] {
    agree(call, holds_positions(mask, expected))
  }

  agree("has", List.filled_by(size, p => b.has(p)) == in_b)
}

fn check_all(values: [Int], others: [Int], edit rng: random.Rng) {
  vector = Vector.of(values)
  check_storing(vector, values)
  check_editing(values, others, edit rng)
  check_comparing(vector, values, others)
  check_adding(values, others)
  check_clamping(vector, values, others)
  check_scoring(values, others, edit rng)
  for rarity in [1, 7, 700, 50_000] {
    check_choosing(vector, values, others, random_positions(edit rng, values.size, rarity))
    check_masked(vector, values, random_positions(edit rng, values.size, rarity))
    listed = random_positions(edit rng, values.size, rarity)
    check_lists(values, listed, [10, listed.size * 2 / 3, Int.max_value()])
    check_masks(values.size, rarity, edit rng)
  }
}

pub data Case { size: Int, left: Kind, right: Kind }

pub fn first_disagreement(trials: [Case]) -> Text? {
  var rng = random.new(1)
  for Case { size, left, right } in trials {
    values = left.values(edit rng, size)
    others = right.values(edit rng, size)
    check_all(values, others, edit rng) catch e {
      return "{e.call} is wrong on {size} numbers of the kinds {left} and {right}"
    }
  }

  none
}
