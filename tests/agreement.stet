// Compares the package's answers with the plain ones. Built programs use this as well as the .tests
// files, so it has no `expect`.
import bitplanes { Mask, Order, Overflow, Term, Vector }
import ./plain

pub data Disagreement { call: Text }

pub fn agree(call: Str, is_right: Bool) {
  if not is_right { fail Disagreement { call } }
}

// `==` also sees the padding, and any spare plane.
pub fn holds_values(vector: Vector, values: [Int]) -> Bool {
  vector.size == values.size
    and vector.values() == values
    and vector == Vector.of(values)
    and vector.plane_count() == plain.plane_count(values)
}

pub fn holds_positions(mask: Mask, positions: [Int]) -> Bool {
  mask.positions() == positions
    and mask.count() == positions.size
    and mask == Mask.of(mask.size, positions)
}

pub fn check_selections(values: [Int], among: [Int], counts: [Int]) {
  vector = Vector.of(values)
  mask = Mask.of(values.size, among)
  for count in counts {
    for (call, chosen, expected) in [
      ("top", vector.top(count, mask), plain.top(values, count, among)),
      ("bottom", vector.bottom(count, mask), plain.bottom(values, count, among)),
    ] {
      agree("{call} {count}", chosen.size == values.size and holds_positions(chosen, expected))
    }
  }
}

pub fn check_lists(values: [Int], among: [Int], counts: [Int]) {
  vector = Vector.of(values)
  mask = Mask.of(values.size, among)
  for order in Order.all {
    for count in counts {
      expected = plain.ranked(values, order, count, among)
      agree("ranked {order} {count}", vector.ranked(order, count, mask) == expected)
    }
  }
}

// Whether a call gives the exact numbers, or else overflows at the first that doesn't fit.
fn gives_exactly(exact: [Int?], call: fn() -> Vector fails Overflow) -> Bool {
  first_misfit = exact.find_where(n => n is none)
  vector = call() catch Overflow { position } { return first_misfit == position }
  first_misfit is none and holds_values(vector, exact.filter_map(n => n))
}

// `sign` is 1 to add, and -1 to subtract.
pub fn addition_agrees(left: [Int], sign: Int, right: [Int]) -> Bool {
  (a, b) = (Vector.of(left), Vector.of(right))
  exact = plain.added(left, sign, right)
  gives_exactly(exact, () => if sign == 1 { a.plus(b) } else { a.minus(b) })
}

fn vector_of(term: plain.Term) -> Vector {
  match term {
    :weighted(values, _) | :weighted_among(values, _, _) => Vector.of(values)
    :bonus(_, _) => Vector.new()
  }
}

fn mask_of(size: Int, term: plain.Term) -> Mask {
  match term {
    :weighted(_, _) => Mask.empty(0)
    :weighted_among(_, _, among) | :bonus(among, _) => Mask.of(size, among)
  }
}

pub fn score_agrees(size: Int, plain_terms: [plain.Term], constant: Int, divisor: Int = 1) -> Bool {
  vectors = plain_terms.map(term => vector_of(term))
  masks = plain_terms.map(term => mask_of(size, term))
  var terms = List<Term>()
  for index, term in plain_terms {
    terms.push(match term {
      :weighted(_, weight) => :weighted(vectors[index], weight)
      :weighted_among(_, weight, _) => :weighted_among(vectors[index], weight, masks[index])
      :bonus(_, bonus) => :bonus(masks[index], bonus)
    })
  }

  exact = plain.scores(size, plain_terms, constant, divisor)
  gives_exactly(exact, () => Vector.score(size, terms, constant, divisor))
}
