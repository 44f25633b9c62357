// A claim says nothing about a call that panics or never ends, so these lines rule out both, for
// the whole package. If they were in bitplanes.stet, every program that imports it would have to
// prove nearly all of its claims again.

must not panic
must terminate

import ./bitplanes { Comparison, Mask, Order, Term, Vector }
import ./proofs/paging  // Nothing else imports it, and those lines should cover it too.

// Those lines excuse any call that breaks a `require`, however much it asks for. So the functions
// below make every call knowing only README.md's rules, and a stricter `require` fails here.
// They say `never panics` too, since that's proved differently, and it's what an importer can use.

pub fn make_vectors(values: [Int]) {
  claim never panics

  _ = Vector.new()
  _ = Vector.of(values)
}

pub fn read_vector(vector: Vector, position: Int, comparison: Comparison, limit: Int) {
  claim never panics

  _ = vector.get(position)
  _ = vector.values()
  _ = vector.plane_count()
  _ = vector.all_positions()
  _ = vector.compare(comparison, limit)
}

pub fn edit_vector(edit vector: Vector, position: Int, value: Int) {
  claim never panics

  if 0 <= position < vector.size { vector.set(position, value) }
  if vector.size < 1 << 56 { vector.push(value) }
}

pub fn pair_vectors(a: Vector, comparison: Comparison, b: Vector) {
  require a.size == b.size
  claim never panics

  _ = a.compare_each(comparison, b)
  _ = a.plus(b) catch _ {}
  _ = a.minus(b) catch _ {}
}

pub fn clamp_vector(vector: Vector, lowest: Int, highest: Int) {
  require lowest <= highest
  claim never panics

  _ = vector.clamp(lowest, highest)
}

pub fn choose_by_mask(mask: Mask, a: Vector, b: Vector) {
  require a.size == b.size, mask.size == a.size
  claim never panics

  _ = Vector.choose(mask, a, b)
}

pub fn read_term(term: Term, size: Int) {
  claim never panics

  _ = term.has_size(size)
}

pub fn score_any_terms(size: Int, terms: [Term], constant: Int, divisor: Int) {
  require 0 <= size <= 1 << 56, divisor >= 1
  require every term in terms {
    match term {
      :weighted(vector, _) => vector.size == size
      :weighted_among(vector, _, mask) => vector.size == size and mask.size == size
      :bonus(mask, _) => mask.size == size
    }
  }

  claim never panics

  _ = Vector.score(size, terms, constant, divisor) catch _ {}
}

// It puts the terms together as it runs, and uses the result.
pub fn score_and_clamp(a: Vector, b: Vector, weights: [Int], bonus: Int) {
  require a.size == b.size
  claim never panics

  best = b.compare(:equal, 5)
  var terms: List<Term> = [:bonus(best, bonus), :weighted_among(b, -1, best)]
  for weight in weights { terms.push(:weighted(a, weight)) }

  score = Vector.score(a.size, terms) catch _ { return }
  _ = Vector.choose(best, score.clamp(0, 500), score).top(10, best)
}

pub fn query_among(vector: Vector, among: Mask, rank: Int, count: Int) {
  require among.size == vector.size, count >= 0
  claim never panics

  _ = vector.sum(among)
  _ = vector.median(among)
  _ = vector.nth_smallest(rank, among)
  _ = vector.top(count, among)
  _ = vector.bottom(count, among)
}

// It also uses the list, to look up each position's item.
pub fn list_in_order(vector: Vector, order: Order, count: Int, among: Mask, items: [Int]) {
  require among.size == vector.size, count >= 0, items.size == vector.size
  claim never panics

  for position in vector.ranked(order, count, among) { _ = items[position] }
}

pub fn make_masks(size: Int, positions: [Int]) {
  require 0 <= size <= 1 << 56, every position in positions { 0 <= position < size }
  claim never panics

  _ = Mask.empty(size)
  _ = Mask.full(size)
  _ = Mask.of(size, positions)
}

pub fn read_mask(mask: Mask, position: Int) {
  claim never panics

  _ = mask.has(position)
  _ = mask.count()
  _ = mask.positions()
  _ = mask.complement()
}

pub fn pair_masks(a: Mask, b: Mask) {
  require a.size == b.size
  claim never panics

  _ = a.intersection(b)
  _ = a.union(b)
  _ = a.difference(b)
}
