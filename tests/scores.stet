// Compares a score with the plain one. The .tests files and optimized.stet share it.
import bitplanes { Mask, Overflow, Term, Vector }
import ./plain

fn vector_of(term: plain.Term) -> Vector {
  match term {
    :weighted(values, _) | :weighted_among(values, _, _) => Vector.of(values)
    :bonus(_, _) => Vector.new()
  }
}

fn mask_of(size: Int, term: plain.Term) -> Mask {
  match term {
    :weighted(_, _) => Mask.empty(0)
    :weighted_among(_, _, among) | :bonus(among, _) => Mask.of(size, among)
  }
}

// Whether it has the same numbers, or else overflows at the first that doesn't fit.
pub fn score_agrees(size: Int, plain_terms: [plain.Term], constant: Int, divisor: Int = 1) -> Bool {
  vectors = plain_terms.map(term => vector_of(term))
  masks = plain_terms.map(term => mask_of(size, term))
  var terms = List<Term>()
  for index, term in plain_terms {
    terms.push(match term {
      :weighted(_, weight) => :weighted(vectors[index], weight)
      :weighted_among(_, weight, _) => :weighted_among(vectors[index], weight, masks[index])
      :bonus(_, bonus) => :bonus(masks[index], bonus)
    })
  }

  exact = plain.scores(size, plain_terms, constant, divisor)
  score = Vector.score(size, terms, constant, divisor) catch Overflow { position } {
    return exact.find_where(n => n is none) == position
  }

  expected = exact.filter_map(n => n)
  expected.size == size and score.values() == expected and score == Vector.of(expected)
}
