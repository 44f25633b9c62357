// A caller of the package, which test/development.sh builds for development, both as a program and
// as a library.
import bitplanes { Term, Vector }
import ./every_call { Case, first_disagreement }

// Each of these makes every call. The last has two segments, so that it can use several cores.
const cases: List<Case> = [
  Case { size: 0, left: :same(0), right: :same(0) },
  Case { size: 65, left: :signed(4), right: :unsigned(10) },
  Case { size: 600, left: :signed(64), right: :signed(64) },
  Case { size: 1025, left: :close_together, right: :outliers },
  Case { size: 66_000, left: :uneven, right: :signed(20) },
]

export fn answers_are_right() -> Bool { example_is_right() and first_disagreement(cases) is none }

fn example_is_right() -> Bool {
  a = Vector.of([70, -5, 92, 70, 41])
  b = Vector.of([10, 0, 92, 80, -50])
  positive = a.compare(:greater, 0)
  terms: List<Term> = [:weighted(a, 3), :weighted_among(b, -1, positive), :bonus(positive, 10)]
  score = Vector.score(5, terms, divisor: 4) catch _ { return false }

  positive.positions() == [0, 2, 3, 4]
    and a.compare_each(:less, b).positions() == [1, 3]
    and a.clamp(0, 70).values() == [70, 0, 70, 70, 41]
    and score.values() == [52, -4, 48, 35, 45]
}

fn main() -> u8 {
  if answers_are_right() { 0 } else { 1 }
}
