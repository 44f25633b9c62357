// A caller of the package, which test/development.sh builds for development, both as a program and
// as a library.
import bitplanes { Term, Vector }

export fn example_is_right() -> Bool {
  a = Vector.of([70, -5, 92, 70, 41])
  b = Vector.of([10, 0, 92, 80, -50])
  positive = a.compare(:greater, 0)
  terms: List<Term> = [:weighted(a, 3), :weighted_among(b, -1, positive), :bonus(positive, 10)]
  score = Vector.score(5, terms, divisor: 4) catch _ { return false }

  positive.positions() == [0, 2, 3, 4]
    and a.compare_each(:less, b).positions() == [1, 3]
    and a.clamp(0, 70).values() == [70, 0, 70, 70, 41]
    and score.values() == [52, -4, 48, 35, 45]
}

fn main() -> u8 {
  if example_is_right() { 0 } else { 1 }
}
