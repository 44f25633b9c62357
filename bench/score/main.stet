// Times a weighted score with bounds on a million items, beside the same score worked out by hand.
// It first checks that they agree, and with the argument `check` it does only that.
import bitplanes { Term, Vector }
import random
import extra/timing

const size = 1_000_000

data Catalog { relevance: Vector, rating: Vector, price: Vector }

fn random_vector(edit rng: random.Rng, highest: Int) -> Vector {
  Vector.of(List.filled_by(size, _ => rng.below(highest + 1)))
}

fn Catalog.score(self) -> Vector {
  five_stars = @rating.compare(:equal, 5)
  terms: List<Term> = [
    :weighted(@relevance, 70),
    :weighted(@rating, 3000),
    :weighted(@price, -1),
    :bonus(five_stars, 5000),
  ]

  Vector.score(size, terms, divisor: 100).clamp(0, 500)
}

fn Catalog.score_by_hand(self) -> Vector {
  (relevance, rating, price) = (@relevance.values(), @rating.values(), @price.values())
  Vector.of(List.filled_by(size, p => {
    total = 70 * relevance[p] + 3000 * rating[p] - price[p] + 5000 * Int(rating[p] == 5)
    total.floor_div(100).clamp(0, 500)
  }))
}

fn main() -> u8 {
  var rng = random.new(1)
  catalog = Catalog {
    relevance: random_vector(edit rng, 1000),
    rating: random_vector(edit rng, 5),
    price: random_vector(edit rng, 500_000),
  }

  if catalog.score() != catalog.score_by_hand() {
    Log.line("the score disagrees with the one worked out by hand")
    return 1
  }

  Console.print("{size} scores agree with those worked out by hand")
  if Env.args().any(arg => arg == "check") { return 0 }

  inputs = timing.inputs([catalog])
  report = timing.run(timing.Options { rounds: 30 }, (edit bench) => {
    bench.time("score with bounds", inputs, c => c.score())
    bench.time("by hand", inputs, c => c.score_by_hand())
    bench.time("bounds alone", inputs, c => c.price.clamp(1000, 400_000))
    bench.time("a comparison and a choice", inputs, c => {
      Vector.choose(c.rating.compare(:equal, 5), c.price, c.relevance)
    })
  })

  Console.print(report.text())
  0
}
