// Scores and filters a catalog of a million items, as an ordinary caller would. It prints a digest
// of every answer, and logs where the time went. The arguments, which may be left out, are the
// number of queries and the number of items.
import bitplanes { Mask, Vector }
import random

data Item { rating: Int, relevance: Int, boost: Int, penalty: Int, price: Int }

fn random_boost(edit rng: random.Rng) -> Int { rng.below(201) - 100 }

fn random_item(edit rng: random.Rng) -> Item {
  Item {
    rating: rng.below(6),
    relevance: rng.below(1001),
    boost: random_boost(edit rng),
    penalty: if rng.below(20) == 0 { rng.below(501) } else { 0 },
    price: rng.below(500_001),
  }
}

data Lists {
  rating: List<Int> = [],
  relevance: List<Int> = [],
  boost: List<Int> = [],
  penalty: List<Int> = [],
  price: List<Int> = [],
}

fn Lists.push(edit self, item: Item) {
  @rating.push(item.rating)
  @relevance.push(item.relevance)
  @boost.push(item.boost)
  @penalty.push(item.penalty)
  @price.push(item.price)
}

data Catalog { rating: Vector, relevance: Vector, boost: Vector, penalty: Vector, price: Vector }

fn Catalog.of(lists: Lists) -> Catalog {
  Catalog {
    rating: Vector.of(lists.rating),
    relevance: Vector.of(lists.relevance),
    boost: Vector.of(lists.boost),
    penalty: Vector.of(lists.penalty),
    price: Vector.of(lists.price),
  }
}

fn Catalog.push(edit self, item: Item) {
  @rating.push(item.rating)
  @relevance.push(item.relevance)
  @boost.push(item.boost)
  @penalty.push(item.penalty)
  @price.push(item.price)
}

// The lowest rating and highest price that about 0.1%, 5%, 50% and 98% of the items pass.
const limits = [(5, 3000), (4, 76_000), (1, 304_000), (0, 499_000)]
const top_counts = [10, 100, 1000]

fn Catalog.passing(self, lowest_rating: Int, highest_price: Int) -> Mask {
  @rating.compare(:at_least, lowest_rating)
    .intersection(@price.compare(:at_most, highest_price))
    .intersection(@relevance.compare_each(:at_least, @penalty))
}

type Phase = rebuild | change | score | filter | sum | median | top | read_top | read_all

type Record { digest: Int = 0, spent: List<Duration>, lap_start: MonotonicTime }

fn Record.note(edit self, answer: Int) { @digest = @digest *% 1_000_003 +% answer }

fn Record.lap(edit self, phase: Phase) {
  now = Clock.monotonic()
  @spent[Int(phase)] += now - @lap_start
  @lap_start = now
}

fn answer(catalog: Catalog, query: Int, edit record: Record) {
  score = catalog.relevance.plus(catalog.boost).minus(catalog.penalty)
  record.lap(:score)

  (lowest_rating, highest_price) = limits[query % limits.size]
  mask = catalog.passing(lowest_rating, highest_price + query % 97)
  record.lap(:filter)

  record.note(mask.count())
  record.note(Int(catalog.price.sum(mask)))
  record.lap(:sum)

  record.note(score.median(mask) else -1)
  record.lap(:median)

  best = score.top(top_counts[query % top_counts.size], mask)
  record.lap(:top)

  for position in best.positions() {
    record.note(position)
    record.note(score.get(position) else panic("a mask's positions are in range"))
  }

  record.lap(:read_top)

  if query % 100 == 99 {
    record.note(mask.positions().sum())
    record.note(score.values().sum())
    record.lap(:read_all)
  }
}

fn argument(index: Int, default: Int) -> Int {
  arg = Env.args().get(index) else return default
  arg.to_int() else panic("the arguments are numbers")
}

fn main() {
  var rng = random.new(1), lists = Lists {}
  for _ in 0..argument(1, 1_000_000) { lists.push(random_item(edit rng)) }

  var record = Record { spent: List.filled(Phase.all.size, 0s), lap_start: Clock.monotonic() }
  var catalog = Catalog.of(lists)
  for query in 0..argument(0, 20_000) {
    if query % 100 == 99 { catalog = Catalog.of(lists) }
    record.lap(:rebuild)

    for _ in 0..100 {
      catalog.boost.set(rng.below(catalog.boost.size), random_boost(edit rng))
    }

    for _ in 0..10 { catalog.push(random_item(edit rng)) }
    record.lap(:change)

    answer(catalog, query, edit record)
  }

  for phase in Phase.all { Log.line("{phase}: {record.spent[Int(phase)].ms()} ms") }
  Console.print("{record.digest}")
}
