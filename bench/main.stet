// Times each call on a million numbers, beside a plain loop over a list of Ints. It first checks
// that the two agree, and with the argument `check` it does only that.
import bitplanes { Mask, Vector }
import random
import extra/timing

const size = 1_000_000
const top_count = 100

// The same numbers in both forms. About half of the positions are chosen.
data Sample {
  values: List<Int>,
  others: List<Int>,
  is_chosen: List<Bool>,
  vector: Vector,
  other_vector: Vector,
  mask: Mask,
}

fn Sample.random(width: Int) -> Sample {
  var rng = random.new(width)
  half = 1 << (width - 1)
  values = List.filled_by(size, _ => rng.below(2 * half) - half)
  others = List.filled_by(size, _ => rng.below(2 * half) - half)
  Sample.of(values, others, edit rng)
}

// Long runs of ties, rising through zero, with a few huge numbers. So the segments have different
// planes, and a segment's first numbers are a bad guide to the rest.
fn Sample.uneven() -> Sample {
  var rng = random.new(1)
  values = List.filled_by(size, p => if p % 190_000 == 189_999 { p << 40 } else { p / 3000 - 100 })
  Sample.of(values, values.reversed(), edit rng)
}

fn Sample.of(values: [Int], others: [Int], edit rng: random.Rng) -> Sample {
  is_chosen = List.filled_by(size, _ => rng.below(2) == 0)
  vector = Vector.of(values)
  other_vector = Vector.of(others)
  Sample {
    values,
    others,
    is_chosen,
    vector,
    other_vector,
    mask: Mask.of(size, true_positions(is_chosen)),
  }
}

fn true_positions(flags: [Bool]) -> List<Int> {
  List.filled_by(flags.size, p => p).filter(p => flags[p])
}

simd fn Sample.plain_compare(self) -> List<Bool> { @values.map(value => value > 7) }

simd fn Sample.plain_compare_each(self) -> List<Bool> {
  List.filled_by(size, p => @values[p] > @others[p])
}

fn Sample.plain_sum(self) -> i128 {
  var sum: i128 = 0
  for p, value in @values { sum += value * Int(@is_chosen[p]) }
  sum
}

simd fn Sample.plain_plus(self) -> List<Int> { List.filled_by(size, p => @values[p] + @others[p]) }
simd fn Sample.plain_minus(self) -> List<Int> { List.filled_by(size, p => @values[p] - @others[p]) }

fn Sample.plain_ranking(self, sign: Int) -> List<Int> {
  var positions = true_positions(@is_chosen)
  positions.sort_by_int(p => sign * @values[p])
  positions
}

fn Sample.plain_median(self) -> Int {
  ranking = @plain_ranking(1)
  @values[ranking[(ranking.size - 1) / 2]]
}

fn Sample.plain_top(self) -> List<Int> { @plain_ranking(-1)[..top_count].sorted() }

data Disagreement { call: Text }

Disagreement is Shown {
  fn text(self) -> Text { "{@call} disagrees with its plain version" }
}

fn Sample.check(self) {
  greater = @vector.compare_each(:greater, @other_vector)
  ranking = @plain_ranking(-1)
  verdicts = [
    ("values", @vector.values() == @values),
    ("compare", @vector.compare(:greater, 7).positions() == true_positions(@plain_compare())),
    ("compare_each", greater.positions() == true_positions(@plain_compare_each())),
    ("sum", @vector.sum(@mask) == @plain_sum()),
    ("plus", @vector.plus(@other_vector).values() == @plain_plus()),
    ("minus", @vector.minus(@other_vector).values() == @plain_minus()),
    ("median", @vector.median(@mask) == @plain_median()),
    ("top", @vector.top(top_count, @mask).positions() == @plain_top()),
    ("ranked", @vector.ranked(:largest_first, top_count, @mask) == ranking[..top_count]),
    ("ranked in full", @vector.ranked(:smallest_first, size, @mask) == @plain_ranking(1)),
  ]

  for (call, agrees) in verdicts {
    if not agrees { fail Disagreement { call } }
  }
}

fn Sample.time(self) -> timing.Report {
  inputs = timing.inputs([self])
  timing.run(timing.Options { rounds: 10 }, (edit bench) => {
    bench.time("compare", inputs, s => s.vector.compare(:greater, 7))
    bench.time("  plain compare", inputs, s => s.plain_compare())
    bench.time("compare_each", inputs, s => s.vector.compare_each(:greater, s.other_vector))
    bench.time("  plain compare_each", inputs, s => s.plain_compare_each())
    bench.time("sum", inputs, s => s.vector.sum(s.mask))
    bench.time("  plain sum", inputs, s => s.plain_sum())
    bench.time("plus", inputs, s => s.vector.plus(s.other_vector))
    bench.time("  plain plus", inputs, s => s.plain_plus())
    bench.time("median", inputs, s => s.vector.median(s.mask))
    bench.time("  median by sorting", inputs, s => s.plain_median())
    bench.time("top", inputs, s => s.vector.top(top_count, s.mask))
    bench.time("  top by sorting", inputs, s => s.plain_top())
    bench.time("top 10", inputs, s => s.vector.top(10, s.mask))
    bench.time("ranked", inputs, s => s.vector.ranked(:largest_first, top_count, s.mask))
    bench.time("ranked 10", inputs, s => s.vector.ranked(:largest_first, 10, s.mask))
    bench.time("ranked in full", inputs, s => s.vector.ranked(:largest_first, size, s.mask))
    bench.time("of", inputs, s => Vector.of(s.values))
    bench.time("push each", inputs, s => push_each(s.values))
    bench.time("values", inputs, s => s.vector.values())
    bench.time("intersection", inputs, s => s.mask.intersection(s.mask))
    bench.time("positions", inputs, s => s.mask.positions())
  })
}

fn push_each(values: [Int]) -> Vector {
  var vector = Vector.new()
  for value in values { vector.push(value) }
  vector
}

fn main() {
  only_checks = Env.args().any(arg => arg == "check")
  for width in [8, 20, 62] {
    report("numbers of {width} bits", Sample.random(width), only_checks)
  }

  report("uneven numbers", Sample.uneven(), only_checks)
}

fn report(title: Str, sample: Sample, only_checks: Bool) {
  sample.check()
  Console.print("{size} {title} agree with the plain versions")
  if not only_checks { Console.print(sample.time().text()) }
}
