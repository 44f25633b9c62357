# bitplanes

A Stet package for filtering and scoring many small integers. A `Vector` keeps one bitmap, or
*plane*, for each binary digit, so a single instruction works on 64 or more positions. Comparisons
return a `Mask` of positions, which you can combine and pass to sums, medians and top selections.

Add it to your program with `stet add PATH_TO_THIS_FOLDER local/bitplanes`.

```stet
import local/bitplanes { Vector }

fn main() {
  scores = Vector.of([70, -5, 92, 70, 41])
  totals = scores.plus(Vector.of([10, 0, 3, 10, -50]))  // 80, -5, 95, 80, -9
  passed = totals.compare(:greater, 0)

  Console.print("{passed.positions()}")                 // [0, 2, 3]
  Console.print("{totals.sum(passed)}")                 // 255
  Console.print("{totals.top(2, passed).positions()}")  // [0, 2], since ties go to lower positions
}
```

A weighted score takes one call, and can then be capped, everywhere or just at a mask's positions:

```stet
import local/bitplanes { Term, Vector }

fn main() {
  relevance = Vector.of([900, 400, 0, 650])
  rating = Vector.of([3, 5, 0, 4])
  price = Vector.of([20_000, 5000, 150, 0])
  five_stars = rating.compare(:equal, 5)
  terms: List<Term> = [
    :weighted(relevance, 70),
    :weighted(rating, 3000),
    :weighted(price, -1),
    :bonus(five_stars, 5000),
  ]

  score = Vector.score(4, terms, divisor: 100)  // 520, 430, -2, 575
  capped = score.clamp(0, 500)                  // 500, 430, 0, 500

  on_sale = price.compare(:less, 1000)
  Console.print("{Vector.choose(on_sale, capped, score).values()}")  // [520, 430, 0, 500]
}
```

For a page of results, `ranked` lists the best positions in order:

```stet
import local/bitplanes { Vector }

fn main() {
  scores = Vector.of([70, -5, 92, 70, 41])
  prices = Vector.of([20_000, 5000, 150, 0, 900])
  passed = scores.compare(:greater, 0)

  Console.print("{scores.ranked(:largest_first, 3, passed)}")    // [2, 0, 3]
  Console.print("{prices.ranked(:smallest_first, 10, passed)}")  // [3, 2, 4, 0]
}
```

demo/main.stet is a longer example of filtering and ranking.

## Calls

| Vector | What it does |
|-|-|
| `Vector.of(values)`, `Vector.new()` | Makes a vector of any Ints, or an empty one. |
| `size`, `get(position)`, `values()` | Reads it. `get` returns none out of range. |
| `set(position, value)`, `push(value)` | Changes or appends a number. |
| `plane_count()` | The fewest bits that hold every number, counting the sign. |
| `compare(comparison, limit)` | The mask where `:less`, `:at_most`, `:equal`, `:not_equal`, `:at_least` or `:greater` holds. |
| `compare_each(comparison, other)` | The same, against another vector's number at each position. |
| `all_positions()` | The mask that leaves nothing out. |
| `sum(mask)` | The exact sum, as an i128. |
| `median(mask)` | The middle number, or the lower of the two in the middle. None if the mask is empty. |
| `nth_smallest(rank, mask)` | The number of that rank, where 0 is the minimum. None if there isn't one. |
| `top(count, mask)`, `bottom(count, mask)` | The mask of the `count` largest or smallest, or all of `mask` if it has fewer. Ties go to lower positions. |
| `ranked(order, count, mask)` | A list of the positions that `top` or `bottom` picks, in order of their numbers. The `Order` is `:largest_first` or `:smallest_first`. |
| `plus(other)`, `minus(other)` | A new vector. Fails with `Overflow { position }`, the lowest one, if a result doesn't fit in an Int. |
| `Vector.score(size, terms, constant: 0, divisor: 1)` | A new vector. It adds up the terms and the constant exactly, and divides once, rounding toward minus infinity. Products and subtotals may be any size. It fails as `plus` does if a final number doesn't fit in an Int. The constant and the divisor may be left out. |
| `clamp(lowest, highest)` | A new vector, in which numbers below `lowest` become `lowest`, and those above `highest` become `highest`. |
| `Vector.choose(mask, first, second)` | A new vector, with `first`'s numbers at the mask's positions, and `second`'s elsewhere. |

In either order, `ranked` lists equal numbers from the lower position, so [5, 5, 5] gives [0, 1] for a
count of 2, and [0, 1, 2] for a count of 3. For the same vector, mask and order, a shorter list is
always the start of a longer one. So you can page by asking for a longer list, and skipping what you've
already shown.

| Term | What it adds to a score |
|-|-|
| `:weighted(vector, weight)` | The weight times the vector's number, at each position. |
| `:weighted_among(vector, weight, mask)` | The same, at the mask's positions alone. |
| `:bonus(mask, bonus)` | The bonus, at the mask's positions. |

A term borrows its vector and its mask, so nothing is copied. If you push terms onto a list, first
give each mask a name that lasts until the call. `term.has_size(size)` says whether a term suits a
score of that size.

| Mask | What it does |
|-|-|
| `Mask.of(size, positions)`, `Mask.empty(size)`, `Mask.full(size)` | Makes a mask for vectors of that size. |
| `size`, `has(position)`, `count()`, `positions()` | Reads it. Positions are listed from the lowest. |
| `intersection(other)`, `union(other)`, `difference(other)`, `complement()` | Makes a new mask. |

Vectors and masks have `==`. Those that are used together must have the same size, and those in a
score must have its size. A size must be from 0 to 2^56, a `count` can't be negative, a divisor must
be at least 1, `lowest` can't be above `highest`, and a position for `set` or `Mask.of` must be in
range. A call that breaks one of those rules panics.

## Speed

Vectors and masks are divided into segments of 65,536 positions, and a call shares its segments among
the cores. The answers are the same on any number of them, and `STET_CORES=1` keeps a program to one.
Each segment has just the planes that it needs, so one wide number widens only its own segment, and
a segment with no negative number stores no sign.

These are rough times from bench/main.stet, for a million random numbers and a mask of half of them,
on four cores of a Xeon with AVX-512. On one core a call takes up to five times as long. Without
AVX-512, sums and selections take up to twice as long.

| Call | 8 bits | 20 bits | 62 bits | Plain code on a list of Ints, on one core |
|-|-:|-:|-:|-:|
| `compare` | 0.02 ms | 0.02 ms | 0.02 ms | 0.4 ms |
| `sum` | 0.01 ms | 0.02 ms | 0.07 ms | 1.2 ms |
| `median` | 0.03 ms | 0.06 ms | 0.07 ms | 10 to 25 ms, by sorting |
| `top` | 0.04 ms | 0.08 ms | 0.09 ms | 10 to 25 ms, by sorting |
| `plus` | 0.02 ms | 0.07 ms | 0.3 ms | 1.1 ms |
| `Vector.of` | 0.14 ms | 0.2 ms | 0.5 ms | |

Listing ten or a hundred with `ranked` takes up to about 0.05 ms longer than picking them with `top` or
`bottom`. That counts for more where picking is quick. With a mask of about 300 positions in a million,
listing a hundred takes about 0.044 ms, and picking them 0.027 ms. If the count covers the whole mask,
listing can take several times as long as picking. It reads and sorts the listed numbers on one core, so
listing half a million takes up to about 70 ms.

`get`, `set` and `push` take a step for each plane, so they're much slower than a list's. An edit
that adds or drops a plane also copies its segment, which takes up to about 0.015 ms, or as long as
hundreds of other edits. A result of `plus` or `minus` may keep room for two planes that it doesn't
use.

bench/catalog/main.stet scores, filters and ranks a million items of five numbers each. Its vectors
take about 6 MB, and a query takes about 0.5 ms on four cores, or 1.1 ms on one.

bench/score/main.stet times the score above with its bounds, on a million items with relevance up to
1,000, ratings up to 5 and prices up to 500,000. Doing it by hand means reading each vector out to a
list, looping over those, and building a new vector.

| | Four cores | One core | Four, without AVX-512 | One, without AVX-512 |
|-|-:|-:|-:|-:|
| `Vector.score` and `clamp` | 0.3 ms | 0.8 ms | 0.4 ms | 1.2 ms |
| By hand | 3.2 ms | 3.6 ms | 3.5 ms | 4.6 ms |

A score's time grows with the width of its totals, and with the ones in its weights and the digits
in its divisor. A million 64-bit numbers with the worst 63-bit weight, divided by that again, take
about 4 ms on four cores. On a million 20-bit numbers, `clamp` and `choose` take about 0.05 ms.

## What's proved, and what's tested

Proved, for vectors and masks of any size, and any Ints:
- `get` and `values` return the numbers that were stored. `set` and `push` store their number, and
  leave the others alone.
- Each of the six comparisons picks exactly the positions where it's true, against a limit or
  another vector.
- Making a mask, and taking an intersection, a union, a difference or a complement, gives exactly the
  right positions, and none past the end. `count` and `positions` agree with `has`.
- `sum` is the exact sum of the mask's numbers. `median` and `nth_smallest` return the number of that
  rank among them, and none only if there isn't one.
- `top` and `bottom` pick as many of the mask's positions as you asked for, or all of them if it has
  fewer. None that's left out beats one that's picked, and a tie goes to the lower position.
- `ranked` lists as many of the mask's positions as you asked for, or all of them if it has fewer, and
  none twice. None that's left out beats one that's listed, and a tie for the last places goes to the
  lower position.
- That list is in order of its numbers, with equal numbers from the lower position in either order.
  For the same vector, mask and order, a shorter list is the start of a longer one.
- `plus` and `minus` give the ordinary answer at every position. They fail only if one doesn't fit in
  an Int, and then name the lowest such position.
- `Vector.score` gives the exact total, divided and rounded down once, at every position, whatever
  the number and order of its terms. It fails only if a final number doesn't fit in an Int, and then
  names the lowest such position.
- `clamp` and `Vector.choose` give exactly the numbers described, at every position.
- Whichever call made a vector, each of its segments has planes only up to the highest digit that its
  numbers need, and a sign only if one is negative.
- `plane_count` is the fewest bits that hold the vector's numbers, from 1 to 64.
- Two vectors are `==` just if they have the same numbers, and two masks just if they have the same
  size and positions.
- Every call ends, and none panics unless it breaks one of the rules under Calls.

Where the proofs stop:
- They say nothing about time or memory, and a call can still run out of memory.
- They're about the source code. They take it on trust that Stet's standard library keeps its claims,
  that a parallel loop gives a plain loop's result, and that the compiler's vector code is right.
- To rely on the proof that nothing panics, write `claim never panics` on your function that makes
  the calls, as proved.stet does. Under `must not panic`, your release rejects most of the calls,
  since Stet doesn't use this package's claims there.

Only tested:
- The optimized code, with and without AVX-512, on one core and on four. test/optimized.sh compares its
  answers with plain arithmetic on lists: numbers of every width up to 64 bits, edits, scores, overflow,
  lists in order, and dense and sparse masks, at sizes around the ends of words, blocks and segments.
  It also has several callers share a vector at once. test/million.sh checks the main calls on a
  million numbers.
- Development builds. test/development.sh compares every call with plain arithmetic under `stet run`,
  with `--js`, `--wasm` or neither, and in `--dev` libraries for C, Python and Rust. For Wasm,
  JavaScript, Go, Swift and Kotlin, it only checks that such a library builds.
- That a score's constant is 0, and its divisor 1, if you leave them out.
- The wording of `Overflow`'s message.

The rules under Calls are checked at run time, unless the compiler proves that your call keeps them.
tests/misuse.tests tests that breaking each one panics.

Your program's first `stet prove` checks some of the package's claims again, which can take a few
minutes. Later runs reuse that.
