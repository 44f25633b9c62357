# bitplanes

This Stet package scores, filters and ranks many items by their integers, such as the ratings and
prices of a million products. Every answer is what ordinary signed arithmetic gives, and nothing ever
wraps around.

A `Vector` is a list of Ints, with one for each item. An item's *position* is its index in that list,
counting from 0. A *mask*, whose type is `Mask`, is a set of positions. You get one by comparing a
vector with a limit, and pass it to other calls to say which items they should look at.

Inside, a vector keeps one bitmap, or *plane*, for each binary digit of its numbers. So small numbers
take little memory, and a single instruction works on 64 or more positions.

## Score, filter and list some items

Add the package to your program with `stet add PATH_TO_THIS_FOLDER local/bitplanes`. This program
scores six products, keeps those that cost at most 5,000, and lists the first two pages, best first.

```stet
import local/bitplanes { Overflow, Term, Vector }

const names: List<Text> = ["desk", "lamp", "pen", "mug", "rug", "fan"]
const page_size = 2

fn main() -> u8 {
  rating = Vector.of([5, 5, 1, 4, 3, 3])
  price = Vector.of([20_000, 5000, 150, 900, 4000, 4000])

  // An item's score is (3000 * rating - price) / 100, with 5000 more in the total for five stars.
  five_stars = rating.compare(:equal, 5)
  terms: List<Term> = [:weighted(rating, 3000), :weighted(price, -1), :bonus(five_stars, 5000)]
  scores = Vector.score(names.size, terms, divisor: 100) catch Overflow { position } {
    Log.line("the score of item {position} doesn't fit in an Int")
    return 1
  }

  affordable = price.compare(:at_most, 5000)
  for page in 1..=2 {
    // List the positions as far as the end of this page, and skip those of the earlier pages.
    listed = scores.ranked(:largest_first, page * page_size, affordable)
    skipped = min((page - 1) * page_size, listed.size)
    Console.print("Page {page}")
    for position in listed[skipped..] {
      score = scores.get(position) else panic("a listed position is in range")
      Console.print("  {names[position]} scores {score}")
    }
  }

  0
}
```

It prints the lines below. The rug and the fan are tied, so the one at the lower position comes first.

```text
Page 1
  lamp scores 150
  mug scores 111
Page 2
  rug scores 50
  fan scores 50
```

## Add, sum and cap some numbers

You can also add two vectors, sum the numbers at a mask's positions, or get the best of them as another
mask. `clamp` keeps every number within bounds, and `Vector.choose` applies that to just some items.

```stet
import local/bitplanes { Mask, Vector }

fn main() {
  totals = Vector.of([70, -5, 92, 70, 41]).plus(Vector.of([10, 0, 3, 10, -50]))
  Console.print("Totals: {totals.values()}")

  passed = totals.compare(:greater, 0)
  Console.print("Those at {passed.positions()} add up to {totals.sum(passed)}")
  Console.print("The best two are at {totals.top(2, passed).positions()}")

  late = Mask.of(totals.size, [1, 2])
  capped = Vector.choose(late, totals.clamp(0, 50), totals)
  Console.print("With the late ones capped: {capped.values()}")
}
```

```text
Totals: [80, -5, 95, 80, -9]
Those at [0, 2, 3] add up to 255
The best two are at [0, 2]
With the late ones capped: [80, 0, 50, 80, -9]
```

demo/main.stet is another example, which combines two masks and takes a median.

## Calls

| Vector | What it does |
|-|-|
| `Vector.of(values)`, `Vector.new()` | Makes a vector of any Ints, or an empty one. |
| `size`, `get(position)`, `values()` | Reads it. `get` returns none out of range. |
| `set(position, value)`, `push(value)` | Changes or appends a number. |
| `plane_count()` | The fewest bits that hold every number, counting the sign. |
| `compare(comparison, limit)` | The mask where `:less`, `:at_most`, `:equal`, `:not_equal`, `:at_least` or `:greater` holds. |
| `compare_each(comparison, other)` | The same, against another vector's number at each position. |
| `all_positions()` | The mask that leaves nothing out. |
| `sum(mask)` | The exact sum, as an i128. |
| `median(mask)` | The middle number, or the lower of the two in the middle. None if the mask is empty. |
| `nth_smallest(rank, mask)` | The number of that rank, where 0 is the minimum. None if there isn't one. |
| `top(count, mask)`, `bottom(count, mask)` | The mask of the `count` largest or smallest, or all of `mask` if it has fewer. Ties go to lower positions. |
| `ranked(order, count, mask)` | A list of the positions that `top` or `bottom` picks, in order of their numbers. The `Order` is `:largest_first` or `:smallest_first`. |
| `plus(other)`, `minus(other)` | A new vector. Fails with `Overflow { position }`, the lowest one, if a result doesn't fit in an Int. |
| `Vector.score(size, terms, constant: 0, divisor: 1)` | A new vector. It adds up the terms and the constant exactly, and divides once, rounding toward minus infinity. Products and subtotals may be any size. It fails as `plus` does if a final number doesn't fit in an Int. The constant and the divisor may be left out. |
| `clamp(lowest, highest)` | A new vector, in which numbers below `lowest` become `lowest`, and those above `highest` become `highest`. |
| `Vector.choose(mask, first, second)` | A new vector, with `first`'s numbers at the mask's positions, and `second`'s elsewhere. |

In either order, `ranked` lists equal numbers from the lower position, so [5, 5, 5] gives [0, 1] for a
count of 2, and [0, 1, 2] for a count of 3. For the same vector, mask and order, a shorter list is
always the start of a longer one. So you can page by asking for a longer list, and skipping what you've
already shown.

| Term | What it adds to a score |
|-|-|
| `:weighted(vector, weight)` | The weight times the vector's number, at each position. |
| `:weighted_among(vector, weight, mask)` | The same, at the mask's positions alone. |
| `:bonus(mask, bonus)` | The bonus, at the mask's positions. |

A term borrows its vector and its mask, so nothing is copied. If you push terms onto a list, first
give each mask a name that lasts until the call. `term.has_size(size)` says whether a term suits a
score of that size.

| Mask | What it does |
|-|-|
| `Mask.of(size, positions)`, `Mask.empty(size)`, `Mask.full(size)` | Makes a mask for vectors of that size. |
| `size`, `has(position)`, `count()`, `positions()` | Reads it. Positions are listed from the lowest. |
| `intersection(other)`, `union(other)`, `difference(other)`, `complement()` | Makes a new mask. |

Vectors and masks have `==`. Those that are used together must have the same size, and those in a
score must have its size. A size must be from 0 to 2^56, a `count` can't be negative, a divisor must
be at least 1, `lowest` can't be above `highest`, and a position for `set` or `Mask.of` must be in
range. A call that breaks one of those rules panics.

## Speed

The package suits long vectors that you query often, and edit or read out much less.

- Calls on a whole vector are fast. A query that scores, filters and ranks a million items takes about
  0.5 ms on four cores, or 1.1 ms on one. That's bench/catalog/main.stet, whose five vectors take about
  6 MB. Narrower numbers take less memory, and usually less time.
- Calls on one number are slow. `get`, `set` and `push` take a step for each plane, so they're much
  slower than a list's. Use `Vector.of` and `values` to store or read many at once.
- Short lists are cheap, and long ones aren't. Listing the best hundred of a million takes about
  0.1 ms, but listing half a million takes up to about 70 ms. Paging lists the earlier pages again, so
  a late page costs as much as a long list.

### Times of the calls

These are rough times from bench/main.stet, for a million random numbers and a mask of half of them,
on four cores of a Xeon with AVX-512. On one core a call takes up to five times as long. Without
AVX-512, sums and selections take up to twice as long.

| Call | 8 bits | 20 bits | 62 bits | Plain code on a list of Ints, on one core |
|-|-:|-:|-:|-:|
| `compare` | 0.02 ms | 0.02 ms | 0.02 ms | 0.4 ms |
| `sum` | 0.01 ms | 0.02 ms | 0.07 ms | 1.2 ms |
| `median` | 0.03 ms | 0.06 ms | 0.07 ms | 10 to 25 ms, by sorting |
| `top` | 0.04 ms | 0.08 ms | 0.09 ms | 10 to 25 ms, by sorting |
| `plus` | 0.02 ms | 0.07 ms | 0.3 ms | 1.1 ms |
| `Vector.of` | 0.14 ms | 0.2 ms | 0.5 ms | |

Listing ten or a hundred with `ranked` takes up to about 0.05 ms longer than picking them with `top` or
`bottom`. That counts for more where picking is quick. With a mask of about 300 positions in a million,
listing a hundred takes about 0.044 ms, and picking them 0.027 ms. If the count covers the whole mask,
listing can take several times as long as picking, since it reads and sorts the numbers on one core.

bench/score/main.stet times a score of three weighted vectors and a bonus, and then its bounds. It has
a million items, with relevance up to 1,000, ratings up to 5 and prices up to 500,000. Doing it by hand
means reading each vector out to a list, looping over those, and building a new vector.

| | Four cores | One core | Four, without AVX-512 | One, without AVX-512 |
|-|-:|-:|-:|-:|
| `Vector.score` and `clamp` | 0.3 ms | 0.8 ms | 0.4 ms | 1.2 ms |
| By hand | 3.2 ms | 3.6 ms | 3.5 ms | 4.6 ms |

A score's time grows with the width of its totals, and with the ones in its weights and the digits
in its divisor. A million 64-bit numbers with the worst 63-bit weight, divided by that again, take
about 4 ms on four cores. On a million 20-bit numbers, `clamp` and `choose` take about 0.05 ms.

### Cores, memory and edits

Vectors and masks are divided into *segments* of 65,536 positions, and a call shares its segments among
the cores. The answers are the same on any number of them, and `STET_CORES=1` keeps a program to one.

Each segment has just the planes that it needs, so one wide number widens only its own segment, and
a segment with no negative number stores no sign. A result of `plus` or `minus` may keep room for two
planes that it doesn't use. An edit that adds or drops a plane copies its segment, which takes up to
about 0.025 ms, or as long as hundreds of other edits.

## What's proved, and what's tested

The compiler proves these statements, for vectors and masks of any size, and for any Ints:
- `get` and `values` return the numbers that were stored. `set` and `push` store their number, and
  leave the others alone.
- Each of the six comparisons picks exactly the positions where it's true, against a limit or
  another vector.
- Making a mask, and taking an intersection, a union, a difference or a complement, gives exactly the
  right positions, and none past the end. `count` and `positions` agree with `has`.
- `sum` is the exact sum of the mask's numbers. `median` and `nth_smallest` return the number of that
  rank among them, and none only if there isn't one.
- `top` and `bottom` pick as many of the mask's positions as you asked for, or all of them if it has
  fewer. None that's left out beats one that's picked, and a tie goes to the lower position.
- `ranked` lists as many of the mask's positions as you asked for, or all of them if it has fewer, and
  none twice. None that's left out beats one that's listed, and a tie for the last places goes to the
  lower position.
- That list is in order of its numbers, with equal numbers from the lower position in either order.
  For the same vector, mask and order, a shorter list is the start of a longer one.
- `plus` and `minus` give the ordinary answer at every position. They fail only if one doesn't fit in
  an Int, and then name the lowest such position.
- `Vector.score` gives the exact total, divided and rounded down once, at every position, whatever
  the number and order of its terms. It fails only if a final number doesn't fit in an Int, and then
  names the lowest such position.
- `clamp` and `Vector.choose` give exactly the numbers described, at every position.
- Whichever call made a vector, each of its segments has planes only up to the highest digit that its
  numbers need, and a sign only if one is negative.
- `plane_count` is the fewest bits that hold the vector's numbers, from 1 to 64.
- Two vectors are `==` just if they have the same numbers, and two masks just if they have the same
  size and positions.
- Every call ends, and none panics unless it breaks one of the rules under Calls.

The proofs have these limits:
- They say nothing about time or memory, and a call can still run out of memory.
- They're about the source code. They take it on trust that Stet's standard library keeps its claims,
  that a parallel loop gives a plain loop's result, and that the compiler's vector code is right.
- To rely on the proof that nothing panics, write `claim never panics` on your function that makes
  the calls, as proved.stet does. Under `must not panic`, your release rejects most of the calls,
  since Stet doesn't use this package's claims there.

These things are only tested:
- The optimized code gives the right answers, with and without AVX-512, on one core and on four.
  test/optimized.sh compares them with plain arithmetic on lists. It tries numbers of every width up to
  64 bits, edits, scores, overflow, lists in order, and dense and sparse masks, at sizes around the ends
  of words, blocks and segments. It also has several callers share a vector at once. test/million.sh
  checks the main calls on a million numbers.
- Development builds give the same answers. test/development.sh compares every call with plain
  arithmetic under `stet run`, with `--js`, `--wasm` or neither, and in `--dev` libraries for C, Python
  and Rust. For Wasm, JavaScript, Go, Swift and Kotlin, it only checks that such a library builds.
- A score's constant is 0, and its divisor is 1, if you leave them out.
- An `Overflow`'s message names its position.
- The two programs on this page print what it says. test/readme.sh runs them as an importer would.

The rules under Calls are checked at run time, unless the compiler proves that your call keeps them.
tests/misuse.tests tests that breaking each one panics.

Your program's first `stet prove` checks some of the package's claims again, which can take a few
minutes. Later runs reuse that.
