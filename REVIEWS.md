# Reviews

## 2027-01-08, at 98b5a5f
**No bug was found.** One gap that could hurt a user is below, for the owner to decide.

### What I tried
The calls came from programs that import the package, which aren't committed.
- About 335,000 random calls, compared with Python's integers. Each result fed later calls, including
  edits, scores and lists. They had every width, many ties, the ends of an Int, terms that cancel, and
  sizes up to 330,000, around the ends of words, blocks and segments. They agreed with and without
  AVX-512, in a development build, and on one to four cores.
- A vector of 4.4 billion numbers, with MAX at its end and MIN at position 2^32. Its sum, ranks,
  selections, lists, bounds and overflow positions were right.
- 300 tasks that read one vector and edit their own copies, scores whose terms borrow temporary
  values, and a score that's assigned to its own input.
- Fourteen kinds of misuse in a built program. Each one panicked.
- Times on a million numbers of twelve kinds (random, equal, sorted, a few huge ones and so on), with
  full, half and sparse masks. No selection, median or list of a hundred took over 0.4 ms, and listing
  the whole million took at most 160 ms. Pushing or clearing 5 million numbers took under a second.
- README.md's three examples, an importer's release, slow/importer.sh, and `claim never panics` on
  five callers of my own. All of them passed.

### For the owner to decide
**Paging a smallest-first list by skipping shows one tied item twice, and never shows another.** Take
the prices [5, 5, 5], with two on a page. A count of 2 gives [1, 0], and a count of 4 would have the
second page after its first two. But that list is [2, 1, 0], so the pages are [1, 0] and [0], and
position 2 is never shown. Nothing warns the caller. The ticket's words give [2, 1] and then [0].

This is deliberate: it's the open question in NOTES.md, and README.md warns of it. README.md's way of
paging, by taking each page out of the mask, did show each item once. But equal prices are common, and
skipping is the usual way to page. It works for largest first, so a caller may not think to check.

### Smaller things
- README.md's times are for random numbers. On a sparse mask or a few distinct numbers, `ranked` took
  up to twice as long as `top`, and not a quarter longer, though it added at most about 0.05 ms on any
  input. An edit that adds or drops planes of a 64-bit segment took about 0.025 ms, and not 0.015.
- As README.md says, an importer under `must not panic` can't release with most calls, even
  `Vector.new()`.
- As README.md says, a valid size can need more memory than there is. `Mask.empty(2^56)` isn't refused
  at once: it was still running when I stopped it after 2 s.

## 2027-01-08, at 566d6c2
**One bug was found: some development builds of an importer don't compile.** I saw no wrong answer.

### The bug
**Input.** In this folder, run `stet run demo/main.stet --wasm`. Or put this in src/host.stet of a
project that has added the package, and run `stet build src/host.stet --lib python --dev -o dist`:

```stet
import local/bitplanes { Vector }

export fn positive(values: [Int]) -> Int { Vector.of(values).compare(:greater, 0).count() }
```

**The right answer.** Both should build, and the demo should print what it does without `--wasm`.
SPEC.md asks for a package that other programs import, and README.md rules out no kind of build. The
demo ran this way at 10983c3, and fails at the next commit, 7a5c6d6.

**What it did.** Nothing is built, and stet says:

```text
not built: Stet couldn't compile this program (Sides%where$…: it has no code). This is a bug in Stet.
```

`compare_each` and `clamp` fail in the same way, and so does `Vector.score`, with `Numbers%where`. The
importer above also fails with `--dev` for C, Rust and Wasm, and with `--watch` for Python. Stet calls
the fault its own, but it's the package that meets it, and the message gives an importer no way out.
There is one: plain builds of all four work, as do the Python and Wasm releases that I tried. The gate
makes none of the builds that fail, and `stet test --wasm` passes.

### What else I tried
The last review tried native answers and times, so this one tried other places where the package may
run. The callers aren't committed, and all of these went right.
- 90,000 chained steps against Python's integers, with numbers around 2^31, 2^32, 2^53 and 2^63. They
  ran as JavaScript, in a `--min` build, with `STET_CORES` at 3, 7 and 64, and in a Python library, from
  eight threads and after a fork. Another 14,000 ran in a Wasm release.
- 10,000 queries on a million numbers, with two overflows after each. Memory stayed at about 50 MB.
- 426 queries stopped partway by limits on time or memory. The query after each one was right.
- 300 tasks, eight at a time, that edit one shared vector while others sum it and copy it.
- A score of 2 million terms that nearly cancel (1.4 s), one of 10,000 terms on a million numbers
  (1.4 s), listing 10 million in five patterns (at most 1.3 s), and README.md's way of paging through a
  million mostly tied numbers, a hundred at a time (0.7 s).
- Vectors and masks as constants, and a mask as a Map's key. An importer can't reach the segments,
  assign `size`, or use a term after editing its vector.
- An importer's own claims about the answers of `values`, `top`, `ranked`, `clamp` and `Vector.score`.

Not tried: ARM, macOS and Windows, whose runtimes this toolchain lacks. The last review's question
about paging is still open.
