// Integer vectors that are kept as one bitmap per binary digit, so that comparisons, masked sums,
// addition and top selections work on many positions at once.

pub module

part proofs/bitplanes

import parallel
import ./arithmetic { Operation, chosen_sum, ripple, room_for_sum, sum_among }
import ./bitmap { Bitmap, has_position }
import ./blocks { Block, segment_bits, segment_size, segments_for }
import ./choosing { bounded, choose_planes, clamp_planes }
import ./comparing { compare_with_number, compare_with_planes }
import ./listing { sorted_positions }
import ./mask
import ./packing { pack, unpack }
import ./planes { Planes, int_digits, is_stored, number_of, numbers_are_ints }
import ./proofs/counting { count_below, count_stays, sum_below, sum_continues }
import ./proofs/digits { digits_give_range, is_int, is_significant, sign_repeats }
import ./proofs/equality { planes_are_equal }
import ./scoring { exact_score, score_segment }
import ./selecting { select_best, value_of_rank }

pub type Mask = mask.Mask
pub type Comparison = comparing.Comparison
pub type Order = selecting.Order
pub type Term = scoring.Term

// A list of Ints. Every segment but the last is full, and each has just the planes that it needs,
// so vectors of the same numbers are equal part by part.
pub type Vector { pub readonly size: Size, internal readonly segments: List<Planes> }
  where segments.size == segments_for(size)
  claim every index, segment in @segments { segment.size == segment_size(@size, index) }
  claim every segment in @segments { segment.shape.digits <= int_digits }
  claim every segment in @segments { segment.is_trimmed() }

pub Vector is Equal

// `==` compares the planes, and that's the same as comparing the numbers.
pub proof fn vectors_are_equal_by_numbers(a: Vector, b: Vector) {
  spec is_same = a.size == b.size and every p in 0..a.size { a.number(p) == b.number(p) }
  claim (a == b) == is_same

  if is_same { segments_are_equal(a, b) }
}

// The number at a position, for claims to use. `get` and `values` claim to return it.
pub spec fn Vector.number(self, position: Int) -> Int { number_of(@segments, position) }

// A sum or a difference of two vectors, or a score, doesn't fit in an Int. This is the lowest such
// position.
pub data Overflow { position: Int }

Overflow is Shown {
  fn text(self) -> Text { "the result at position {@position} doesn't fit in an Int" }
}

pub fn Vector.new() -> Vector {
  claim result.size == 0

  Vector.of([])
}

pub fn Vector.of(values: [Int]) -> Vector {
  claim result.size == values.size
  claim every p in 0..values.size { result.number(p) == values[p] }

  segments = parallel.filled_by(segments_for(values.size), index => {
    pack(values.chunk_up_to(index, segment_bits))
  })

  Vector { size: values.size, segments }
}

// The fewest bits that hold every number, counting the sign.
pub fn Vector.plane_count(self) -> Int {
  claim 1 <= result <= 64, @fits_in(result), not @fits_in(result - 1)

  var digits = 0
  spec var widest = 0
  for index, segment in @segments {
    invariant digits == 0 or (0 <= widest < index and @segments[widest].shape.digits == digits)

    spec widest = if segment.shape.digits > digits { index } else { widest }
    digits = max(digits, segment.shape.digits)
  }

  proof planes_are_enough(self, digits)
  proof if digits > 0 { planes_are_needed(self, widest) }
  digits + 1
}

// Whether every number is in the range of a signed integer of that many bits.
pub spec fn Vector.fits_in(self, bits: Int) -> Bool {
  bits >= 1 and every p in 0..@size { -(1 << (bits - 1)) <= @number(p) < 1 << (bits - 1) }
}

// Returns none if the position is out of range.
pub fn Vector.get(self, position: Int) -> Int? {
  claim (result is not none) == (0 <= position < @size)
  claim if result is some(value) { value == @number(position) }

  if not (0 <= position < @size) { return none }
  @segments[position / segment_bits].get(position % segment_bits)
}

pub fn Vector.values(self) -> List<Int> {
  claim result.size == @size, every p in 0..@size { result[p] == @number(p) }

  var values = List.filled(@size, 0)
  values.parallel_chunks(segment_bits, (start, edit chunk) => {
    unpack(@segments[start / segment_bits], edit chunk)
  })

  values
}

// Takes a step for each plane. If it adds or drops planes, it also copies the position's segment.
pub fn Vector.set(edit self, position: Int, value: Int) {
  require 0 <= position < @size
  claim @size == old @size
  claim every p in 0..@size {
    @number(p) == if p == position { value } else { (old self).number(p) }
  }

  @segments[position / segment_bits].set(position % segment_bits, value)
}

// Adds a number at the end. To store many at once, `Vector.of` is much faster.
pub fn Vector.push(edit self, value: Int) {
  require @size < 1 << 56  // That's the largest Size.
  claim @size == old @size + 1, @number(old @size) == value
  claim every p in 0..old @size { @number(p) == (old self).number(p) }

  if @size % segment_bits == 0 { @segments.push(Planes.empty()) }
  @segments[@size / segment_bits].push(value)
  @size += 1
}

// A mask for the calls below to use when no position is to be left out.
pub fn Vector.all_positions(self) -> Mask {
  claim result.size == @size, every p in 0..@size { result.has(p) }

  Mask.full(@size)
}

// The positions whose number passes the comparison, as in `scores.compare(:greater, 90)`.
pub fn Vector.compare(self, comparison: Comparison, limit: Int) -> Mask {
  claim result.size == @size
  claim every p in 0..@size { result.has(p) == comparison.holds(@number(p), limit) }

  bitmaps = parallel.filled_by(@segments.size, index => {
    segment = @segments[index]
    Bitmap.of_blocks(segment.size, compare_with_number(segment, comparison, limit))
  })

  Mask.of_segments(@size, bitmaps)
}

// Like `compare`, but each number's limit is the other vector's number at the same position.
pub fn Vector.compare_each(self, comparison: Comparison, other: Vector) -> Mask {
  require other.size == @size
  claim result.size == @size
  claim every p in 0..@size {
    result.has(p) == comparison.holds(@number(p), other.number(p))
  }

  bitmaps = parallel.filled_by(@segments.size, index => {
    segment = @segments[index]
    Bitmap.of_blocks(segment.size, compare_with_planes(segment, comparison, other.segments[index]))
  })

  Mask.of_segments(@size, bitmaps)
}

// Adds up the numbers at the mask's positions. An i128 holds the sum of any vector.
pub fn Vector.sum(self, among: Mask) -> i128 {
  require among.size == @size
  claim result == sum_below(@size, p => if among.has(p) { @number(p) } else { 0 })

  sums = parallel.filled_by(@segments.size, index => {
    sum_among(@segments[index], among.segments[index].blocks)
  })

  proof sums_add_up(self, among, sums, sums.size)
  var total: i128 = 0
  for index, sum in sums {
    spec limit = (index * segment_bits) << 63

    invariant total == sums[..index].sum() and -limit <= total <= limit

    proof sum_is_bounded(@segments[index], among.segments[index].blocks, @segments[index].size)
    total += sum
  }

  total
}

// Whether sorting the mask's numbers would put this value at index `rank`.
pub spec fn Vector.has_rank(self, value: Int, rank: Int, among: Mask) -> Bool {
  smaller = count_below(among.size, p => among.has(p) and @number(p) < value)
  no_larger = count_below(among.size, p => among.has(p) and @number(p) <= value)
  smaller <= rank < no_larger
}

// The number that would be at index `rank` if the mask's numbers were sorted, so rank 0 is their
// minimum. Returns none if there's no such index.
pub fn Vector.nth_smallest(self, rank: Int, among: Mask) -> Int? {
  require among.size == @size
  claim (result is not none) == (0 <= rank < among.count())
  claim if result is some(value) { @has_rank(value, rank, among) }

  if not (0 <= rank < among.count()) { return none }
  value_of_rank(@segments, among, rank)
}

// The middle one of the mask's numbers, or the lower of the two in the middle. Returns none if the
// mask is empty.
pub fn Vector.median(self, among: Mask) -> Int? {
  require among.size == @size
  claim (result is not none) == (among.count() > 0)
  claim if result is some(value) { @has_rank(value, (among.count() - 1) / 2, among) }

  @nth_smallest((among.count() - 1).floor_div(2), among)
}

// The positions of the `count` largest numbers in the mask, or the whole mask if it has no more
// than that. Ties go to lower positions.
pub fn Vector.top(self, count: Int, among: Mask) -> Mask {
  require count >= 0, among.size == @size
  claim result.size == @size
  claim result.count() == min(count, among.count())
  claim Order.largest_first.ranks_first(@segments, among, result)

  @select(:largest_first, count, among)
}

// Like `top`, for the smallest numbers. Ties go to lower positions here too.
pub fn Vector.bottom(self, count: Int, among: Mask) -> Mask {
  require count >= 0, among.size == @size
  claim result.size == @size
  claim result.count() == min(count, among.count())
  claim Order.smallest_first.ranks_first(@segments, among, result)

  @select(:smallest_first, count, among)
}

fn Vector.select(self, order: Order, count: Int, among: Mask) -> Mask {
  require count >= 0, among.size == @size
  claim result.size == @size, order.ranks_first(@segments, among, result)
  claim count_below(@size, p => result.has(p)) == min(count, count_below(@size, p => among.has(p)))

  if count == 0 {
    nobody = Mask.empty(@size)
    proof count_stays(0, @size, p => nobody.has(p))
    return nobody
  }

  if count >= among.count() { return among }
  select_best(@segments, among, order, count)
}

// Whether one position comes before another in a list that has both.
pub spec fn Vector.lists_before(self, order: Order, earlier: Int, later: Int) -> Bool {
  order.beats(@segments, earlier, later)
}

// Lists in order the positions that `top` picks, or `bottom` if it's smallest first. So in either
// order, a tie goes to the lower position, and a shorter list is the start of a longer one.
pub fn Vector.ranked(self, order: Order, count: Int, among: Mask) -> List<Int> {
  require count >= 0, among.size == @size
  claim result.size == min(count, among.count())
  claim every position in result { 0 <= position < @size and among.has(position) }
  claim every j in 0..result.size {
    every i in 0..j { @lists_before(order, result[i], result[j]) }
  }

  claim every winner in result {
    every loser in 0..@size {
      if among.has(loser) and not result.has(loser) { order.beats(@segments, winner, loser) }
    }
  }

  // A page never shows an item twice, or a worse one above a better. This doesn't use
  // `Order.beats`, so that a slip there can't hide either harm.
  claim every j in 0..result.size {
    every i in 0..j {
      (above, below) = (@number(result[i]), @number(result[j]))
      result[i] != result[j]
        and if order is :largest_first { above >= below } else { above <= below }
    }
  }

  sorted_positions(self, @select(order, count, among), order)
}

// Adds the two vectors' numbers at each position.
pub fn Vector.plus(self, other: Vector) -> Vector fails Overflow {
  require other.size == @size
  claim if succeeds { result.size == @size }
  claim if succeeds {
    every p in 0..@size { result.number(p) == @number(p) + other.number(p) }
  }

  claim if fails Overflow { position } {
    0 <= position < @size
      and every p in 0..=position { is_int(@number(p) + other.number(p)) == (p < position) }
  }

  @combined(:add, other)
}

// Subtracts the other vector's number from this one's at each position.
pub fn Vector.minus(self, other: Vector) -> Vector fails Overflow {
  require other.size == @size
  claim if succeeds { result.size == @size }
  claim if succeeds {
    every p in 0..@size { result.number(p) == @number(p) - other.number(p) }
  }

  claim if fails Overflow { position } {
    0 <= position < @size
      and every p in 0..=position { is_int(@number(p) - other.number(p)) == (p < position) }
  }

  @combined(:subtract, other)
}

fn Vector.combined(self, operation: Operation, other: Vector) -> Vector fails Overflow {
  require other.size == @size
  claim if succeeds { result.size == @size }
  claim if succeeds {
    every p in 0..@size {
      result.number(p) == operation.of(@number(p), other.number(p))
    }
  }

  claim if fails Overflow { position } {
    0 <= position < @size and every p in 0..=position {
      is_int(operation.of(@number(p), other.number(p))) == (p < position)
    }
  }

  // If the cores allocated for themselves, they'd queue for the heap's lock, and get memory that's
  // still in each other's caches.
  var rooms =
    List.filled_by(@segments.size, index => room_for_sum(@segments[index], other.segments[index]))
  var segments = List.filled(@segments.size, Planes.empty())
  parallel.each_index(segments.size, index => {
    invariant every done in 0..index {
      operation.gives(@segments[done], other.segments[done], segments[done])
    }

    segments[index] =
      ripple(@segments[index], operation, other.segments[index], rooms[index].take())
  })

  for index, segment in segments {
    invariant every p in 0..min(index * segment_bits, @size) {
      is_int(operation.of(@number(p), other.number(p)))
    }

    proof numbers_are_ints(segment)
    if segment.shape.digits > int_digits {
      fail Overflow { position: index * segment_bits + segment.first_overflow() }
    }
  }

  Vector { size: @size, segments }
}

// The first vector's numbers at the mask's positions, and the second's elsewhere.
pub fn Vector.choose(mask: Mask, first: Vector, second: Vector) -> Vector {
  require first.size == mask.size, second.size == mask.size
  claim result.size == mask.size
  claim every p in 0..mask.size {
    result.number(p) == if mask.has(p) { first.number(p) } else { second.number(p) }
  }

  segments = parallel.filled_by(mask.segments.size, index => {
    choose_planes(mask.segments[index].blocks, first.segments[index], second.segments[index])
  })

  Vector { size: mask.size, segments }
}

// Raises the numbers below `lowest` to it, and lowers those above `highest` to that.
pub fn Vector.clamp(self, lowest: Int, highest: Int) -> Vector {
  require lowest <= highest
  claim result.size == @size
  claim every p in 0..@size { result.number(p) == bounded(@number(p), lowest, highest) }
  claim every p in 0..@size { lowest <= result.number(p) <= highest }

  segments =
    parallel.filled_by(@segments.size, index => clamp_planes(@segments[index], lowest, highest))
  Vector { size: @size, segments }
}

// Adds up the terms and the constant exactly at each position, and then divides once, rounding
// toward minus infinity. Only the final numbers have to fit in an Int.
pub fn Vector.score(size: Size, terms: [Term], constant: Int = 0, divisor: Int = 1) -> Vector
    fails Overflow {
  require divisor >= 1, every term in terms { term.has_size(size) }
  claim if succeeds { result.size == size }
  claim if succeeds {
    every p in 0..size { result.number(p) == exact_score(terms, constant, divisor, p) }
  }

  claim if fails Overflow { position } {
    0 <= position < size and every p in 0..=position {
      is_int(exact_score(terms, constant, divisor, p)) == (p < position)
    }
  }

  results = parallel.filled_by(segments_for(size), index => {
    score_segment(size, terms, constant, divisor, index)
  })

  var segments = List<Planes>()
  for index, scored in take results {
    invariant segments.size == index
    invariant every p in 0..min(index * segment_bits, size) {
      number_of(segments, p) == exact_score(terms, constant, divisor, p)
        and is_int(exact_score(terms, constant, divisor, p))
    }

    prove scored.is_right(size, terms, constant, divisor, index)
    match take scored {
      :segment(planes) => segments.push(planes)
      :overflow(position) => fail Overflow { position }
    }
  }

  Vector { size, segments }
}
