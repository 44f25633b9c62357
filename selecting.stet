// Finds a number by its rank without sorting. Each round reads two digits, from the sign down,
// which split the positions that are still tied four ways. The segments count their own on several
// cores, and the totals say which way the rank lies.

import masks
import parallel
import ./bitmap { Bitmap }
import ./blocks {
  Block, BlockCount, add_set_bits, block_bits, block_words, combine, is_zero, no_bits,
  segment_blocks, spread, stream_in, total, zeros,
}
import ./mask { Mask }
import ./planes { Digits, Planes, Shape }

// Which numbers rank first.
pub type End = smallest | largest

const round_digits = 2
const pattern_count = 1 << round_digits

// The number that would be at index `rank` if the mask's numbers were sorted.
pub fn value_of_rank(segments: [Planes], among: Mask, rank: Size) -> Int {
  var ties = List<Ties>()
  verdict = search(segments, among, :number, :smallest, rank + 1, edit ties)
  if verdict.cut.lowest == 0 { return verdict.number }

  // Only one position is left, so its other digits are read from there.
  index = ties.find_where(part => part.counts[verdict.cut.pattern] > 0)
    else panic("some position passes every cut")
  ties[index].narrow(segments[index], verdict.cut)
  segments[index].get(ties[index].first_position())
}

// The positions of the `count` numbers that rank first, where `count` is from 1 to the mask's
// count.
pub fn first_ranked(segments: [Planes], among: Mask, end: End, count: Size) -> Mask {
  claim result.size == among.size

  var ties = List<Ties>()
  verdict = search(segments, among, :positions, end, count, edit ties)

  // The places that are left go to the lowest of the tied positions.
  var places_left = verdict.place
  places = ties.map(part => {
    taken = min(places_left, part.counts[verdict.cut.pattern])
    places_left -= taken
    taken
  })

  var bitmaps = List.filled(ties.size, Bitmap.of_blocks(0, []))
  parallel.each_index(ties.size, index => {
    edit part = ties[index]
    part.narrow(segments[index], verdict.cut)
    part.promote_first(places[index])
    bitmaps[index] = Bitmap.of_blocks(segments[index].size, part.ahead.take())
    part.release()
  })

  Mask.of_segments(among.size, bitmaps)
}

// Whether a search is for the number in some place, or for all the positions up to that place.
type Goal = number | positions

// What a round found: the sought number has `pattern` in the two digits from `lowest` up. `best`
// is the pattern that ranks first there.
type Cut { lowest: Digits, pattern: Size, best: Size }

// `tied` positions pass the cut, and the sought one is in `place` among them, counting from 1.
// `number` has the sought number's digits so far, and zeros below them.
type Verdict { cut: Cut, tied: Int, place: Int, number: Int }

fn Verdict.meets(self, goal: Goal) -> Bool {
  match goal {
    :number => @tied == 1
    :positions => @tied == @place
  }
}

// Looks for the number in the given place, which is from 1 to the mask's count. It leaves each
// segment's ties in `ties`, with the last cut still to be made.
fn search(
  segments: [Planes],
  among: Mask,
  goal: Goal,
  end: End,
  place: Int,
  edit ties: List<Ties>,
) -> Verdict {
  var shape = Shape.of(0)
  for segment in segments { shape = shape.widened(segment.shape) }

  highest = next_round(shape.depth())
  ties = parallel.filled_by(segments.size, index => {
    var part = Ties.of(among.segments[index], goal)
    part.count_patterns(segments[index], highest)
    part
  })

  var verdict = judge(ties, highest, best_pattern(shape, highest, end), place, 0)
  verdict.number = shape.sign_extended(verdict.number)
  while verdict.cut.lowest > 0 and not verdict.meets(goal) {
    decreases verdict.cut.lowest

    cut = verdict.cut
    lowest = next_round(cut.lowest)
    ties.parallel_each((index, edit part) => {
      part.narrow(segments[index], cut)
      part.count_patterns(segments[index], lowest)
      if lowest == 0 and goal is :number { part.release() }
    })

    verdict = judge(ties, lowest, best_pattern(shape, lowest, end), verdict.place, verdict.number)
  }

  verdict
}

// The last round may read some digits again, which is harmless since the ties all agree on those.
inline fn next_round(lowest: Int) -> Digits { max(lowest - round_digits, 0) }

// A 1 makes a number larger, except in the sign and the digits that repeat it.
fn best_pattern(shape: Shape, lowest: Digits, end: End) -> Size {
  below_sign = (1 << min(shape.digits - lowest, round_digits)) - 1
  match end {
    :largest => below_sign
    :smallest => pattern_count - 1 - below_sign
  }
}

fn judge(ties: [Ties], lowest: Digits, best: Size, place: Int, number: Int) -> Verdict {
  claim result.cut.lowest == lowest

  var ahead = 0
  for step in 0..pattern_count {
    pattern = best ^ step
    tied = ties.sum(part => part.counts[pattern])
    if place <= ahead + tied {
      return Verdict {
        cut: Cut { lowest, pattern, best },
        tied,
        place: place - ahead,
        number: number | (pattern <<% lowest),
      }
    }

    ahead += tied
  }

  panic("the place is at most the number of ties")
}

// A segment's positions that match the sought number in every digit so far.
type Ties {
  bitmap: List<Block>,

  // Every block that has a tied position is listed here, in order. The others are empty.
  live: List<u8>,

  // The positions that rank strictly ahead. A search that doesn't need them leaves this empty.
  ahead: List<Block>,

  // How many ties there are, and how many had each pattern in the latest round.
  count: Int,
  counts: [Int; pattern_count] = [0; pattern_count],
}

fn Ties.of(among: Bitmap, goal: Goal) -> Ties {
  var ties = Ties {
    bitmap: among.blocks,
    live: List.filled_by(among.blocks.size, at => u8(at)),
    ahead: List.filled(if goal is :positions { among.blocks.size } else { 0 }, zeros),
    count: among.count,
  }

  ties.drop_empty_blocks()
  ties
}

// Memory that a core frees for itself is still in its cache when it's next allocated.
fn Ties.release(edit self) { (@bitmap, @live) = ([], []) }

simd fn Ties.drop_empty_blocks(edit self) {
  // Looking for them costs a pass, so it waits until many are likely to go.
  if @count >= @live.size { return }

  // A branch in this loop would be hard to predict.
  var kept = 0
  for index in 0..@live.size {
    at = @live[index]
    @live[kept] = at
    kept += Int(not is_zero(@bitmap[at]))
  }

  @live.truncate(kept)
}

simd fn Ties.count_patterns(edit self, planes: Planes, lowest: Digits) {
  require @live.size <= segment_blocks

  // These aren't an array, since the compiler would then keep their overflow guards.
  var with_01 = no_bits, with_10 = no_bits, with_11 = no_bits
  for at in @live {
    digits = digits_from(planes, at, lowest)
    (low, high) = split(@bitmap[at], digits[1])
    add_set_bits(edit with_01, split(low, digits[0]).1)
    add_set_bits(edit with_10, split(high, digits[0]).0)
    add_set_bits(edit with_11, split(high, digits[0]).1)
  }

  @counts = [0, total(with_01), total(with_10), total(with_11)]
  @counts[0] = @count - @counts.sum()
}

// The tied positions whose digit is 0, and those whose digit is 1.
inline fn split(tied: Block, digit: Block) -> (Block, Block) {
  (combine(tied, digit, (a, b) => a & ~b), combine(tied, digit, (a, b) => a & b))
}

// Keeps the ties that have the cut's pattern.
simd fn Ties.narrow(edit self, planes: Planes, cut: Cut) {
  if @counts[cut.pattern] == @count { return }
  @count = @counts[cut.pattern]

  for at in @live {
    var tied = @bitmap[at], ahead = zeros
    digits = digits_from(planes, at, cut.lowest)
    for digit in reverse 0..round_digits {
      wanted = spread((cut.pattern >> digit) & 1 == 1)
      can_be_beaten = spread(((cut.pattern ^ cut.best) >> digit) & 1 == 1)
      for word in 0..block_words {
        leaving = tied[word] & (digits[digit][word] ^ wanted)
        ahead[word] |= leaving & can_be_beaten
        tied[word] ^= leaving
      }
    }

    @bitmap[at] = tied
    if edit @ahead.get(at) is some(block) {
      for word in 0..block_words { block[word] |= ahead[word] }
    }
  }

  @drop_empty_blocks()
}

// A round uses so little of each stack that it prefetches eight stacks ahead.
inline fn digits_from(planes: Planes, at: BlockCount, lowest: Digits) -> [Block; round_digits] {
  lookahead = 8 * planes.shape.depth()
  stack = planes.stack(at)
  var digits = [zeros; round_digits]
  for digit in 0..round_digits {
    index = min(lowest + digit, planes.shape.digits)
    if index < stack.size { digits[digit] = stream_in(stack, index, lookahead) }
  }

  digits
}

fn Ties.first_position(self) -> Int {
  for at in @live {
    for index, word in @bitmap[at] {
      if word != 0 {
        return at * block_bits + index * 64 + masks.first_set_bit(word)
      }
    }
  }

  panic("the rank is less than the mask's count, so some position has it")
}

// Adds the lowest `count` of the tied positions to those that are ahead.
simd fn Ties.promote_first(edit self, count: Int) {
  var places_left = count
  for at in @live {
    if places_left == 0 { break }
    for index, word in @bitmap[at] {
      taken = lowest_set_bits(word, places_left)
      @ahead[at][index] |= taken
      places_left -= taken.count_ones()
    }
  }
}

// Keeps at most `count` of a word's set bits.
inline fn lowest_set_bits(word: u64, count: Int) -> u64 {
  if word.count_ones() <= count { return word }
  var higher = word
  for _ in 0..count { higher = masks.clear_first_set_bit(higher) }
  word ^ higher
}
