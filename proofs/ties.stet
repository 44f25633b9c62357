// What the methods of Ties do to one segment's bitmaps.
part of selecting

spec fn is_empty(block: Block) -> Bool {
  every word in 0..block_words { block[word] == 0 }
}

spec fn is_listed(live: [u8], at: Int) -> Bool {
  any listed in live { listed == at }
}

spec fn is_rising(live: [u8]) -> Bool {
  every j in 0..live.size {
    every i in 0..j { live[i] < live[j] }
  }
}

spec fn lists_blocks(live: [u8], bitmap: [Block]) -> Bool {
  bitmap.size <= segment_blocks
    and is_rising(live)
    and (every at in live { at < bitmap.size })
    and every at, block in bitmap { is_listed(live, at) or is_empty(block) }
}

spec fn Ties.is_sound(self) -> Bool {
  lists_blocks(@live, @bitmap) and @count == set_below(@bitmap, @bitmap.size * block_bits)
}

proof fn live_list_is_short(live: [u8], bitmap: [Block]) {
  require lists_blocks(live, bitmap)
  claim live.size <= bitmap.size

  prove every index in 0..live.size { live[index] >= index }
}

// Where a loop has got to in the bitmap, once it has visited `count` live blocks.
spec fn block_after(live: [u8], count: Int) -> Int {
  if 0 < count <= live.size { live[count - 1] + 1 } else { 0 }
}

// The block that it visits next, or the bitmap's end.
spec fn next_block(live: [u8], bitmap: [Block], count: Int) -> Int {
  if 0 <= count < live.size { Int(live[count]) } else { bitmap.size }
}

proof fn gap_is_empty(live: [u8], bitmap: [Block], count: Int) {
  spec from = block_after(live, count)
  spec to = next_block(live, bitmap, count)

  require lists_blocks(live, bitmap), 0 <= count <= live.size

  claim 0 <= from <= to <= bitmap.size
  claim every at in from..to { is_empty(bitmap[at]) }
  claim every p in from * block_bits..to * block_bits { not has_position(bitmap, p) }
}

// Those of the first `count` live blocks that aren't empty.
spec fn nonempty(live: [u8], bitmap: [Block], count: Int) -> [u8] {
  if not (0 < count <= live.size) { return [] }
  at = live[count - 1]
  earlier = nonempty(live, bitmap, count - 1)
  if at < bitmap.size and not is_empty(bitmap[at]) { earlier + [at] } else { earlier }
}

proof fn nonempty_is_enough(live: [u8], bitmap: [Block], count: Int) {
  spec kept = nonempty(live, bitmap, count)

  require lists_blocks(live, bitmap), 0 <= count <= live.size

  claim is_rising(kept), every at in kept { at < block_after(live, count) }
  claim every at in live[..count] { is_listed(kept, at) or is_empty(bitmap[at]) }

  if count > 0 { nonempty_is_enough(live, bitmap, count - 1) }
}

spec fn pattern_of(number: Int, lowest: Int) -> Int {
  opaque

  claim 0 <= result < pattern_count

  Int(has_digit(number, lowest)) + 2 * Int(has_digit(number, lowest + 1))
}

spec fn pattern_in(digits: [Block; round_digits], lane: Int) -> Int {
  Int(has_lane(digits[0], lane)) + 2 * Int(has_lane(digits[1], lane))
}

spec fn Cut.is_beaten_by(self, pattern: Int) -> Bool {
  0 <= pattern < pattern_count and pattern ^ @best < @pattern ^ @best
}

proof fn higher_digit_decides(cut: Cut) {
  claim every pattern in 0..pattern_count {
    digit = Int((pattern >= 2) != has_bit(u64(cut.pattern), 1))
    cut.is_beaten_by(pattern)
      == (pattern != cut.pattern and has_bit(u64(cut.pattern ^ cut.best), digit))
  }
}

spec fn has_pattern(bitmap: [Block], planes: Planes, lowest: Int, pattern: Int, p: Int) -> Bool {
  has_position(bitmap, p) and pattern_of(planes.number(p), lowest) == pattern
}

spec fn with_pattern(bitmap: [Block], planes: Planes, lowest: Int, pattern: Int, end: Int) -> Int {
  count_below(end, p => has_pattern(bitmap, planes, lowest, pattern, p))
}

spec fn Ties.is_counted(self, planes: Planes, lowest: Int) -> Bool {
  every pattern in 0..pattern_count {
    @counts[pattern] == with_pattern(@bitmap, planes, lowest, pattern, @bitmap.size * block_bits)
  }
}

proof fn live_block_is_counted(
  ties: Ties,
  planes: Planes,
  lowest: Int,
  pattern: Int,
  index: Int,
  found: Block,
) {
  require lists_blocks(ties.live, ties.bitmap), 0 <= index < ties.live.size

  spec at = Int(ties.live[index])
  spec from = block_after(ties.live, index) * block_bits

  require every lane in 0..block_bits {
    has_lane(found, lane)
      == (has_lane(ties.bitmap[at], lane)
        and pattern_of(planes.numbers(at).lanes[lane], lowest) == pattern)
  }

  claim with_pattern(ties.bitmap, planes, lowest, pattern, (at + 1) * block_bits)
    == with_pattern(ties.bitmap, planes, lowest, pattern, from) + lane_count(found)

  bitmap = ties.bitmap
  count_stays(from, at * block_bits, p => has_pattern(bitmap, planes, lowest, pattern, p))
  count_continues(
    at * block_bits,
    block_bits,
    p => has_pattern(bitmap, planes, lowest, pattern, p),
    lane => has_lane(found, lane),
  )
}

proof fn patterns_add_up(bitmap: [Block], planes: Planes, lowest: Int, end: Int) {
  claim set_below(bitmap, end)
    == with_pattern(bitmap, planes, lowest, 0, end)
      + with_pattern(bitmap, planes, lowest, 1, end)
      + with_pattern(bitmap, planes, lowest, 2, end)
      + with_pattern(bitmap, planes, lowest, 3, end)

  if end > 0 { patterns_add_up(bitmap, planes, lowest, end - 1) }
}

proof fn all_are_counted(ties: Ties, planes: Planes, lowest: Int) {
  spec bitmap = ties.bitmap
  spec from = block_after(ties.live, ties.live.size) * block_bits
  spec end = bitmap.size * block_bits

  require ties.is_sound()

  claim every pattern in 0..pattern_count {
    with_pattern(bitmap, planes, lowest, pattern, from)
      == with_pattern(bitmap, planes, lowest, pattern, end)
  } by {
    gap_is_empty(ties.live, bitmap, ties.live.size)
  }
}

spec fn Ties.has_cut_block(self, before: Ties, planes: Planes, cut: Cut, at: Int) -> Bool {
  0 <= at < @bitmap.size
    and @bitmap.size == before.bitmap.size
    and @ahead.size == before.ahead.size
    and every lane in 0..block_bits {
      pattern = pattern_of(planes.numbers(at).lanes[lane], cut.lowest)
      was_tied = has_lane(before.bitmap[at], lane)
      has_lane(@bitmap[at], lane) == (was_tied and pattern == cut.pattern)
        and (at >= @ahead.size
          or has_lane(@ahead[at], lane)
            == (has_lane(before.ahead[at], lane) or (was_tied and cut.is_beaten_by(pattern))))
    }
}

// Whether the cut has been made in the blocks below `end`, and in no others.
spec fn Ties.is_cut_from(self, before: Ties, planes: Planes, cut: Cut, end: Int) -> Bool {
  @bitmap.size == before.bitmap.size
    and @ahead.size == before.ahead.size
    and end >= 0
    and (every at in 0..end { @has_cut_block(before, planes, cut, at) })
    and (every at in end..@bitmap.size { @bitmap[at] == before.bitmap[at] })
    and every at in end..@ahead.size { @ahead[at] == before.ahead[at] }
}

proof fn all_have_the_pattern(
  bitmap: [Block],
  planes: Planes,
  lowest: Int,
  pattern: Int,
  end: Int,
) {
  spec passing = with_pattern(bitmap, planes, lowest, pattern, end)
  claim passing <= set_below(bitmap, end)
  claim if passing == set_below(bitmap, end) {
    every p in 0..end {
      has_position(bitmap, p) == has_pattern(bitmap, planes, lowest, pattern, p)
    }
  }

  if end > 0 {
    all_have_the_pattern(bitmap, planes, lowest, pattern, end - 1)
  }
}

proof fn all_pass_the_cut(ties: Ties, planes: Planes, cut: Cut) {
  require ties.is_sound(),
    ties.is_counted(planes, cut.lowest),
    ties.counts[cut.pattern] == ties.count
  claim ties.is_cut_from(ties, planes, cut, ties.bitmap.size)

  bitmap = ties.bitmap
  all_have_the_pattern(bitmap, planes, cut.lowest, cut.pattern, bitmap.size * block_bits)
}

proof fn cut_skips_gap(first: Ties, now: Ties, planes: Planes, cut: Cut, index: Int) {
  require lists_blocks(first.live, first.bitmap), 0 <= index <= first.live.size
  require now.is_cut_from(first, planes, cut, block_after(first.live, index))
  claim now.is_cut_from(first, planes, cut, next_block(first.live, first.bitmap, index))
}

proof fn cut_is_done(first: Ties, now: Ties, planes: Planes, cut: Cut) {
  require first.is_sound(), first.is_counted(planes, cut.lowest)
  require now.live == first.live, now.count == first.counts[cut.pattern]
  require now.is_cut_from(first, planes, cut, block_after(first.live, first.live.size))
  claim now.is_sound(), now.is_cut_from(first, planes, cut, first.bitmap.size)

  (before, after, lowest, pattern) = (first.bitmap, now.bitmap, cut.lowest, cut.pattern)
  cut_skips_gap(first, now, planes, cut, first.live.size)

  prove every p in 0..after.size * block_bits {
    has_position(after, p) == has_pattern(before, planes, lowest, pattern, p)
  }
}
