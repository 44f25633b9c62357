// Finds a number by its rank without sorting. Each round reads two digits, from the sign down,
// which split the positions that are still tied four ways. The segments count their own on several
// cores, and the totals say which way the rank lies.

part proofs/picking, proofs/promoting, proofs/rounds, proofs/spans, proofs/ties

import masks
import parallel
import ./bitmap { Bitmap, bit_is_counted, has_position, set_below }
import ./blocks {
  Block, BlockCount, add_set_bits, block_bits, block_words, both, either, first_lane, first_only,
  has_lane, is_zero, lane_count, no_bits, ones_of_word, segment_bits, segment_blocks, spread,
  stream_in, total, zeros,
}
import ./mask { Mask }
import ./planes { Digits, Planes, Shape, digit_is_stored, int_digits, number_of, wider_fits_all }
import ./proofs/counting { count_below, count_continues, count_grows, count_stays }
import ./proofs/digits { has_digit, is_int, upper, upper_decides, upper_step }
import ./proofs/numbers { is_digit_of }

// Which numbers rank first. In either order, equal numbers go from the lower position.
pub type Order = largest_first | smallest_first

internal spec fn Order.prefers(self, a: Int, b: Int) -> Bool {
  match self {
    :smallest_first => a < b
    :largest_first => a > b
  }
}

// Whether every chosen position is in the mask, and beats each one of the mask's that's left out.
internal spec fn Order.ranks_first(self, segments: [Planes], among: Mask, chosen: Mask) -> Bool {
  every winner in 0..among.size {
    if chosen.has(winner) {
      among.has(winner) and every loser in 0..among.size {
        if among.has(loser) and not chosen.has(loser) { @beats(segments, winner, loser) }
      }
    }
  }
}

internal spec fn Order.beats(self, segments: [Planes], winner: Int, loser: Int) -> Bool {
  (a, b) = (number_of(segments, winner), number_of(segments, loser))
  @prefers(a, b) or (a == b and winner < loser)
}

// Whether these are the segments of a vector of the mask's size.
pub spec fn go_together(segments: [Planes], among: Mask) -> Bool {
  segments.size == among.segments.size and every index, segment in segments {
    segment.size == among.segments[index].size and segment.shape.digits <= int_digits
  }
}

const round_digits = 2
const pattern_count = 1 << round_digits

type Pattern = Int where 0 <= it < pattern_count

// The number that would be at index `rank` if the mask's numbers were sorted.
pub fn value_of_rank(segments: [Planes], among: Mask, rank: Size) -> Int {
  proved require go_together(segments, among), rank < count_below(among.size, p => among.has(p))
  claim count_below(among.size, p => among.has(p) and number_of(segments, p) < result) <= rank
  claim count_below(among.size, p => among.has(p) and number_of(segments, p) <= result) > rank

  var ties = List<Ties>()
  verdict = search(segments, among, :number, :smallest_first, rank + 1, edit ties)
  if verdict.cut.lowest == 0 {
    proof last_round_ranks(verdict.kept(), verdict.number, among.size)
    return verdict.number
  }

  // Only one position is left, so its other digits are read from there.
  proof counts_add_up(verdict.round, ties, verdict.cut.pattern, ties.size)
  index = ties.find_where(part => part.counts[verdict.cut.pattern] > 0)
    else panic("some position passes every cut")
  ties[index].follow(segments, index, verdict)
  position = ties[index].first_position()
  proof position_agrees(verdict.kept(), index, position)
  value = segments[index].get(position)
  proof one_tie_ranks(verdict.kept(), index * segment_bits + position, value, among.size)
  value
}

// The mask of the `count` numbers that rank first, where `count` is from 1 to the count of `among`.
pub fn select_best(segments: [Planes], among: Mask, order: Order, count: Size) -> Mask {
  proved require go_together(segments, among)
  proved require 1 <= count <= count_below(among.size, p => among.has(p))
  claim result.size == among.size
  claim count_below(among.size, p => result.has(p)) == count
  claim order.ranks_first(segments, among, result)

  var ties = List<Ties>()
  verdict = search(segments, among, :positions, order, count, edit ties)

  // The places that are left go to the lowest of the tied positions.
  var places = List.filled(ties.size, 0), places_left = verdict.place
  for index, part in ties {
    invariant places_left == verdict.left_for(index)
    invariant every done in 0..index {
      places[done] == verdict.left_for(done) - verdict.left_for(done + 1) and places[done] >= 0
    }

    places[index] = min(places_left, part.counts[verdict.cut.pattern])
    places_left -= places[index]
  }

  var bitmaps = List.filled(ties.size, Bitmap.of_blocks(0, []))
  parallel.each_index(ties.size, index => {
    invariant every done in 0..index { verdict.is_picked_by(done, bitmaps[done]) }

    bitmaps[index] = ties[index].pick(segments, index, verdict, places[index])
  })

  chosen = Mask.of_segments(among.size, bitmaps)
  proof picks_are_counted(verdict, chosen, among.size)
  proof picks_rank_first(verdict, chosen)
  chosen
}

// A segment's share of a selection: all that are ahead, and the lowest `places` of its ties.
fn Ties.pick(edit self, segments: [Planes], index: Int, verdict: Verdict, places: Int) -> Bitmap {
  proved require verdict.is_fair(), verdict.round.goal is :positions
  proved require identical(segments, verdict.round.segments),
    verdict.round.is_counted_in(index, self)
  proved require places == verdict.left_for(index) - verdict.left_for(index + 1), places >= 0
  claim verdict.is_picked_by(index, result)

  @follow(segments, index, verdict)
  proof places_are_shared(verdict, index, self)
  @promote_first(places)
  bitmap = Bitmap.of_blocks(segments[index].size, @ahead.take())
  @release()
  bitmap
}

// Whether a search is for the number in some place, or for all the positions up to that place.
type Goal = number | positions

// What a round found: the sought number has `pattern` in the two digits from `lowest` up. `best`
// is the pattern that ranks first there.
type Cut { lowest: Digits, pattern: Pattern, best: Pattern }

// `tied` positions pass the cut, and the sought one is in `place` among them, counting from 1.
// `number` has the sought number's digits so far, and zeros below them.
type Verdict { cut: Cut, tied: Int, place: Int, number: Int, round: ProofOnly<Round> }

fn Verdict.meets(self, goal: Goal) -> Bool {
  match goal {
    :number => @tied == 1
    :positions => @tied == @place
  }
}

// Looks for the number in the given place, which is from 1 to the mask's count. It leaves each
// segment's ties in `ties`, with the last cut still to be made.
fn search(
  segments: [Planes],
  among: Mask,
  goal: Goal,
  order: Order,
  place: Int,
  edit ties: List<Ties>,
) -> Verdict {
  proved require go_together(segments, among)
  proved require 1 <= place <= count_below(among.size, p => among.has(p))
  claim result.round.is_of(segments, among, goal, order), result.round.is_counted(ties)
  claim result.finds(place), result.has_number()
  claim result.cut.lowest == 0 or result.meets(goal)

  var shape = Shape.of(0)
  for segment in segments {
    invariant shape.digits <= int_digits

    shape = shape.widened(segment.shape)
  }

  highest = next_round(shape.depth())
  first: ProofOnly<Round> = proof_only(Round { segments, among, goal, order, span: Span.of(shape) })
  proof all_start_tied(first, shape)
  proof all_are_tied(first, among, among.size)
  ties = count_first_round(segments, among, goal, highest, first)
  var verdict = judge(ties, highest, best_pattern(shape, highest, order), place, 0, first)
  proof first_digits_are_read(shape, verdict.cut.pattern)
  verdict.number = shape.sign_extended(verdict.number)
  while verdict.cut.lowest > 0 and not verdict.meets(goal) {
    invariant verdict.round.is_of(segments, among, goal, order) and verdict.round.is_counted(ties)
    invariant verdict.finds(place) and verdict.has_number() and verdict.cut.lowest <= highest
    decreases verdict.cut.lowest

    spec last = verdict
    lowest = next_round(verdict.cut.lowest)
    round: ProofOnly<Round> = proof_only(verdict.kept().next())
    proof next_round_is_ranked(shape, order, verdict.kept().span)
    proof next_round_has_same_counts(verdict.kept(), among.size)
    count_next_round(segments, goal, verdict, edit ties)
    verdict =
      judge(ties, lowest, best_pattern(shape, lowest, order), verdict.place, verdict.number, round)
    proof next_digits_are_read(last.number, last.kept().span, verdict.cut.pattern)
  }

  verdict
}

fn count_first_round(
  segments: [Planes],
  among: Mask,
  goal: Goal,
  lowest: Digits,
  round: ProofOnly<Round>,
) -> List<Ties> {
  proved require round.is_of(segments, among, goal, round.order), round.span.lowest == lowest
  proved require round.ties_all(), round.span.is_narrow()
  claim round.is_counted(result)

  parallel.filled_by(segments.size, index => {
    var part = Ties.of(among.segments[index], goal)
    proof live_list_is_short(part.live, part.bitmap)
    part.count_patterns(segments[index], lowest)
    proof first_part_is_tracked(round, index, part)
    proof part_is_counted(round, index, part)
    part
  })
}

fn count_next_round(segments: [Planes], goal: Goal, verdict: Verdict, edit ties: [Ties]) {
  spec round = verdict.kept().next()
  proved require verdict.round.is_of(segments, verdict.round.among, goal, verdict.round.order)
  proved require verdict.round.is_counted(ties), verdict.is_fair(), verdict.cut.lowest > 0
  claim round.is_counted(ties)

  lowest = next_round(verdict.cut.lowest)
  ties.parallel_each((index, edit part) => {
    invariant every done in 0..index { round.is_counted_in(done, ties[done]) }

    part.follow(segments, index, verdict)
    proof live_list_is_short(part.live, part.bitmap)
    part.count_patterns(segments[index], lowest)
    proof next_round_has_same_ties(verdict.kept(), index, part)
    proof part_is_counted(round, index, part)
    if lowest == 0 and goal is :number { part.release() }
  })
}

// Makes a verdict's cut in one segment.
inline fn Ties.follow(edit self, segments: [Planes], index: Int, verdict: Verdict) {
  proved require verdict.is_fair(), verdict.round.is_tracked_by(index, self)
  proved require identical(segments, verdict.round.segments),
    @is_counted(segments[index], verdict.cut.lowest)
  claim verdict.kept().is_tracked_by(index, self), @count == (old @counts)[verdict.cut.pattern]

  @narrow(segments[index], verdict.cut)
  proof cut_is_tracked(verdict.round, verdict.cut, index, old self, self)
}

// The last round may read some digits again, which is harmless since the ties all agree on those.
inline fn next_round(lowest: Int) -> Digits { max(lowest - round_digits, 0) }

// A 1 makes a number larger, except in the sign and the digits that repeat it.
fn best_pattern(shape: Shape, lowest: Digits, order: Order) -> Pattern {
  require lowest <= shape.digits

  below_sign = (1 << min(shape.digits - lowest, round_digits)) - 1
  match order {
    :largest_first => below_sign
    :smallest_first => pattern_count - 1 - below_sign
  }
}

fn judge(
  ties: [Ties],
  lowest: Digits,
  best: Pattern,
  place: Int,
  number: Int,
  round: ProofOnly<Round>,
) -> Verdict {
  proved require round.is_counted(ties), round.span.lowest == lowest, lowest < 64
  proved require 1 <= place <= round.tied_below(round.among.size)
  proved require round.span.is_ranked_by(best, round.order)
  claim identical(result.round, round), result.cut.lowest == lowest
  claim result.finds(place + round.ahead_below(round.among.size))
  claim result.number == number | (result.cut.pattern <<% lowest)

  spec size = round.among.size
  var ahead = 0
  for step in 0..pattern_count {
    invariant ahead == round.in_first_steps(best, step, size) and ahead < place

    pattern = best ^ step
    proof step_is_xor(step, best)
    var tied = 0
    for index, part in ties {
      invariant tied == round.narrowed(pattern).tied_before(index)

      prove round.has_counts(index, part.counts)
      tied += part.counts[pattern]
    }

    if place <= ahead + tied {
      proof ties_have_numbers(round.narrowed(pattern), size)
      proof earlier_steps_are_ahead(round, best, step, size)
      return Verdict {
        cut: Cut { lowest, pattern, best },
        tied,
        place: place - ahead,
        number: number | (pattern <<% lowest),
        round,
      }
    }

    ahead += tied
  }

  proof all_steps_have_all_ties(round, best, size)
  panic("the place is at most the number of ties")
}

// A segment's positions that match the sought number in every digit so far.
type Ties {
  bitmap: List<Block>,

  // Every block that has a tied position is listed here, in order. The others are empty.
  live: List<u8>,

  // The positions that rank strictly ahead. A search that doesn't need them leaves this empty.
  ahead: List<Block>,

  // How many ties there are, and how many had each pattern in the latest round.
  count: Int,
  counts: [Int; pattern_count] = [0; pattern_count],
}

fn Ties.of(among: Bitmap, goal: Goal) -> Ties {
  claim result.is_sound(), result.bitmap == among.blocks
  claim goal is :number
    or (result.ahead.size == among.blocks.size and every block in result.ahead { block == zeros })

  var ties = Ties {
    bitmap: among.blocks,
    live: List.filled_by(among.blocks.size, at => u8(at)),
    ahead: List.filled(if goal is :positions { among.blocks.size } else { 0 }, zeros),
    count: among.count,
  }

  ties.drop_empty_blocks()
  ties
}

// Memory that a core frees for itself is still in its cache when it's next allocated.
fn Ties.release(edit self) { (@bitmap, @live) = ([], []) }

simd fn Ties.drop_empty_blocks(edit self) {
  proved require lists_blocks(@live, @bitmap)
  claim lists_blocks(@live, @bitmap), self == Ties { ..old self, live: @live }

  // Looking for them costs a pass, so it waits until many are likely to go.
  if @count >= @live.size { return }

  // A branch in this loop would be hard to predict.
  var kept = 0
  for index in 0..@live.size {
    invariant 0 <= kept <= index and @live[index..] == (old @live)[index..]
    invariant @live[..kept] == nonempty(old @live, @bitmap, index)

    at = @live[index]
    @live[kept] = at
    kept += Int(not is_zero(@bitmap[at]))
  }

  proof nonempty_is_enough(old @live, @bitmap, @live.size)
  @live.truncate(kept)
}

simd fn Ties.count_patterns(edit self, planes: Planes, lowest: Digits) {
  require @live.size <= segment_blocks
  proved require @is_sound(), @bitmap.size == planes.stack_count()
  claim @is_counted(planes, lowest), self == Ties { ..old self, counts: @counts }

  // These aren't an array, since the compiler would then keep their overflow guards.
  var with_01 = no_bits, with_10 = no_bits, with_11 = no_bits
  for index, at in @live {
    spec end = block_after(@live, index) * block_bits

    invariant with_01.sum() == with_pattern(@bitmap, planes, lowest, 1, end)
    invariant with_10.sum() == with_pattern(@bitmap, planes, lowest, 2, end)
    invariant with_11.sum() == with_pattern(@bitmap, planes, lowest, 3, end)

    digits = digits_from(planes, at, lowest)
    (low, high) = split(@bitmap[at], digits[1])
    (_, is_01) = split(low, digits[0])
    (is_10, is_11) = split(high, digits[0])
    proof live_block_is_counted(self, planes, lowest, 1, index, is_01)
    proof live_block_is_counted(self, planes, lowest, 2, index, is_10)
    proof live_block_is_counted(self, planes, lowest, 3, index, is_11)
    add_set_bits(edit with_01, is_01)
    add_set_bits(edit with_10, is_10)
    add_set_bits(edit with_11, is_11)
  }

  proof all_are_counted(self, planes, lowest)
  proof patterns_add_up(@bitmap, planes, lowest, @bitmap.size * block_bits)
  @counts = [0, total(with_01), total(with_10), total(with_11)]
  @counts[0] = @count - @counts.sum()
}

// The tied positions whose digit is 0, and those whose digit is 1.
inline fn split(tied: Block, digit: Block) -> (Block, Block) {
  claim every lane in 0..block_bits {
    has_lane(result.0, lane) == (has_lane(tied, lane) and not has_lane(digit, lane))
      and has_lane(result.1, lane) == (has_lane(tied, lane) and has_lane(digit, lane))
  }

  (first_only(tied, digit), both(tied, digit))
}

// Keeps the ties that have the cut's pattern.
simd fn Ties.narrow(edit self, planes: Planes, cut: Cut) {
  proved require @is_sound(), @bitmap.size == planes.stack_count(), @is_counted(planes, cut.lowest)
  claim @is_sound(), @count == (old @counts)[cut.pattern]
  claim @is_cut_from(old self, planes, cut, @bitmap.size)

  if @counts[cut.pattern] == @count {
    proof all_pass_the_cut(self, planes, cut)
    return
  }

  @count = @counts[cut.pattern]
  for index, at in @live {
    invariant @is_cut_from(old self, planes, cut, block_after(@live, index))

    (tied, ahead) = cut_block(@bitmap[at], digits_from(planes, at, cut.lowest), cut)
    @bitmap[at] = tied
    if edit @ahead.get(at) is some(block) { block = either(block, ahead) }
  }

  proof cut_is_done(old self, self, planes, cut)
  @drop_empty_blocks()
}

// The tied positions that have the cut's pattern, and those whose pattern ranks ahead of it.
inline fn cut_block(block: Block, digits: [Block; round_digits], cut: Cut) -> (Block, Block) {
  claim every lane in 0..block_bits {
    has_lane(result.0, lane) == (has_lane(block, lane) and pattern_in(digits, lane) == cut.pattern)
      and has_lane(result.1, lane)
        == (has_lane(block, lane) and cut.is_beaten_by(pattern_in(digits, lane)))
  }

  proof higher_digit_decides(cut)
  (tied_above, ahead_above) = cut_digit(block, digits[1], cut, 1)
  (tied, ahead) = cut_digit(tied_above, digits[0], cut, 0)
  (tied, either(ahead_above, ahead))
}

// The same, by one digit of the pattern.
inline fn cut_digit(block: Block, bits: Block, cut: Cut, digit: Size) -> (Block, Block) {
  require digit < round_digits
  claim every lane in 0..block_bits {
    matches = has_lane(bits, lane) == has_bit(u64(cut.pattern), digit)
    has_lane(result.0, lane) == (has_lane(block, lane) and matches)
      and has_lane(result.1, lane)
        == (has_lane(block, lane) and not matches and has_bit(u64(cut.pattern ^ cut.best), digit))
  }

  wanted = spread((cut.pattern >> digit) & 1 == 1)
  can_be_beaten = spread(((cut.pattern ^ cut.best) >> digit) & 1 == 1)
  var tied = block, ahead = zeros
  for word in 0..block_words {
    leaving = tied[word] & (bits[word] ^ wanted)
    ahead[word] = leaving & can_be_beaten
    tied[word] ^= leaving
  }

  (tied, ahead)
}

// A round uses so little of each stack that it prefetches eight stacks ahead.
inline fn digits_from(planes: Planes, at: BlockCount, lowest: Digits) -> [Block; round_digits] {
  proved require at < planes.stack_count()
  claim every lane in 0..block_bits {
    pattern_in(result, lane) == pattern_of(planes.numbers(at).lanes[lane], lowest)
  }

  lookahead = 8 * planes.shape.depth()
  stack = planes.stack(at)
  var digits = [zeros; round_digits]
  for digit in 0..round_digits {
    index = min(lowest + digit, planes.shape.digits)
    if index < stack.size { digits[digit] = stream_in(stack, index, lookahead) }
  }

  prove is_digit_of(digits[0], planes.numbers(at), lowest) by {
    digit_is_stored(planes, at, lowest)
  }

  prove is_digit_of(digits[1], planes.numbers(at), lowest + 1) by {
    digit_is_stored(planes, at, lowest + 1)
  }

  digits
}

fn Ties.first_position(self) -> Int {
  proved require @is_sound(), @count > 0
  claim has_position(@bitmap, result)

  for at in @live {
    if first_lane(@bitmap[at]) is some(lane) { return at * block_bits + lane }
  }

  panic("the rank is less than the mask's count, so some position has it")
}

// Adds the lowest `count` of the tied positions to those that are ahead.
simd fn Ties.promote_first(edit self, count: Int) {
  spec promotion = Promotion { tied: old @bitmap, before: old @ahead, count }
  proved require @is_sound(), @ahead.size == @bitmap.size, count >= 0
  claim promotion.reaches(@ahead, @bitmap.size * block_bits)

  var places_left = count
  for index, at in @live {
    spec end = block_after(@live, index) * block_bits

    invariant promotion.reaches(@ahead, end) and places_left == promotion.left_at(end)

    if places_left == 0 { return }

    proof promotion_skips_gap(promotion, @live, @ahead, index)
    for word in 0..block_words {
      spec first = at * block_bits + word * 64

      invariant promotion.reaches(@ahead, first) and places_left == promotion.left_at(first)

      spec before = @ahead
      taken = lowest_set_bits(@bitmap[at][word], places_left)
      @ahead[at][word] |= taken
      proof word_is_promoted(promotion, before, @ahead, at, word, taken)
      places_left -= taken.count_ones()
    }
  }
}

// Keeps at most `count` of a word's set bits.
inline fn lowest_set_bits(word: u64, count: Int) -> u64 {
  proved require count >= 0
  claim keeps_lowest(word, count, result)

  if word.count_ones() <= count {
    proof keeps_every_bit(word, count)
    return word
  }

  var higher = word
  for cleared in 0..count {
    invariant drops_lowest(word, cleared, higher)

    proof drops_one_more(word, cleared, higher)
    higher = masks.clear_first_set_bit(higher)
  }

  word ^ higher
}
