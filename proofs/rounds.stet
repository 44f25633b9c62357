// What a search knows after each round, across all of its segments.
part of selecting

// A search, and the numbers that are still tied in it.
spec data Round { segments: List<Planes>, among: Mask, goal: Goal, order: Order, span: Span }

spec fn Round.is_of(self, segments: [Planes], among: Mask, goal: Goal, order: Order) -> Bool {
  identical(@segments, segments)
    and identical(@among, among)
    and @goal == goal
    and @order == order
    and @is_valid()
}

spec fn Round.is_valid(self) -> Bool { go_together(@segments, @among) }
spec fn Round.has_segment(self, index: Int) -> Bool { @is_valid() and 0 <= index < @segments.size }

spec fn Round.narrowed(self, pattern: Int) -> Round {
  Round { ..self, span: @span.narrowed(pattern) }
}

spec fn Round.next(self) -> Round { Round { ..self, span: @span.next() } }
spec fn Round.is_chosen(self, p: Int) -> Bool { 0 <= p < @among.size and @among.has(p) }

spec fn Round.is_tied(self, p: Int) -> Bool { @is_chosen(p) and @span.has(number_of(@segments, p)) }

spec fn Round.is_ahead(self, p: Int) -> Bool {
  @is_chosen(p) and is_ahead_of(number_of(@segments, p), @span, @order)
}

spec fn Round.tied_below(self, end: Int) -> Int { count_below(end, p => @is_tied(p)) }
spec fn Round.ahead_below(self, end: Int) -> Int { count_below(end, p => @is_ahead(p)) }

// The same three, for a position within a segment.
spec fn Round.is_chosen_in(self, index: Int, p: Int) -> Bool {
  0 <= index < min(@segments.size, @among.segments.size)
    and has_position(@among.segments[index].blocks, p)
}

spec fn Round.is_tied_in(self, index: Int, p: Int) -> Bool {
  @is_chosen_in(index, p) and @span.has(@segments[index].number(p))
}

spec fn Round.is_ahead_in(self, index: Int, p: Int) -> Bool {
  @is_chosen_in(index, p) and is_ahead_of(@segments[index].number(p), @span, @order)
}

spec fn Round.tied_before(self, index: Int) -> Int {
  @tied_below(min(index * segment_bits, @among.size))
}

spec fn Round.ties_all(self) -> Bool {
  every segment in @segments {
    every p in 0..segment.padded_size() { @span.has(segment.number(p)) }
  }
}

// Whether a segment's bitmaps have just the positions that are tied, and just those that are ahead.
spec fn Round.is_tracked_by(self, index: Int, part: Ties) -> Bool {
  size = part.bitmap.size * block_bits
  @has_segment(index)
    and part.is_sound()
    and part.bitmap.size == @segments[index].stack_count()
    and (every p in 0..size { has_position(part.bitmap, p) == @is_tied_in(index, p) })
    and (@goal is :number or part.ahead.size == part.bitmap.size)
    and (@goal is :number
      or every p in 0..size { has_position(part.ahead, p) == @is_ahead_in(index, p) })
}

// A search for a number may free its bitmaps in the last round, and keep just the counts.
spec fn Round.is_counted_in(self, index: Int, part: Ties) -> Bool {
  @has_counts(index, part.counts)
    and ((@span.lowest == 0 and @goal is :number)
      or (@is_tracked_by(index, part) and part.is_counted(@segments[index], @span.lowest)))
}

spec fn Round.has_counts(self, index: Int, counts: [Int; pattern_count]) -> Bool {
  every pattern in 0..pattern_count {
    counts[pattern]
      == @narrowed(pattern).tied_before(index + 1) - @narrowed(pattern).tied_before(index)
  }
}

spec fn Round.is_counted(self, ties: [Ties]) -> Bool {
  @is_valid()
    and ties.size == @segments.size
    and every index, part in ties { @is_counted_in(index, part) }
}

spec fn Verdict.kept(self) -> Round { @round.narrowed(@cut.pattern) }

spec fn Round.allows(self, cut: Cut) -> Bool {
  kept = @span.narrowed(cut.pattern)
  @span.lowest == cut.lowest and @span.is_ranked_by(cut.best, @order) and kept.low == kept.high
}

spec fn Verdict.is_fair(self) -> Bool { @round.allows(@cut) }

// Whether the number in this place of the whole mask passes the cut.
spec fn Verdict.finds(self, place: Int) -> Bool {
  size = @round.among.size
  @is_fair()
    and @tied == @kept().tied_below(size)
    and 1 <= @place <= @tied
    and @kept().ahead_below(size) + @place == place
}

spec fn Verdict.has_number(self) -> Bool { @kept().span.starts_at(@number) }

// The places that are left for the ties in this segment and later ones.
spec fn Verdict.left_for(self, index: Int) -> Int { max(@place - @kept().tied_before(index), 0) }

proof fn position_agrees(round: Round, index: Int, p: Int) {
  spec position = index * segment_bits + p

  require round.has_segment(index), 0 <= p
  require p < round.segments[index].size or round.is_chosen_in(index, p)

  claim p < round.segments[index].size, position < round.among.size
  claim number_of(round.segments, position) == round.segments[index].number(p)
  claim round.is_tied(position) == round.is_tied_in(index, p)
  claim round.is_ahead(position) == round.is_ahead_in(index, p)
}

proof fn ties_are_counted(round: Round, index: Int, end: Int, is_tied: fn(Int) -> Bool) {
  require round.has_segment(index), 0 <= end <= round.segments[index].size
  require every p in 0..end { is_tied(p) == round.is_tied_in(index, p) }
  claim round.tied_below(index * segment_bits + end)
    == round.tied_before(index) + count_below(end, is_tied)

  if end > 0 { ties_are_counted(round, index, end - 1, is_tied) }
}

proof fn pattern_is_counted(round: Round, index: Int, part: Ties, pattern: Int) {
  spec kept = round.narrowed(pattern)

  require round.span.is_narrow(), round.is_tracked_by(index, part), 0 <= pattern < pattern_count
  require part.is_counted(round.segments[index], round.span.lowest)

  claim part.counts[pattern] == kept.tied_before(index + 1) - kept.tied_before(index)

  (bitmap, planes, lowest) = (part.bitmap, round.segments[index], round.span.lowest)
  prove every p in 0..planes.padded_size() {
    has_pattern(bitmap, planes, lowest, pattern, p) == kept.is_tied_in(index, p)
  }

  ties_are_counted(kept, index, planes.size, p => has_pattern(bitmap, planes, lowest, pattern, p))
  count_stays(
    planes.size,
    planes.padded_size(),
    p => has_pattern(bitmap, planes, lowest, pattern, p),
  )
}

proof fn part_is_counted(round: Round, index: Int, part: Ties) {
  require round.span.is_narrow(), round.is_tracked_by(index, part)
  require part.is_counted(round.segments[index], round.span.lowest)
  claim round.has_counts(index, part.counts), round.is_counted_in(index, part)

  prove every pattern in 0..pattern_count {
    part.counts[pattern]
      == round.narrowed(pattern).tied_before(index + 1) - round.narrowed(pattern).tied_before(index)
  } by {
    pattern_is_counted(round, index, part, pattern)
  }
}

proof fn counts_add_up(round: Round, ties: [Ties], pattern: Int, end: Int) {
  require round.is_counted(ties), 0 <= pattern < pattern_count, 0 <= end <= ties.size
  claim ties[..end].sum(part => part.counts[pattern]) == round.narrowed(pattern).tied_before(end)

  if end > 0 { counts_add_up(round, ties, pattern, end - 1) }
}

proof fn all_start_tied(round: Round, shape: Shape) {
  require round.is_valid(), round.span == Span.of(shape)
  require every segment in round.segments { shape.covers(segment.shape) }
  claim round.ties_all(), round.ahead_below(round.among.size) == 0

  prove every segment in round.segments {
    every p in 0..segment.padded_size() { round.span.has(segment.number(p)) }
  } by {
    wider_fits_all(segment, shape)
    upper_step(segment.number(p), round.span.lowest)
  }
}

proof fn all_are_tied(round: Round, among: Mask, end: Int) {
  require round.is_valid(), round.ties_all(), identical(round.among, among), end <= among.size
  claim round.tied_below(end) == count_below(end, p => among.has(p))

  if end > 0 { all_are_tied(round, among, end - 1) }
}

proof fn first_part_is_tracked(round: Round, index: Int, part: Ties) {
  require round.has_segment(index), round.ties_all(), part.is_sound()
  require part.bitmap == round.among.segments[index].blocks
  require round.goal is :number
    or (part.ahead.size == part.bitmap.size and every block in part.ahead { block == zeros })
  claim round.is_tracked_by(index, part)
}

proof fn next_round_has_same_ties(round: Round, index: Int, part: Ties) {
  require round.span.lowest > 0, round.is_tracked_by(index, part)
  claim round.next().is_tracked_by(index, part)

  prove every p in 0..part.bitmap.size * block_bits {
    round.next().is_tied_in(index, p) == round.is_tied_in(index, p)
      and round.next().is_ahead_in(index, p) == round.is_ahead_in(index, p)
  }
}

proof fn next_round_has_same_counts(round: Round, end: Int) {
  require round.span.lowest > 0
  claim round.next().ahead_below(end) == round.ahead_below(end)
  claim round.next().tied_below(end) == round.tied_below(end)

  if end > 0 {
    next_round_has_same_counts(round, end - 1)
    next_span_is_the_same(round.span, number_of(round.segments, end - 1), round.order)
  }
}

proof fn cut_is_tracked(round: Round, cut: Cut, index: Int, before: Ties, after: Ties) {
  spec kept = round.narrowed(cut.pattern)

  require round.allows(cut), round.is_tracked_by(index, before), after.is_sound()
  require after.is_cut_from(before, round.segments[index], cut, after.bitmap.size)

  claim kept.is_tracked_by(index, after)

  planes = round.segments[index]
  prove every p in 0..after.bitmap.size * block_bits {
    has_position(after.bitmap, p) == kept.is_tied_in(index, p)
      and (round.goal is :number or has_position(after.ahead, p) == kept.is_ahead_in(index, p))
  } by {
    prove after.has_cut_block(before, planes, cut, p / block_bits)
    pattern_narrows(round.span, cut.pattern, planes.number(p))
    earlier_pattern_is_ahead(round.span, cut.pattern, cut.best, round.order, planes.number(p))
    step_is_xor(cut.pattern, cut.best)
    step_is_xor(pattern_of(planes.number(p), cut.lowest), cut.best)
  }
}

// How many ties below position `end` have one of the patterns that `judge` comes to first.
spec fn Round.in_first_steps(self, best: Int, steps: Int, end: Int) -> Int {
  if steps <= 0 { return 0 }
  @in_first_steps(best, steps - 1, end) + @narrowed(step_of(steps - 1, best)).tied_below(end)
}

proof fn first_steps_grow(round: Round, best: Int, steps: Int, p: Int) {
  spec number = number_of(round.segments, p)
  spec is_early = round.is_tied(p) and step_of(pattern_of(number, round.span.lowest), best) < steps

  require round.span.is_narrow(), 0 <= best < pattern_count, 0 <= steps <= pattern_count, p >= 0

  claim round.in_first_steps(best, steps, 0) == 0
  claim round.in_first_steps(best, steps, p + 1)
    == round.in_first_steps(best, steps, p) + Int(is_early)

  if steps > 0 {
    first_steps_grow(round, best, steps - 1, p)
    pattern_narrows(round.span, step_of(steps - 1, best), number)
    step_is_xor(pattern_of(number, round.span.lowest), best)
  }
}

proof fn all_steps_have_all_ties(round: Round, best: Int, end: Int) {
  require round.span.is_narrow(), 0 <= best < pattern_count, end >= 0
  claim round.in_first_steps(best, pattern_count, end) == round.tied_below(end)

  first_steps_grow(round, best, pattern_count, max(end - 1, 0))
  if end > 0 { all_steps_have_all_ties(round, best, end - 1) }
}

proof fn earlier_steps_are_ahead(round: Round, best: Int, step: Int, end: Int) {
  spec kept = round.narrowed(step_of(step, best))

  require round.span.is_ranked_by(best, round.order), 0 <= step < pattern_count, end >= 0
  require kept.span.low == kept.span.high

  claim kept.ahead_below(end) == round.ahead_below(end) + round.in_first_steps(best, step, end)

  step_is_xor(step, best)
  first_steps_grow(round, best, step, max(end - 1, 0))
  if end > 0 {
    earlier_steps_are_ahead(round, best, step, end - 1)
    earlier_pattern_is_ahead(
      round.span,
      step_of(step, best),
      best,
      round.order,
      number_of(round.segments, end - 1),
    )
  }
}

proof fn ties_have_numbers(round: Round, end: Int) {
  require round.tied_below(end) > 0
  claim round.span.low <= round.span.high
}

// Once every digit is read, the ties all have the same number.
proof fn last_round_ranks(round: Round, value: Int, end: Int) {
  spec among = round.among
  spec segments = round.segments

  require round.order is :smallest_first,
    round.span == Span { lowest: 0, low: value, high: value },
    end <= among.size

  claim count_below(end, p => among.has(p) and number_of(segments, p) < value)
    == round.ahead_below(end)
  claim count_below(end, p => among.has(p) and number_of(segments, p) <= value)
    == round.ahead_below(end) + round.tied_below(end)

  if end > 0 { last_round_ranks(round, value, end - 1) }
}

// A tied position comes after all that are ahead, and before all that are neither ahead nor tied.
proof fn one_tie_ranks(round: Round, position: Int, value: Int, end: Int) {
  spec among = round.among
  spec segments = round.segments

  require value == number_of(segments, position)
  require round.order is :smallest_first,
    round.span.lowest >= 0,
    round.is_tied(position),
    end <= among.size

  claim count_below(end, p => among.has(p) and number_of(segments, p) < value)
    <= round.ahead_below(end) + round.tied_below(end) - Int(position < end)
  claim count_below(end, p => among.has(p) and number_of(segments, p) <= value)
    >= round.ahead_below(end) + Int(position < end)

  if end > 0 {
    one_tie_ranks(round, position, value, end - 1)
    upper_decides(number_of(segments, end - 1), value, 0, round.span.lowest)
  }
}
