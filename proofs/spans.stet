// The numbers that are still tied in a search, and how each round narrows them down.
part of selecting

// The numbers that lie from `low` to `high` once their digits below `lowest` are left out.
spec data Span { lowest: Int, low: Int, high: Int }

spec fn Span.has(self, number: Int) -> Bool { @low <= upper(number, @lowest) <= @high }

// Whether a number ranks ahead of all those in the span.
spec fn is_ahead_of(number: Int, span: Span, order: Order) -> Bool {
  match order {
    :smallest_first => upper(number, span.lowest) < span.low
    :largest_first => upper(number, span.lowest) > span.high
  }
}

// The first round has all that the shape holds.
spec fn Span.of(shape: Shape) -> Span {
  lowest = max(shape.depth() - round_digits, 0)
  high = if shape.digits - lowest == 2 { 3 } else { shape.digits - lowest }
  Span { lowest, low: if shape.has_sign { -1 - high } else { 0 }, high }
}

// Whether two digits are enough to tell its values apart.
spec fn Span.is_narrow(self) -> Bool { @lowest >= 0 and @low <= @high < @low + pattern_count }

// Its one value that has a pattern. If it has none, the result is empty.
spec fn Span.narrowed(self, pattern: Int) -> Span {
  value = @low + (pattern - @low).floor_mod(pattern_count)
  Span { lowest: @lowest, low: value, high: min(value, @high) }
}

// The same numbers, as the next round sees them.
spec fn Span.next(self) -> Span {
  if @lowest == 1 {
    return Span { lowest: 0, low: @low * 2, high: @high * 2 + 1 }
  }

  Span { lowest: @lowest - 2, low: @low * 4, high: @high * 4 + 3 }
}

// The step at which `judge` comes to a pattern.
spec fn step_of(pattern: Int, best: Int) -> Int {
  claim 0 <= result < pattern_count

  Int(pattern.floor_mod(2) != best.floor_mod(2)) + 2 * Int((pattern >= 2) != (best >= 2))
}

proof fn step_is_xor(pattern: Int, best: Int) {
  require 0 <= pattern < pattern_count, 0 <= best < pattern_count
  claim step_of(pattern, best) == pattern ^ best, step_of(pattern, best) == best ^ pattern
  claim step_of(step_of(pattern, best), best) == pattern
}

// Whether `judge` comes to its values in the order of their rank.
spec fn Span.is_ranked_by(self, best: Int, order: Order) -> Bool {
  @is_narrow() and 0 <= best < pattern_count and every a in @low..=@high {
    every b in @low..=@high { is_in_step(a, b, best, order) }
  }
}

spec fn is_in_step(a: Int, b: Int, best: Int, order: Order) -> Bool {
  order.prefers(a, b)
    == (step_of(a.floor_mod(pattern_count), best) < step_of(b.floor_mod(pattern_count), best))
}

proof fn next_round_is_ranked(shape: Shape, order: Order, span: Span) {
  require span.low == span.high, 0 < span.lowest <= shape.depth() - round_digits
  claim span.next().is_ranked_by(best_pattern(shape, span.next().lowest, order), order)
}

proof fn next_span_is_the_same(span: Span, number: Int, order: Order) {
  require span.lowest > 0
  claim span.next().has(number) == span.has(number)
  claim is_ahead_of(number, span.next(), order) == is_ahead_of(number, span, order)
}

proof fn pattern_is_remainder(number: Int, lowest: Int) {
  require lowest >= 0
  claim pattern_of(number, lowest) == upper(number, lowest).floor_mod(pattern_count)
}

proof fn pattern_narrows(span: Span, pattern: Int, number: Int) {
  require span.is_narrow(), 0 <= pattern < pattern_count
  claim span.narrowed(pattern).has(number)
    == (span.has(number) and pattern_of(number, span.lowest) == pattern)

  pattern_is_remainder(number, span.lowest)
}

proof fn earlier_pattern_is_ahead(span: Span, pattern: Int, best: Int, order: Order, number: Int) {
  spec kept = span.narrowed(pattern)
  spec is_earlier = step_of(pattern_of(number, span.lowest), best) < step_of(pattern, best)

  require span.is_ranked_by(best, order), 0 <= pattern < pattern_count, kept.low == kept.high

  claim is_ahead_of(number, kept, order)
    == (is_ahead_of(number, span, order) or (span.has(number) and is_earlier))

  pattern_is_remainder(number, span.lowest)
  prove kept.low.floor_mod(pattern_count) == pattern
}

// Whether an Int is the span's lowest number.
spec fn Span.starts_at(self, number: Int) -> Bool {
  is_int(number)
    and 0 <= @lowest < 64
    and number >> @lowest == @low
    and (number >> @lowest) <<% @lowest == number
}

proof fn first_digits_are_read(shape: Shape, pattern: Int) {
  spec kept = Span.of(shape).narrowed(pattern)

  require shape.digits <= int_digits, 0 <= pattern < pattern_count, kept.low == kept.high

  claim kept.starts_at(shape.sign_extended(pattern <<% kept.lowest))
}

proof fn next_digits_are_read(number: Int, span: Span, pattern: Int) {
  spec kept = span.next().narrowed(pattern)

  require span.starts_at(number), span.low == span.high, span.lowest > 0
  require 0 <= pattern < pattern_count, kept.low == kept.high

  claim kept.starts_at(number | (pattern <<% kept.lowest))

  if span.lowest > 1 { two_digits_are_added(number, kept.lowest, pattern) }
}

proof fn two_digits_are_added(number: Int, lowest: Int, pattern: Int) {
  require is_int(number), 0 <= lowest < 62, 0 <= pattern < pattern_count
  require (number >> (lowest + 2)) <<% (lowest + 2) == number

  spec next = number | (pattern <<% lowest)
  claim next >> lowest == 4 * (number >> (lowest + 2)) + pattern by bits
  claim (next >> lowest) <<% lowest == next by bits
}
