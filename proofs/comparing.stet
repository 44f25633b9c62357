part of comparing

// -1, 0 or 1, as a lane's left side is less, tied or greater.
spec fn Standing.sign(self, lane: Int) -> Int {
  if has_lane(@tied, lane) { 0 } else if has_lane(@greater, lane) { 1 } else { -1 }
}

// The numbers that one block compares.
spec type Sides { left: Numbers, right: Numbers }

inline fn beside_number(left: Planes, right: Int, at: Int) -> ProofOnly<Sides> {
  proof_only(Sides { left: left.numbers(at), right: in_every_lane(right) })
}

inline fn beside_planes(left: Planes, right: Planes, at: Int) -> ProofOnly<Sides> {
  proof_only(Sides { left: left.numbers(at), right: right.numbers(at) })
}

// How a lane's numbers compare, leaving out their digits below `lowest`.
spec fn Sides.sign(self, lane: Int, lowest: Int) -> Int {
  require 0 <= lane < block_bits

  (left, right) = (upper(@left.lanes[lane], lowest), upper(@right.lanes[lane], lowest))
  if left == right { 0 } else if left > right { 1 } else { -1 }
}

spec fn Sides.are_ordered(self, standing: Standing, lowest: Int) -> Bool {
  every lane in 0..block_bits { standing.sign(lane) == @sign(lane, lowest) }
}

// A run only has to be right where the digits above it are tied.
spec fn Sides.run_gives(self, run: Standing, start: Int, end: Int) -> Bool {
  every lane in 0..block_bits {
    @sign(lane, end) != 0 or run.sign(lane) == @sign(lane, start)
  }
}

spec fn Sides.have_digits(self, left: Block, right: Block, digit: Int) -> Bool {
  is_digit_of(left, @left, digit) and is_digit_of(right, @right, digit)
}

proof fn run_rises(sides: Sides, run: Standing, left: Block, right: Block, start: Int, digit: Int) {
  require 0 <= start <= digit,
    sides.run_gives(run, start, digit),
    sides.have_digits(left, right, digit)

  spec higher = run.overruled_by(left, right)
  claim sides.run_gives(higher, start, digit + 1)

  prove every lane in 0..block_bits {
    sides.sign(lane, digit + 1) != 0 or higher.sign(lane) == sides.sign(lane, start)
  } by {
    upper_decides(sides.left.lanes[lane], sides.right.lanes[lane], start, digit)
  }
}

proof fn run_breaks_ties(sides: Sides, standing: Standing, run: Standing, start: Int, end: Int) {
  require 0 <= start <= end, sides.are_ordered(standing, end), sides.run_gives(run, start, end)
  claim sides.are_ordered(standing.then(run), start)

  prove every lane in 0..block_bits {
    standing.then(run).sign(lane) == sides.sign(lane, start)
  } by {
    upper_decides(sides.left.lanes[lane], sides.right.lanes[lane], start, end)
  }
}

proof fn standing_is_final(sides: Sides, standing: Standing, lowest: Int) {
  require 0 <= lowest, sides.are_ordered(standing, lowest)
  claim if every word in 0..block_words { standing.tied[word] == 0 } {
    sides.are_ordered(standing, 0)
  }

  prove every lane in 0..block_bits {
    standing.sign(lane) == 0 or standing.sign(lane) == sides.sign(lane, 0)
  } by {
    upper_decides(sides.left.lanes[lane], sides.right.lanes[lane], 0, lowest)
  }
}

proof fn limit_is_spread(limit: Int) {
  require is_int(limit)
  claim is_sign_of([spread(limit < 0); block_words], in_every_lane(limit))
  claim every digit in 0..64 {
    is_digit_of([spread((limit >> digit) & 1 == 1); block_words], in_every_lane(limit), digit)
  } by {
    upper_is_shift(limit, digit)
  }
}

// A limit that the shape can't hold lies beyond all of the numbers, on the side of its sign.
proof fn misfit_is_beyond(planes: Planes, limit: Int) {
  require not planes.shape.fits(limit)
  claim every p in 0..planes.padded_size() {
    if limit < 0 { planes.number(p) > limit } else { planes.number(p) < limit }
  } by {
    is_stored(planes, p)
    upper_decides(planes.number(p), limit, 0, planes.shape.digits)
  }
}
