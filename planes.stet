// Numbers in two's complement, with a bitmap for each digit. The sign's plane stands for every
// digit above it too, and isn't stored while it's all zeros.
//
// The bitmaps are interleaved in memory. A *stack* is one block of each, for the same positions,
// with the lowest digit first. So a hot loop reads memory in order and keeps its carries in
// registers, and the bits of one number lie close together.

part proofs/planes

import masks
import ./blocks {
  Block, BlockCount, Lookahead, SegmentSize, blend_word, block_bits, blocks_for, differing,
  first_lane, has_lane, is_zero, prefetch_blocks, segment_bits, spread, zeros,
}
import ./proofs/digits {
  ends_below, has_digit, ints_have_63_digits, is_int, is_significant, sign_repeats, upper,
  upper_is_shift,
}
import ./proofs/numbers { Numbers, all_end_below, has_appended, is_digit_of, is_sign_of }

// The number of digits below an Int's sign. A sum that overflows has one more.
pub const int_digits = 63

pub type Digits = Int where 0 <= it <= int_digits + 1

// Which planes are stored. `digits` doesn't count the sign.
pub data Shape { digits: Digits, has_sign: Bool }

// The number of blocks in a stack.
pub inline fn Shape.depth(self) -> Int { @digits + Int(@has_sign) }

// The smallest shape that holds a number.
pub inline fn Shape.of(value: Int) -> Shape {
  claim -1 <= value >> result.digits <= 0
  claim result.digits == 0 or not (-1 <= value >> (result.digits - 1) <= 0)

  Shape { digits: significant_bits(value).bit_width(), has_sign: value < 0 }
}

// A bit is set for each digit that differs from the sign.
pub inline fn significant_bits(value: Int) -> u64 { u64(value ^ (value >> 63)) }

pub inline fn Shape.holds(self, value: Int) -> Bool { @widened(Shape.of(value)) == self }

// Whether this shape has every plane that the other has.
pub spec fn Shape.covers(self, other: Shape) -> Bool {
  @digits >= other.digits and (@has_sign or not other.has_sign)
}

// The smallest shape that holds all that either of the two does.
pub inline fn Shape.widened(self, other: Shape) -> Shape {
  Shape { digits: max(@digits, other.digits), has_sign: @has_sign | other.has_sign }
}

// A stack's block for any digit, including those that only repeat the sign.
pub inline fn Shape.digit_in(self, stack: [Block], digit: Size) -> Block {
  claim every lane in 0..block_bits { has_lane(result, lane) == @bit_in(stack, digit, lane) }

  index = min(digit, @digits)
  if index < stack.size { stack[index] } else { zeros }
}

pub inline fn Shape.sign_in(self, stack: [Block]) -> Block { @digit_in(stack, @digits) }

// Like `holds`, for a number of any size.
pub spec fn Shape.fits(self, number: Int) -> Bool {
  ends_below(number, @digits) and (@has_sign or number >= 0)
}

// One lane of `digit_in`.
pub spec fn Shape.bit_in(self, stack: [Block], digit: Int, lane: Int) -> Bool {
  index = min(digit, @digits)
  0 <= index < stack.size and has_lane(stack[index], lane)
}

// The number that a lane of a stack spells, leaving out its digits below `lowest`.
pub spec fn Shape.read(self, stack: [Block], lane: Int, lowest: Int) -> Int {
  decreases @digits - lowest

  bit = Int(@bit_in(stack, lowest, lane))
  if lowest >= @digits { -bit } else { 2 * @read(stack, lane, lowest + 1) + bit }
}

pub spec fn Shape.number_in(self, stack: [Block], lane: Int) -> Int {
  opaque
  @read(stack, lane, 0)
}

pub spec fn Shape.stack_of(self, blocks: [Block], at: Int) -> [Block] {
  opaque
  start = at * @depth()
  if 0 <= start and start + @depth() <= blocks.size { blocks[start..start + @depth()] } else { [] }
}

pub spec fn Shape.number_at(self, blocks: [Block], position: Int) -> Int {
  @number_in(@stack_of(blocks, position / block_bits), position % block_bits)
}

// Copies the sign into the digits above it, by shifting up and back.
pub inline fn Shape.sign_extended(self, bits: Int) -> Int {
  require @digits <= int_digits

  unused = int_digits - @digits
  (bits <<% unused) >> unused
}

// One segment of a vector. Its stacks cover its size, and the bits past its last position are zero.
pub type Planes {
  pub readonly size: SegmentSize,
  pub readonly shape: Shape,
  pub readonly blocks: List<Block>,
}
  claim @blocks.size == blocks_for(@size) * @shape.depth()
  claim every p in @size..blocks_for(@size) * block_bits { @shape.number_at(@blocks, p) == 0 }

pub spec fn Planes.number(self, position: Int) -> Int { @shape.number_at(@blocks, position) }

// The number at a position of a whole vector.
pub spec fn number_of(segments: [Planes], position: Int) -> Int {
  if not (0 <= position < segments.size * segment_bits) { return 0 }
  segments[position / segment_bits].number(position % segment_bits)
}

// Whether the shape is the smallest that holds the numbers. A helper may see one that isn't, so
// it's Vector that claims this.
pub spec fn Planes.is_trimmed(self) -> Bool {
  (@shape.digits == 0 or @needs_digit(@shape.digits - 1)) and (not @shape.has_sign or @needs_sign())
}

pub spec fn Planes.needs_digit(self, digit: Int) -> Bool {
  any p in 0..@size { is_significant(@number(p), digit) }
}

pub spec fn Planes.needs_sign(self) -> Bool {
  any p in 0..@size { @number(p) < 0 }
}

pub fn Planes.empty() -> Planes { Planes { size: 0, shape: Shape.of(0), blocks: [] } }

// The shape may be larger than the numbers need.
pub fn Planes.of_stacks(size: SegmentSize, shape: Shape, take blocks: List<Block>) -> Planes {
  require blocks.size == blocks_for(size) * shape.depth()
  proved require every p in size..blocks_for(size) * block_bits { shape.number_at(blocks, p) == 0 }
  claim result.size == size
  claim shape.covers(result.shape), result.is_trimmed()
  claim every p in 0..result.padded_size() { result.number(p) == shape.number_at(old blocks, p) }

  var planes = Planes { size, shape, blocks }
  planes.trim()
  planes
}

pub inline fn Planes.stack_count(self) -> BlockCount { blocks_for(@size) }

pub spec fn Planes.padded_size(self) -> Int { @stack_count() * block_bits }

pub inline fn Planes.stack(self, at: BlockCount) -> [Block] {
  proved require at < @stack_count()
  claim result == @shape.stack_of(@blocks, at), result.size == @shape.depth()

  @blocks.chunk(at, @shape.depth())
}

// How far ahead a loop should prefetch, in blocks. It's a whole number of stacks, so a loop that
// skips some digits doesn't fetch those.
pub fn Planes.lookahead(self) -> Lookahead {
  Lookahead(prefetch_blocks.round_up(max(@shape.depth(), 1)))
}

pub fn Planes.get(self, position: Size) -> Int {
  require position < @size, @shape.digits <= int_digits
  claim result == @number(position)

  spec number = @number(position)
  proof is_stored(self, position)
  word = position % block_bits / 64
  var value = 0
  for digit, block in @stack(position / block_bits) {
    invariant value == low_bits(number, digit)

    proof next_low_bit(number, digit, block[word], position % 64)
    value |= Int((block[word] >> (position % 64)) & 1) <<% digit
  }

  proof sign_restores(@shape, number)
  @shape.sign_extended(value)
}

pub fn Planes.set(edit self, position: Size, value: Int) {
  require position < @size
  proved require @shape.digits <= int_digits
  claim @size == old @size
  claim @shape.digits <= int_digits
  claim if (old self).is_trimmed() { @is_trimmed() }
  claim every p in 0..@padded_size() {
    @number(p) == if p == position { value } else { (old self).number(p) }
  }

  proof holding_is_fitting(@shape, value)
  proof holding_is_fitting(@shape.widened(Shape.of(value)), value)
  proof wider_fits_all(self, @shape.widened(Shape.of(value)))
  if not @shape.holds(value) { @reshape(@shape.widened(Shape.of(value))) }

  spec unwritten = self
  word = position % block_bits / 64
  edit stack = @blocks.chunk(position / block_bits, @shape.depth())
  before = needs_of_word(stack, @shape, word)
  write_lane(edit stack, position % block_bits, value)

  // A plane can only have become spare if this word has just stopped needing it.
  after = needs_of_word(stack, @shape, word)
  proof one_stack_changes(
    @shape,
    unwritten.blocks,
    @blocks,
    blocks_for(@size),
    position / block_bits,
  )
  proof one_lane_changes(unwritten, @blocks, position, value)
  proof word_shows_needs(unwritten, position)
  proof word_shows_needs(self, position)
  if (before.sign and not after.sign) or (before.top_digit and not after.top_digit) { @trim() }
}

inline fn write_lane(edit stack: [Block], lane: Size, value: Int) {
  require lane < block_bits, stack.size <= 64
  claim writes_lane(old stack, stack, lane, value)

  word = lane / 64
  bit = u64(1) << (lane % 64)
  for digit in 0..stack.size {
    stack[digit][word] = blend_word(bit, spread((value >> digit) & 1 == 1), stack[digit][word])
    proof upper_is_shift(value, digit)
    prove changes_lane((old stack)[digit], stack[digit], lane, has_digit(value, digit))
  }
}

type Needs { sign: Bool, top_digit: Bool }

inline fn needs_of_word(stack: [Block], shape: Shape, word: Size) -> Needs {
  signs = if shape.has_sign { stack[shape.digits][word] } else { 0 }
  Needs { sign: signs != 0, top_digit: shape.digits > 0 and stack[shape.digits - 1][word] != signs }
}

pub fn Planes.push(edit self, value: Int) {
  require @size < segment_bits
  proved require @shape.digits <= int_digits
  claim @size == old @size + 1
  claim @number(old @size) == value, every p in 0..old @size { @number(p) == (old self).number(p) }
  claim @shape.digits <= int_digits
  claim if (old self).is_trimmed() { @is_trimmed() }

  if @size % block_bits == 0 {
    @blocks.grow_by(@shape.depth(), zeros)
    proof stack_is_added(@shape, old @blocks, @blocks, blocks_for(@size))
    proof zeros_spell_zero(@shape, @blocks[old @blocks.size..])
  }

  @size += 1
  @set(@size - 1, value)
  if @size == segment_bits { @blocks.shrink_to_fit() }
}

// Drops the planes that only repeat the sign, and the sign if no number is negative.
simd fn Planes.trim(edit self) {
  claim @size == old @size
  claim (old @shape).covers(@shape), @is_trimmed()
  claim every p in 0..@padded_size() { @number(p) == (old self).number(p) }

  proof wider_fits_all(self, @shape)
  var digits = @shape.digits
  while digits > 0 and @first_needing(digits - 1) is none {
    invariant every p in 0..@padded_size() { ends_below(@number(p), digits) }

    digits -= 1
  }

  has_sign = @shape.has_sign and @first_negative() is not none
  needed = Shape { digits, has_sign }
  proof if digits > 0 { sign_repeats(0, 0, digits - 1) }
  if needed != @shape { @reshape(needed) }
}

// The lowest position whose number doesn't fit in an Int.
pub fn Planes.first_overflow(self) -> Int {
  require @shape.digits > int_digits
  proved require @is_trimmed()
  claim 0 <= result < @size, not is_int(@number(result))
  claim every p in 0..result { is_int(@number(p)) }

  proof overflow_is_significant(self)
  @first_needing(int_digits) else panic("trim keeps only needed planes")
}

// The lowest position whose number has a digit that differs from its sign.
inline fn Planes.first_needing(self, digit: Size) -> Int? {
  proved require digit < @shape.digits
  claim if result is some(p) {
    0 <= p < @padded_size() and is_significant(@number(p), digit)
  }

  claim every p in 0..(result else @padded_size()) { not is_significant(@number(p), digit) }

  prove every p in 0..@padded_size() {
    has_lane(@significant_in(@stack(p / block_bits), digit), p % block_bits)
      == is_significant(@number(p), digit)
  } by {
    is_stored(self, p)
  }

  @first_set(stack => @significant_in(stack, digit))
}

inline fn Planes.first_negative(self) -> Int? {
  claim if result is some(p) { 0 <= p < @padded_size() and @number(p) < 0 }
  claim every p in 0..(result else @padded_size()) { @number(p) >= 0 }

  prove every p in 0..@padded_size() {
    has_lane(@shape.sign_in(@stack(p / block_bits)), p % block_bits) == (@number(p) < 0)
  } by {
    is_stored(self, p)
  }

  @first_set(stack => @shape.sign_in(stack))
}

// The positions at which a digit differs from the sign.
inline fn Planes.significant_in(self, stack: [Block], digit: Size) -> Block {
  require digit < stack.size
  claim never panics
  claim every lane in 0..block_bits {
    has_lane(result, lane)
      == (has_lane(stack[digit], lane) != @shape.bit_in(stack, @shape.digits, lane))
  }

  differing(stack[digit], @shape.sign_in(stack))
}

// The lowest position that's set in a bitmap, which is worked out a stack at a time.
inline fn Planes.first_set(self, block_of: fn([Block]) -> Block) -> Int? {
  claim if result is some(p) {
    0 <= p < @padded_size() and has_lane(block_of(@stack(p / block_bits)), p % block_bits)
  }

  claim every p in 0..(result else @padded_size()) {
    not has_lane(block_of(@stack(p / block_bits)), p % block_bits)
  }

  for at in 0..@stack_count() {
    block = block_of(@stack(at))
    if is_zero(block) { continue }
    if first_lane(block) is some(lane) { return at * block_bits + lane }
  }

  none
}

simd fn Planes.reshape(edit self, shape: Shape) {
  proved require every p in 0..@padded_size() { shape.fits(@number(p)) }
  claim @size == old @size, @shape == shape
  claim every p in 0..@padded_size() { @number(p) == (old self).number(p) }

  var blocks = List<Block>()
  blocks.reserve_exact(@stack_count() * shape.depth())
  for at in 0..@stack_count() {
    invariant every p in 0..at * block_bits { shape.number_at(blocks, p) == @number(p) }

    spec earlier = blocks
    stack = @stack(at)
    for digit in 0..shape.depth() { blocks.push(@shape.digit_in(stack, digit)) }

    proof stack_is_added(shape, earlier, blocks, at)
    proof stack_is_reshaped(self, at, shape, blocks[earlier.size..])
  }

  @blocks = blocks
  @shape = shape
}
