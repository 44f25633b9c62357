part proofs/mask

import parallel
import ./bitmap { Bitmap, Rule, lists_lowest, set_below }
import ./blocks {
  Block, blocks_for, is_set, ones, segment_bits, segment_blocks, segment_size, segments_for,
  set_bit, zeros,
}
import ./proofs/counting { count_below, is_filter }
import ./proofs/equality { bitmaps_are_equal }

// A set of positions from 0 up to `size`, which is the size of the vectors that it's used with. It
// has the same segments as they do.
pub type Mask { pub readonly size: Size, internal readonly segments: List<Bitmap> }
  where segments.size == segments_for(size)
  claim every index, segment in @segments { segment.size == segment_size(@size, index) }

pub Mask is Equal

// `==` compares the bitmaps, and that's the same as comparing the positions.
pub proof fn masks_are_equal_by_positions(a: Mask, b: Mask) {
  spec is_same = a.size == b.size and every p in 0..a.size { a.has(p) == b.has(p) }
  claim (a == b) == is_same

  if is_same { segments_are_equal(a, b) }
}

internal fn Mask.of_segments(size: Size, take segments: List<Bitmap>) -> Mask {
  require segments.size == segments_for(size)
  proved require every index, segment in segments { segment.size == segment_size(size, index) }

  Mask { size, segments }
}

// Makes the segments on several cores.
inline fn Mask.filled_by(size: Size, segment_at: pure fn(Int) -> Bitmap) -> Mask {
  Mask { size, segments: parallel.filled_by(segments_for(size), index => segment_at(index)) }
}

pub fn Mask.empty(size: Size) -> Mask {
  claim result.size == size
  claim every p: Int { not result.has(p) }

  Mask.repeating(size, zeros)
}

pub fn Mask.full(size: Size) -> Mask {
  claim result.size == size
  claim every p: Int { result.has(p) == (0 <= p < size) }

  Mask.repeating(size, ones)
}

fn Mask.repeating(size: Size, block: Block) -> Mask {
  Mask.filled_by(size, index => {
    length = segment_size(size, index)
    Bitmap.of_blocks(length, List.filled(blocks_for(length), block))
  })
}

// The positions may be in any order, and may repeat.
pub fn Mask.of(size: Size, positions: [Int]) -> Mask {
  require every position in positions { 0 <= position < size }
  claim result.size == size
  claim every p: Int { result.has(p) == positions.has(p) }

  var blocks = List.filled(blocks_for(size), zeros)
  for done, position in positions {
    invariant every p in 0..size { is_set(blocks, p) == positions[..done].has(p) }

    set_bit(edit blocks, position)
  }

  Mask.of_blocks(size, blocks)
}

// Cuts one long bitmap into segments.
fn Mask.of_blocks(size: Size, blocks: [Block]) -> Mask {
  require blocks.size == blocks_for(size)
  claim result.size == size
  claim every p: Int { result.has(p) == (0 <= p < size and is_set(blocks, p)) }

  Mask.filled_by(size, index => {
    Bitmap.of_blocks(segment_size(size, index), blocks.chunk_up_to(index, segment_blocks))
  })
}

// Returns false for a position that's out of range.
pub fn Mask.has(self, position: Int) -> Bool {
  claim if result { 0 <= position < @size }

  0 <= position < @size and @segments[position / segment_bits].has(position % segment_bits)
}

pub fn Mask.count(self) -> Size {
  claim result == count_below(@size, p => @has(p))

  proof counts_add_up(self, @segments.size)
  @segments.sum(segment => segment.count)
}

// Lists the positions from lowest to highest.
pub fn Mask.positions(self) -> List<Int> {
  claim result == range_list(0, @size).filter(p => @has(p))

  var bounds = List.filled(@segments.size + 1, 0)
  for index, segment in @segments {
    invariant every done in 0..=index { bounds[done] == @count_before(done) }

    proof segment_is_counted(self, index, segment.size)
    bounds[index + 1] = bounds[index] + segment.count
  }

  var positions = List.filled(@count(), 0)
  parallel.parts(edit positions, bounds, (index, edit part) => {
    invariant every n in 0..bounds[index] { @is_nth(positions[n], n) }

    @segments[index].write_positions(index * segment_bits, edit part)

    // A segment's nth position comes n places after all those of the earlier segments.
    proof part_is_listed(self, index, part)
  })

  proof is_filter(positions, @size, p => @has(p))
  positions
}

// The positions that are in both masks.
pub fn Mask.intersection(self, other: Mask) -> Mask {
  require other.size == @size
  claim result.size == @size
  claim every p: Int { result.has(p) == (@has(p) and other.has(p)) }

  @merged(:both, other)
}

// The positions that are in either mask.
pub fn Mask.union(self, other: Mask) -> Mask {
  require other.size == @size
  claim result.size == @size
  claim every p: Int { result.has(p) == (@has(p) or other.has(p)) }

  @merged(:either, other)
}

// The positions that are in this mask and not in the other.
pub fn Mask.difference(self, other: Mask) -> Mask {
  require other.size == @size
  claim result.size == @size
  claim every p: Int { result.has(p) == (@has(p) and not other.has(p)) }

  @merged(:first_only, other)
}

// The positions below `size` that aren't in this mask.
pub fn Mask.complement(self) -> Mask {
  claim result.size == @size
  claim every p: Int { result.has(p) == (0 <= p < @size and not @has(p)) }

  @merged(:not_first, self)
}

fn Mask.merged(self, rule: Rule, other: Mask) -> Mask {
  require other.size == @size

  segments = parallel.filled_by(
    @segments.size,
    index => @segments[index].merged(rule, other.segments[index]),
  )
  Mask.of_segments(@size, segments)
}
