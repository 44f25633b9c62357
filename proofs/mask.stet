part of mask

// How many positions lie before a segment.
spec fn Mask.count_before(self, index: Int) -> Int {
  count_below(min(index * segment_bits, @size), p => @has(p))
}

spec fn Mask.is_nth(self, position: Int, n: Int) -> Bool {
  0 <= position < @size and @has(position) and count_below(position, p => @has(p)) == n
}

proof fn segment_is_counted(mask: Mask, index: Int, end: Int) {
  require 0 <= index < mask.segments.size, 0 <= end <= mask.segments[index].size
  claim count_below(index * segment_bits + end, p => mask.has(p))
    == mask.count_before(index) + set_below(mask.segments[index].blocks, end)
}

proof fn counts_add_up(mask: Mask, end: Int) {
  require 0 <= end <= mask.segments.size
  claim mask.segments[..end].sum(segment => segment.count) == mask.count_before(end)

  if end > 0 {
    counts_add_up(mask, end - 1)
    segment_is_counted(mask, end - 1, mask.segments[end - 1].size)
  }
}

proof fn part_is_listed(mask: Mask, index: Int, part: [Int]) {
  require 0 <= index < mask.segments.size
  require lists_lowest(mask.segments[index].blocks, index * segment_bits, part, part.size)
  claim every n, position in part { mask.is_nth(position, mask.count_before(index) + n) } by {
    segment_is_counted(mask, index, position - index * segment_bits)
  }
}

proof fn segments_are_equal(a: Mask, b: Mask) {
  require a.size == b.size, every p in 0..a.size { a.has(p) == b.has(p) }
  claim a.segments == b.segments

  prove every index in 0..a.segments.size { a.segments[index] == b.segments[index] } by {
    prove every p in 0..a.segments[index].size {
      a.segments[index].has(p) == b.segments[index].has(p)
    } by {
      prove a.has(index * segment_bits + p) == b.has(index * segment_bits + p)
    }

    bitmaps_are_equal(a.segments[index], b.segments[index])
  }
}
