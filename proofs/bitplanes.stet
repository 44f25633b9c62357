part of bitplanes

proof fn planes_are_enough(vector: Vector, digits: Int) {
  require digits >= 0, every segment in vector.segments { segment.shape.digits <= digits }
  claim vector.fits_in(digits + 1)

  prove every p in 0..vector.size { -(1 << digits) <= vector.number(p) < 1 << digits } by {
    segment = vector.segments[p / segment_bits]
    is_stored(segment, p % segment_bits)
    sign_repeats(vector.number(p), segment.shape.digits, digits)
    digits_give_range(vector.number(p), digits)
  }
}

proof fn planes_are_needed(vector: Vector, index: Int) {
  require 0 <= index < vector.segments.size, vector.segments[index].shape.digits > 0

  spec digits = vector.segments[index].shape.digits
  claim not vector.fits_in(digits)

  segment = vector.segments[index]
  if vector.fits_in(digits) {
    prove every p in 0..segment.size { not is_significant(segment.number(p), digits - 1) } by {
      prove vector.number(index * segment_bits + p) == segment.number(p)
      digits_give_range(segment.number(p), digits - 1)
    }
  }
}

proof fn segments_are_equal(a: Vector, b: Vector) {
  require a.size == b.size, every p in 0..a.size { a.number(p) == b.number(p) }
  claim a.segments == b.segments

  prove every index in 0..a.segments.size { a.segments[index] == b.segments[index] } by {
    prove every p in 0..a.segments[index].size {
      a.segments[index].number(p) == b.segments[index].number(p)
    } by {
      prove a.number(index * segment_bits + p) == b.number(index * segment_bits + p)
    }

    planes_are_equal(a.segments[index], b.segments[index])
  }
}

proof fn sums_add_up(vector: Vector, among: Mask, sums: [i128], count: Int) {
  require among.size == vector.size, 0 <= count <= sums.size, sums.size == vector.segments.size
  require every index, segment in vector.segments {
    sums[index] == chosen_sum(segment, among.segments[index].blocks, segment.size)
  }

  claim sums[..count].sum()
    == sum_below(min(count * segment_bits, vector.size), p => if among.has(p) {
      vector.number(p)
    } else {
      0
    })

  if count > 0 {
    sums_add_up(vector, among, sums, count - 1)
    segment = vector.segments[count - 1]
    chosen = among.segments[count - 1].blocks
    sum_continues(
      (count - 1) * segment_bits,
      segment.size,
      p => if among.has(p) { vector.number(p) } else { 0 },
      p => if has_position(chosen, p) { segment.number(p) } else { 0 },
    )
  }
}

proof fn sum_is_bounded(planes: Planes, chosen: [Block], end: Int) {
  require planes.shape.digits <= int_digits, 0 <= end <= planes.size
  claim -(end << 63) <= chosen_sum(planes, chosen, end) <= end << 63

  numbers_are_ints(planes)
  if end > 0 { sum_is_bounded(planes, chosen, end - 1) }
}
