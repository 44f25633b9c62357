// Facts about counts and sums over a range of positions. None of them is about bits.

// How many of the positions below `end` pass a test.
pub spec fn count_below(end: Int, passes: fn(Int) -> Bool) -> Int {
  claim 0 <= result <= max(end, 0)

  if end <= 0 { 0 } else { count_below(end - 1, passes) + Int(passes(end - 1)) }
}

// The sum of a term for each position below `end`.
pub spec fn sum_below(end: Int, term: fn(Int) -> Int) -> Int {
  if end <= 0 { 0 } else { sum_below(end - 1, term) + term(end - 1) }
}

// A count goes on with that of a part, whose own positions start at 0.
pub proof fn count_continues(start: Int, size: Int, whole: fn(Int) -> Bool, part: fn(Int) -> Bool) {
  require start >= 0, size >= 0, start + size <= Int.max_value()
  require every p in 0..size { whole(start + p) == part(p) }
  claim count_below(start + size, whole) == count_below(start, whole) + count_below(size, part)

  if size > 0 { count_continues(start, size - 1, whole, part) }
}

pub proof fn sum_continues(start: Int, size: Int, whole: fn(Int) -> Int, part: fn(Int) -> Int) {
  require start >= 0, size >= 0, start + size <= Int.max_value()
  require every p in 0..size { whole(start + p) == part(p) }
  claim sum_below(start + size, whole) == sum_below(start, whole) + sum_below(size, part)

  if size > 0 { sum_continues(start, size - 1, whole, part) }
}

pub proof fn count_grows(start: Int, end: Int, passes: fn(Int) -> Bool) {
  require 0 <= start <= end
  claim count_below(start, passes) <= count_below(end, passes)

  if start < end { count_grows(start, end - 1, passes) }
}

pub proof fn count_stays(start: Int, end: Int, passes: fn(Int) -> Bool) {
  require 0 <= start <= end, every p in start..end { not passes(p) }
  claim count_below(start, passes) == count_below(end, passes)

  if start < end { count_stays(start, end - 1, passes) }
}

// A list has just the positions that pass, in order, if each has as many before it as pass below
// it.
pub proof fn is_filter(list: [Int], end: Int, passes: fn(Int) -> Bool) {
  require 0 <= end, count_below(end, passes) <= list.size
  require every index, p in list { p >= 0 and passes(p) and count_below(p, passes) == index }
  claim list[..count_below(end, passes)] == range_list(0, end).filter(passes)

  if end > 0 {
    is_filter(list, end - 1, passes)
    if passes(end - 1) {
      listed = list[count_below(end - 1, passes)]
      if listed < end - 1 { count_grows(listed + 1, end - 1, passes) }
    }
  }
}
