// How the places that are left go to the lowest of a segment's tied positions.
part of selecting

spec fn ones_below(word: u64, end: Int) -> Int { count_below(end, k => has_bit(word, k)) }

spec fn keeps_lowest(word: u64, count: Int, kept: u64) -> Bool {
  every k in 0..64 {
    has_bit(kept, k) == (has_bit(word, k) and ones_below(word, k) < count)
  }
}

spec fn drops_lowest(word: u64, count: Int, kept: u64) -> Bool {
  every k in 0..64 {
    has_bit(kept, k) == (has_bit(word, k) and ones_below(word, k) >= count)
  }
}

proof fn keeps_every_bit(word: u64, count: Int) {
  require word.count_ones() <= count
  claim keeps_lowest(word, count, word)

  ones_of_word(word)
}

proof fn few_are_dropped(word: u64, count: Int, kept: u64, end: Int) {
  require count >= 0, drops_lowest(word, count, kept), 0 <= end <= 64
  require every k in 0..end { not has_bit(kept, k) }
  claim ones_below(word, end) <= count

  if end > 0 { few_are_dropped(word, count, kept, end - 1) }
}

proof fn drops_one_more(word: u64, count: Int, kept: u64) {
  require count >= 0, drops_lowest(word, count, kept)
  claim drops_lowest(word, count + 1, masks.clear_first_set_bit(kept))

  first = masks.first_set_bit(kept)
  few_are_dropped(word, count, kept, first)
  prove every k in first + 1..64 { ones_below(word, k) > count }
}

// The job of adding the lowest `count` tied positions to those that were ahead `before`.
spec data Promotion { tied: List<Block>, before: List<Block>, count: Int }

// Whether that's done for the positions below `end`, and for no others.
spec fn Promotion.reaches(self, ahead: [Block], end: Int) -> Bool {
  ahead.size == @tied.size and every p in 0..ahead.size * block_bits {
    has_position(ahead, p) == (has_position(@before, p) or (p < end and @takes(p)))
  }
}

spec fn Promotion.takes(self, position: Int) -> Bool {
  has_position(@tied, position) and set_below(@tied, position) < @count
}

spec fn Promotion.left_at(self, end: Int) -> Int { max(@count - set_below(@tied, end), 0) }

proof fn promotion_skips_gap(promotion: Promotion, live: [u8], ahead: [Block], index: Int) {
  spec tied = promotion.tied
  spec from = block_after(live, index) * block_bits
  spec to = next_block(live, tied, index) * block_bits

  require lists_blocks(live, tied), 0 <= index <= live.size, promotion.reaches(ahead, from)

  claim promotion.reaches(ahead, to), promotion.left_at(to) == promotion.left_at(from)

  gap_is_empty(live, tied, index)
}

proof fn word_is_counted(bitmap: [Block], at: Int, word: Int, end: Int) {
  spec first = at * block_bits + word * 64

  require 0 <= at < bitmap.size, 0 <= word < block_words, 0 <= end <= 64

  claim set_below(bitmap, first + end)
    == set_below(bitmap, first) + ones_below(bitmap[at][word], end)

  if end > 0 { word_is_counted(bitmap, at, word, end - 1) }
}

proof fn kept_are_counted(word: u64, count: Int, kept: u64, end: Int) {
  require count >= 0, keeps_lowest(word, count, kept), 0 <= end <= 64
  claim ones_below(kept, end) == min(count, ones_below(word, end))

  if end > 0 { kept_are_counted(word, count, kept, end - 1) }
}

proof fn word_is_promoted(
  promotion: Promotion,
  before: [Block],
  after: [Block],
  at: Int,
  word: Int,
  taken: u64,
) {
  spec tied = promotion.tied
  spec first = at * block_bits + word * 64

  require 0 <= at < tied.size, 0 <= word < block_words, promotion.reaches(before, first)
  require keeps_lowest(tied[at][word], promotion.left_at(first), taken)
  require after.size == before.size,
    every index in 0..after.size {
      every w in 0..block_words {
        after[index][w]
          == if index == at and w == word { before[index][w] | taken } else { before[index][w] }
      }
    }

  claim promotion.reaches(after, first + 64)
  claim promotion.left_at(first + 64) == promotion.left_at(first) - taken.count_ones()

  word_is_counted(tied, at, word, 64)
  kept_are_counted(tied[at][word], promotion.left_at(first), taken, 64)
  ones_of_word(taken)
  prove every p in first..first + 64 {
    has_position(after, p) == (has_position(before, p) or promotion.takes(p))
  } by {
    word_is_counted(tied, at, word, p - first)
    bit_is_counted(tied, at, word, p - first)
    bit_is_counted(before, at, word, p - first)
    bit_is_counted(after, at, word, p - first)
  }
}
