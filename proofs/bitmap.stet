part of bitmap

proof fn counts_every_block(bitmap: Bitmap) {
  claim bitmap.count == set_below(bitmap.blocks, bitmap.blocks.size * block_bits)
}

proof fn block_is_counted(bitmap: [Block], at: Int) {
  require 0 <= at < bitmap.size <= segment_blocks
  claim set_below(bitmap, (at + 1) * block_bits)
    == set_below(bitmap, at * block_bits) + lane_count(bitmap[at])

  block = bitmap[at]
  count_continues(
    at * block_bits,
    block_bits,
    p => has_position(bitmap, p),
    lane => has_lane(block, lane),
  )
}

pub proof fn bit_is_counted(bitmap: [Block], at: Int, word: Int, bit: Int) {
  spec position = at * block_bits + word * 64 + bit

  require 0 <= at < bitmap.size, 0 <= word < block_words, 0 <= bit < 64

  claim has_position(bitmap, position) == has_bit(bitmap[at][word], bit)
  claim set_below(bitmap, position + 1)
    == set_below(bitmap, position) + Int(has_bit(bitmap[at][word], bit))
}

proof fn skips_bits(bitmap: [Block], at: Int, word: Int, from: Int, to: Int) {
  spec first = at * block_bits + word * 64

  require 0 <= at < bitmap.size, 0 <= word < block_words, 0 <= from <= to <= 64
  require every bit in from..to { not has_bit(bitmap[at][word], bit) }

  claim set_below(bitmap, first + from) == set_below(bitmap, first + to)

  if from < to { skips_bits(bitmap, at, word, from, to - 1) }
}

proof fn skips_words(bitmap: [Block], at: Int, from: Int, to: Int) {
  require 0 <= at < bitmap.size, 0 <= from <= to <= block_words
  require every word in from..to { bitmap[at][word] == 0 }
  claim set_below(bitmap, at * block_bits + from * 64)
    == set_below(bitmap, at * block_bits + to * 64)

  if from < to {
    skips_words(bitmap, at, from, to - 1)
    skips_bits(bitmap, at, to - 1, 0, 64)
  }
}
