part of blocks

// The 16 bits of a block that one of a tally's counts is for.
spec fn piece_of(block: Block, piece: Int) -> u16 {
  require 0 <= piece < tally_pieces

  u16.wrap(block[piece / 4] >> (piece % 4 * 16))
}

proof fn piece_is_counted(block: Block, piece: Int) {
  require 0 <= piece < tally_pieces
  claim count_below(piece * 16 + 16, p => has_lane(block, p))
    == count_below(piece * 16, p => has_lane(block, p)) + piece_of(block, piece).count_ones()

  bits = piece_of(block, piece)

  count_continues(piece * 16, 16, p => has_lane(block, p), k => has_bit(bits, k))
}

pub proof fn ones_of_word(word: u64) {
  claim word.count_ones() == count_below(64, k => has_bit(word, k))
}
