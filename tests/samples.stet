// Inputs that the tests share.
import random

// The sizes on either side of a word's end and a block's end.
pub const edge_sizes = [0, 1, 63, 64, 65, 511, 512, 513, 1023, 1024, 1025, 2048, 2100]

// The number of positions in a full segment.
pub const segment = 65_536

// The numbers at each end of an Int's range, and on either side of zero.
pub const int_ends = [
  Int.min_value(),
  Int.min_value() + 1,
  -1,
  0,
  1,
  Int.max_value() - 1,
  Int.max_value(),
]

// Each position is chosen with a chance of one in `rarity`.
pub fn random_positions(edit rng: random.Rng, size: Int, rarity: Int) -> List<Int> {
  positions_where(size, _ => rng.below(rarity) == 0)
}

pub fn positions_where(size: Int, is_chosen: fn(Int) -> Bool) -> List<Int> {
  var positions = List<Int>()
  for position in 0..size {
    if is_chosen(position) { positions.push(position) }
  }

  positions
}

// Numbers of up to `width` digits, counting the sign. One in eight is at an end of that range.
pub fn random_values(edit rng: random.Rng, size: Int, width: Int) -> List<Int> {
  List.filled_by(size, _ => {
    full_width = match rng.below(16) {
      0 => Int.min_value()
      1 => Int.max_value()
      else => (rng.below(1 << 32) <<% 32) | rng.below(1 << 32)
    }

    full_width >> (64 - width)
  })
}

// Turns generated pairs into a list of numbers and the positions that are chosen from it.
pub fn values_and_positions(items: [(Int, Bool)]) -> (List<Int>, List<Int>) {
  (items.map(item => item.0), positions_where(items.size, position => items[position].1))
}
