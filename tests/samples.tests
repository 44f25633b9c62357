// Inputs that the tests share.
import random

// The sizes on either side of a word's end and a block's end.
pub const edge_sizes = [0, 1, 63, 64, 65, 1023, 1024, 1025, 2048, 2100]

// Each position is chosen with a chance of one in `rarity`.
pub fn random_positions(edit rng: random.Rng, size: Int, rarity: Int) -> List<Int> {
  positions_where(size, _ => rng.below(rarity) == 0)
}

pub fn positions_where(size: Int, is_chosen: fn(Int) -> Bool) -> List<Int> {
  var positions = List<Int>()
  for position in 0..size {
    if is_chosen(position) { positions.push(position) }
  }

  positions
}
