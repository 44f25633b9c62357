// Finds a number by its rank without sorting. Each plane, from the sign down, splits the positions
// that are still tied in two, and a count says which side the rank is on.

import masks
import ./blocks { Block, block_bits, combine, add_set_bits, no_bits, is_zero, spread, zeros }
import ./mask { Mask }
import ./planes { Planes }

// Which numbers rank first.
pub type End = smallest | largest

// The position of a number that would be at index `rank` if the mask's numbers were sorted.
pub simd fn position_of_rank(planes: Planes, among: Mask, rank: Size) -> Int {
  require planes.size == among.size

  ties = narrow(planes, among, :smallest, rank + 1, (_, _) => {})
  for at in ties.live {
    for index, word in ties.bitmap[at] {
      if word != 0 {
        return at * block_bits + index * 64 + masks.first_set_bit(word)
      }
    }
  }

  panic("the rank is less than the mask's count, so some position has it")
}

// The positions of the `count` numbers that rank first, where `count` is from 1 to the mask's
// count.
pub simd fn first_ranked(planes: Planes, among: Mask, end: End, count: Size) -> List<Block> {
  require planes.size == among.size
  claim result.size == among.bitmap.size

  var chosen = List.filled(among.bitmap.size, zeros)
  ties = narrow(planes, among, end, count, (at, ahead) => {
    chosen[at] = combine(chosen[at], ahead, (a, b) => a | b)
  })

  // The places that are left go to the lowest of the tied positions.
  var places_left = ties.place
  for at in ties.live {
    for index, word in ties.bitmap[at] {
      taken = lowest_set_bits(word, places_left)
      chosen[at][index] |= taken
      places_left -= taken.count_ones()
    }

    if places_left == 0 { break }
  }

  chosen
}

// Keeps at most `count` of a word's set bits.
inline fn lowest_set_bits(word: u64, count: Int) -> u64 {
  if word.count_ones() <= count { return word }
  var higher = word
  for _ in 0..count { higher = masks.clear_first_set_bit(higher) }
  word ^ higher
}

// The positions whose numbers equal the one that was sought.
type Ties {
  bitmap: List<Block>,

  // Every block that has a tied position is listed here, in order. The others are empty.
  live: List<Int>,
  count: Int,

  // The place that was sought, counting from 1 among the tied positions.
  place: Int,
}

// Looks for the number in the given place, which is from 1 to the mask's count. It reports the
// positions that rank strictly ahead of that number, as a block's index and some of its bits.
inline fn narrow(
  planes: Planes,
  among: Mask,
  end: End,
  place: Int,
  on_ahead: fn(Int, Block),
) -> Ties {
  live = List.filled_by(among.bitmap.size, at => at)
  var ties = Ties { bitmap: among.bitmap, live, count: among.count(), place }

  for digit in reverse 0..planes.shape.depth() {
    if ties.count == 1 { break }

    // Looking for empty blocks costs a pass, so it waits until at least half are sure to go.
    if ties.count * 2 <= ties.live.size { ties.live.retain(at => not is_zero(ties.bitmap[at])) }

    // A 1 makes a number larger, except in the sign. After the flip, a 1 ranks ahead of a 0.
    flip = spread((end is :largest) == (digit == planes.shape.digits))
    var tally = no_bits
    for at in ties.live {
      add_set_bits(edit tally, leaders(ties.bitmap[at], planes.stack(at)[digit], flip))
    }

    leading = tally.sum()
    if leading == 0 or leading == ties.count { continue }

    if ties.place <= leading {
      for at in ties.live {
        ties.bitmap[at] = leaders(ties.bitmap[at], planes.stack(at)[digit], flip)
      }

      ties.count = leading
    } else {
      for at in ties.live {
        on_ahead(at, leaders(ties.bitmap[at], planes.stack(at)[digit], flip))
        ties.bitmap[at] = leaders(ties.bitmap[at], planes.stack(at)[digit], ~flip)
      }

      ties.count -= leading
      ties.place -= leading
    }
  }

  ties
}

inline fn leaders(tied: Block, digits: Block, flip: u64) -> Block {
  combine(tied, digits, (is_tied, digit) => is_tied & (digit ^ flip))
}
