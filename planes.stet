// Numbers in two's complement, with a bitmap for each digit. The lowest digit's plane is first, and
// the last plane is the sign, which stands for every digit above it too.

import masks
import ./blocks { Block, block_bits, block_words, blocks_for, combine, count_set, is_set, zeros }

pub type Plane = List<Block>

// The number of digits in an Int, counting its sign.
pub const max_width = 64

pub type Width = Int where 1 <= it <= max_width

// Whether there's a sign plane, and every plane is the right length for `size` positions.
pub fn covers(planes: [Plane], size: Size) -> Bool {
  planes.size >= 1 and planes.all(plane => plane.size == blocks_for(size))
}

// A bit is set for each digit that differs from the sign.
inline fn significant_bits(value: Int) -> u64 { u64(value ^ (value >> 63)) }

// The fewest digits that hold a number, counting its sign.
pub fn width_of(value: Int) -> Width {
  claim -1 <= value >> (result - 1) <= 0
  claim result == 1 or not (-1 <= value >> (result - 2) <= 0)

  significant_bits(value).bit_width() + 1
}

pub simd fn width_of_all(values: [Int]) -> Width {
  var significant: u64 = 0
  for value in values { significant |= significant_bits(value) }
  significant.bit_width() + 1
}

// Drops the planes that only repeat the sign. Returns how many numbers need all that are left.
pub fn trim(edit planes: List<Plane>, size: Size) -> Size {
  require covers(planes, size)
  claim covers(planes, size) and planes.size <= old planes.size

  while planes.size > 1 {
    differing = count_differing(planes[planes.size - 1], planes[planes.size - 2])
    if differing > 0 { return differing }
    planes.pop()
  }

  size
}

simd fn count_differing(a: [Block], b: [Block]) -> Size {
  require a.size == b.size

  var count = 0
  for at, block in a { count += count_set(combine(block, b[at], (x, y) => x ^ y)) }
  count
}

// The lowest position whose number needs every plane, if there's more than one plane.
pub fn first_widest(planes: [Plane]) -> Int? {
  sign = try planes.last()
  below = try planes.get(planes.size - 2)
  for at, block in sign {
    for index, word in block {
      differing = word ^ below[at][index]
      if differing != 0 {
        return at * block_bits + index * 64 + masks.first_set_bit(differing)
      }
    }
  }

  none
}

// Returns one block of a digit, which may be above the last plane.
pub inline fn block_of_digit(planes: [Plane], digit: Int, at: Int) -> Block {
  planes[min(digit, planes.size - 1)][at]
}

pub fn value_at(planes: [Plane], position: Size) -> Int {
  require planes.size >= 1, every plane in planes { position / block_bits < plane.size }

  sign = planes.size - 1
  var value = -Int(is_set(planes[sign], position))
  for digit in reverse 0..sign { value = value * 2 + Int(is_set(planes[digit], position)) }
  value
}

// Splits numbers into their lowest `width` digits. It narrows 64 numbers to a byte each, since one
// vector instruction can then collect a bit from all of them.
pub simd fn pack(values: [Int], width: Width) -> List<Plane> {
  claim result.size == width and covers(result, values.size)

  var planes = List.filled_by(width, _ => List.filled(blocks_for(values.size), zeros))
  for word in 0..values.size / 64 {
    pack_word(values[word * 64..word * 64 + 64], edit planes, word)
  }

  rest = values[values.size / 64 * 64..]
  if not rest.is_empty() {
    var padded = [0; 64]
    padded[..rest.size].copy_from(rest)
    pack_word(padded, edit planes, values.size / 64)
  }

  planes
}

inline fn pack_word(values: [Int], edit planes: [Plane], word: Size) {
  require values.size == 64, planes.size <= max_width
  require every plane in planes { word / block_words < plane.size }

  for lowest in 0..planes.size by 8 {
    var bytes = [u8(0); 64]
    for lane in 0..64 { bytes[lane] = u8.wrap(values[lane] >> lowest) }
    for digit in lowest..min(lowest + 8, planes.size) {
      bit = u8(1) << (digit - lowest)
      collected = masks.bitmask_x64(lane => bytes[lane] & bit != 0)
      planes[digit][word / block_words][word % block_words] = collected
    }
  }
}

// Joins the digits up again, a byte at a time.
pub simd fn unpack(planes: [Plane], size: Size) -> List<Int> {
  require covers(planes, size), planes.size <= max_width

  unused = max_width - planes.size
  words = size.ceil_div(64)
  var values = List<Int>()
  values.reserve_exact(words * 64)
  for word in 0..words {
    var joined = [0; 64]
    for lowest in 0..planes.size by 8 {
      var bytes = [u8(0); 64]
      for digit in lowest..min(lowest + 8, planes.size) {
        bit = u8(1) << (digit - lowest)
        bits = planes[digit][word / block_words][word % block_words]
        for lane in 0..64 {
          bytes[lane] |= if (bits >> lane) & 1 == 1 { bit } else { 0 }
        }
      }

      for lane in 0..64 { joined[lane] |= Int(bytes[lane]) <<% lowest }
    }

    // Shifting up and back copies the sign into the digits that have no plane.
    for lane in 0..64 { joined[lane] = (joined[lane] <<% unused) >> unused }
    values.extend(joined)
  }

  values.truncate(size)
  values
}
