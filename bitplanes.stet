// Integer vectors that are kept as one bitmap per binary digit, so that comparisons, masked sums,
// addition and top selections work on many positions at once.

pub module

import ./mask
import ./planes { Plane, covers, max_width, pack, unpack, value_at, width_of_all }

pub type Mask = mask.Mask

// A list of Ints. The last plane never just repeats the one below it, and the bits past the last
// position are zero, so vectors of the same numbers are equal part by part.
pub type Vector { pub readonly size: Size, planes: List<Plane> }
  where covers(planes, size), planes.size <= max_width

pub Vector is Equal

pub fn Vector.of(values: [Int]) -> Vector {
  Vector { size: values.size, planes: pack(values, width_of_all(values)) }
}

// The number of bits that each position takes, counting the sign.
pub fn Vector.plane_count(self) -> Int { @planes.size }

// Returns none if the position is out of range.
pub fn Vector.get(self, position: Int) -> Int? {
  if 0 <= position < @size { value_at(@planes, position) } else { none }
}

pub fn Vector.values(self) -> List<Int> { unpack(@planes, @size) }
