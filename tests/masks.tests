import bitplanes { Mask }
import random
import ./samples { edge_sizes, positions_where, random_positions }

// The last three are around a segment's end.
const sizes: List<Int> = edge_sizes.list() + [65_535, 65_536, 65_537]

test "positions may come in any order, and more than once" {
  mask = Mask.of(70, [69, 3, 3, 0])
  expect mask.positions() == [0, 3, 69]
  expect mask.size == 70 and mask.count() == 3
}

test "a full mask stops at its size" {
  size = each(sizes)
  full = Mask.full(size)
  expect full.positions() == positions_where(size, _ => true)
  expect full.count() == size
  expect not full.has(-1) and not full.has(size) and not full.has(Int.max_value())
  expect full == Mask.empty(size).complement()
  expect full.complement() == Mask.empty(size)
}

test "masks of different sizes aren't equal" { expect Mask.empty(3) != Mask.empty(4) }

test "masks combine as sets do" {
  size = each(sizes)
  var rng = random.new(1)
  in_a = Set.of(random_positions(edit rng, size, 2))
  in_b = Set.of(random_positions(edit rng, size, each(1, 3, 500)))
  a = Mask.of(size, in_a.keys())
  b = Mask.of(size, in_b.keys())

  expect positions_where(size, p => b.has(p)) == in_b.keys()
  expect b.count() == in_b.size
  expect a.intersection(b).positions() == positions_where(size, p => in_a.has(p) and in_b.has(p))
  expect a.union(b).positions() == positions_where(size, p => in_a.has(p) or in_b.has(p))
  expect a.difference(b).positions() == positions_where(size, p => in_a.has(p) and not in_b.has(p))
  expect b.complement().positions() == positions_where(size, p => not in_b.has(p))
}
