import bitplanes { Mask, Vector }
import random
import ./agreement { holds_values }
import ./plain
import ./samples { edge_sizes, positions_where, random_positions, random_values }

test "a choice keeps only the planes of the numbers that it chose" {
  chosen = Vector.choose(Mask.of(3, [0, 2]), Vector.of([1, 1000, -2]), Vector.of([-500, 0, 70_000]))
  expect holds_values(chosen, [1, 0, -2])
  expect chosen.plane_count() == 2
}

fn expect_chooses(among: [Int], first: [Int], second: [Int]) {
  chosen = Vector.choose(Mask.of(first.size, among), Vector.of(first), Vector.of(second))
  expect holds_values(chosen, plain.choose(among, first, second))
}

test "any mask chooses between any two vectors" (items: List<(Bool, Int, Int)>) {
  among = positions_where(items.size, p => items[p].0)
  expect_chooses(among, items.map(item => item.1), items.map(item => item.2))
}

test "vectors of different widths are chosen between across blocks" {
  var rng = random.new(15)
  size = each(edge_sizes)
  expect_chooses(
    random_positions(edit rng, size, each(1, 3)),
    random_values(edit rng, size, each(1, 64)),
    random_values(edit rng, size, 9),
  )
}
