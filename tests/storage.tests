import bitplanes { Vector }
import random
import ./agreement { holds_values }
import ./samples { edge_sizes, random_values }

fn planes_for(values: List<Int>) -> Int { Vector.of(values).plane_count() }

test planes_for {
  []                => 1
  [0, -1]           => 1
  [1]               => 2
  [-128, 127]       => 8
  [128]             => 9
  [-129]            => 9
  [Int.min_value()] => 64
  [Int.max_value()] => 64
}

fn expect_reads_back(values: [Int]) {
  vector = Vector.of(values)
  expect holds_values(vector, values)
  for position in -1..=values.size { expect vector.get(position) == values.get(position) }
}

test "any numbers read back" (values: List<Int>) { expect_reads_back(values) }

test "numbers of every width read back" {
  var rng = random.new(1)
  expect_reads_back(random_values(edit rng, 130, each(1..=64)))
}

test "numbers read back across words and blocks" {
  var rng = random.new(2)
  expect_reads_back(random_values(edit rng, each(edge_sizes), each(1, 9, 64)))
}

test "a wide or negative number may come after a block that has none" {
  var values = List.filled(1100, each(0, 3))
  values[each(511, 512, 1099)] = each(-1, 4, Int.min_value())
  expect_reads_back(values)
}

test "vectors are equal when their numbers are" (a: List<i8>, b: List<i8>) {
  expect (Vector.of(a.map(n => Int(n))) == Vector.of(b.map(n => Int(n)))) == (a == b)
}
