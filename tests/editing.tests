import bitplanes { Vector }
import random
import ./agreement { holds_values }
import ./samples { random_values }

test "planes come with a wide number, and go with the last one" {
  var vector = Vector.of([1, -2, 0])
  vector.set(0, 1000)
  vector.set(2, -1000)
  expect holds_values(vector, [1000, -2, -1000]) and vector.plane_count() == 11
  vector.set(0, 0)
  expect vector.plane_count() == 11
  vector.set(2, 0)
  expect holds_values(vector, [0, -2, 0]) and vector.plane_count() == 2
}

test "a sum can be edited like any vector, and its input is left alone" {
  vector = Vector.of([127, -128, 5])
  var doubled = vector.plus(vector)
  doubled.push(-3)
  expect holds_values(doubled, [254, -256, 10, -3])
  expect doubled.plane_count() == 9

  doubled.set(0, 1)
  doubled.set(1, 0)
  expect holds_values(doubled, [1, 0, 10, -3])
  expect doubled.plane_count() == 5
  expect holds_values(vector, [127, -128, 5])
}

test "a mask keeps its positions when its vector is edited, and then picks the new numbers" {
  var vector = Vector.of([70, -5, 92])
  mask = vector.compare(:greater, 0)
  vector.set(0, -9)
  vector.set(1, 100)
  expect mask.positions() == [0, 2]
  expect vector.sum(mask) == 83 and vector.median(mask) == -9
  expect vector.ranked(:largest_first, 3, mask) == [2, 0]
}

// The narrow kinds of number make it likely that several share the greatest width.
type Tiny = Int where -3 <= it <= 2
type Number = tiny(Tiny) | small(i8) | wide(Int)
type Step = push(Number) | set(u8, Number)

fn Number.value(self) -> Int {
  match self {
    :tiny(n) => n
    :small(n) => n
    :wide(n) => n
  }
}

test "a vector behaves like a list" (steps: List<Step>) {
  var vector = Vector.new(), model = List<Int>()
  for step in steps {
    match step {
      :push(number) => {
        vector.push(number.value())
        model.push(number.value())
      }
      :set(pick, number) => if not model.is_empty() {
        position = Int(pick) % model.size
        vector.set(position, number.value())
        model[position] = number.value()
      }
    }

    expect holds_values(vector, model)
  }
}

test "a vector grows across blocks, and shrinks to one plane" {
  var rng = random.new(3), vector = Vector.new()
  values = random_values(edit rng, 2100, each(1, 5, 64))
  for value in values { vector.push(value) }
  expect holds_values(vector, values)

  for position in 0..values.size { vector.set(position, -1) }
  expect holds_values(vector, List.filled(values.size, -1))
  expect vector.plane_count() == 1
}

test "the last negative number may be in any block" {
  var values = List.filled(1100, 5), vector = Vector.of(values)
  for (position, value) in [(3, -1), (1099, -2), (3, 5), (1099, 5)] {
    vector.set(position, value)
    values[position] = value
    expect holds_values(vector, values)
  }
}
