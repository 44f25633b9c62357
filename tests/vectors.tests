import bitplanes { Vector }
import ./plain

// `==` also sees the padding, and any spare plane.
pub fn expect_holds(vector: Vector, values: [Int]) {
  expect vector.values() == values
  expect vector.plane_count() == plain.plane_count(values)
  expect vector == Vector.of(values)
}
