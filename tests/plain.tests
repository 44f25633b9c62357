// What each call should return, worked out a number at a time. This uses none of the package.

pub fn plane_count(values: [Int]) -> Int {
  var width = 1, limit: i128 = 1
  while values.any(value => value < -limit or value >= limit) {
    width += 1
    limit *= 2
  }

  width
}
