// What each call should return, worked out a number at a time. It calls none of the package.
import big { Integer }
import bitplanes { Comparison, Order }

pub fn plane_count(values: [Int]) -> Int {
  var width = 1, limit: i128 = 1
  while values.any(value => value < -limit or value >= limit) {
    width += 1
    limit *= 2
  }

  width
}

pub fn holds(left: Int, comparison: Comparison, right: Int) -> Bool {
  match comparison {
    :less => left < right
    :at_most => left <= right
    :equal => left == right
    :not_equal => left != right
    :at_least => left >= right
    :greater => left > right
  }
}

// `sign` is 1 to add, and -1 to subtract. An answer is none if it doesn't fit in an Int.
pub fn added(left: [Int], sign: Int, right: [Int]) -> List<Int?> {
  List.filled_by(left.size, p => Int.of(i128(left[p]) + i128(right[p]) * sign))
}

pub fn choose(among: [Int], first: [Int], second: [Int]) -> List<Int> {
  var chosen = copy second
  for position in among { chosen[position] = first[position] }
  chosen
}

pub fn clamp(values: [Int], lowest: Int, highest: Int) -> List<Int> {
  values.map(value => if value < lowest {
    lowest
  } else if value > highest {
    highest
  } else {
    value
  })
}

pub fn sum(values: [Int], among: [Int]) -> i128 {
  var total: i128 = 0
  for position in among { total += values[position] }
  total
}

pub fn sorted(values: [Int], among: [Int]) -> List<Int> {
  among.map(position => values[position]).sorted()
}

pub fn median(values: [Int], among: [Int]) -> Int? {
  middle = among.size / 2
  sorted(values, among).get(if among.size % 2 == 1 { middle } else { middle - 1 })
}

pub fn top(values: [Int], count: Int, among: [Int]) -> List<Int> {
  among.sorted_by(position => (-i128(values[position]), position)).first_items(count).sorted()
}

pub fn bottom(values: [Int], count: Int, among: [Int]) -> List<Int> {
  among.sorted_by(position => (values[position], position)).first_items(count).sorted()
}

pub fn ranked(values: [Int], order: Order, count: Int, among: [Int]) -> List<Int> {
  sign = if order is :largest_first { -1 } else { 1 }
  copy among.sorted_by(position => (i128(values[position]) * sign, position)).first_items(count)
}

// A term of a score, with a list of positions in place of a mask.
pub type Term =
  | weighted(List<Int>, Int)
  | weighted_among(List<Int>, Int, List<Int>)
  | bonus(List<Int>, Int)

// A score is none if it doesn't fit in an Int.
pub fn scores(size: Int, terms: [Term], constant: Int, divisor: Int) -> List<Int?> {
  var totals = List.filled(size, Integer.from_int(constant))
  for term in terms {
    match term {
      :weighted(values, weight) => for p, value in values {
        add_product(edit totals[p], value, weight)
      }
      :weighted_among(values, weight, among) => for p in among {
        add_product(edit totals[p], values[p], weight)
      }
      :bonus(among, bonus) => for p in among { add_product(edit totals[p], 1, bonus) }
    }
  }

  totals.map(total => {
    division = total.div_rem_floor(Integer.from_int(divisor)) else panic("a divisor isn't zero")
    division.quotient.to_int()
  })
}

fn add_product(edit total: Integer, a: Int, b: Int) {
  total = total.add(Integer.from_int(a).mul_int(b))
}
