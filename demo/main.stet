// Scores a quiz of two rounds, in which a wrong answer costs points.
import bitplanes { Mask, Vector }

const players: List<Text> = ["Ada", "Ben", "Cy", "Dee", "Eli", "Fay"]

fn names(mask: Mask) -> Text {
  mask.positions().map(position => players[position]).join(", ")
}

fn main() {
  first_round = Vector.of([12, -3, 7, 15, 0, 9])
  second_round = Vector.of([4, -2, 11, 1, 16, -10])
  totals = first_round.plus(second_round)
  Console.print("Totals: {totals.values()}, in {totals.plane_count()} planes")

  improved = second_round.compare_each(:greater, first_round)
  ahead = totals.compare(:greater, 0)
  Console.print("Improved, and above zero: {names(improved.intersection(ahead))}")
  Console.print("Points of those above zero: {totals.sum(ahead)}")
  if totals.median(totals.all_positions()) is some(median) { Console.print("Median: {median}") }

  // Ada, Dee and Eli tie for second place, and Ada has the lowest position.
  Console.print("Finalists: {names(totals.top(2, ahead))}")
}
