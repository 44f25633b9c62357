import system { FakeLog, FakeStdout }

test "the demo scores the quiz" {
  var stdout = FakeStdout.new()
  code = with Console = edit stdout, Log = FakeLog.new() { main() }
  expect code == 0
  expect stdout.out.utf8_lossy().lines() == [
    "Totals: [16, -5, 18, 16, 16, -1], in 6 planes",
    "Improved, and above zero: Cy, Eli",
    "Points of those above zero: 66",
    "Median: 16",
    "Finalists: Ada, Cy",
  ]
}
