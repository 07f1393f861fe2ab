import system { FakeLog, FakeStdout }

test "the demo of going on from a report prints what README.md shows" {
  var stdout = FakeStdout.new()
  code = with Console = edit stdout, Log = FakeLog.new() { main() }
  expect code == 0
  expect stdout.out.utf8_lossy().lines() == [
    "size 1: 1 passed, 0 failed, 0 discarded, in 1 run",
    "size 3: 10 passed, 0 failed, 0 discarded, in 10 runs",
    "Held. Covered 11 values, up to size 3.",
    "",
    "size 5: 100 passed, 0 failed, 0 discarded, in 100 runs",
    "size 7: cut short by the budget, not covered",
    "Out of budget. Covered 100 values, from size 4 up to size 6.",
    "",
    "size 7: 1000 passed, 0 failed, 0 discarded, in 1,000 runs",
    "Held. Covered 1000 values, from size 7 up to size 7.",
  ]
}
