import system { FakeLog, FakeStdout }

test "the first demo prints what README.md shows" {
  var stdout = FakeStdout.new()
  code = with Console = edit stdout, Log = FakeLog.new() { main() }
  expect code == 0
  expect stdout.out.utf8_lossy().lines() == [
    "size 1: 0 passed, 0 failed, 1 discarded, in 1 run",
    "size 3: 1 passed, 0 failed, 9 discarded, in 10 runs",
    "size 5: 9 passed, 1 failed, 90 discarded, in 19 runs",
    "Refuted by cons(0, cons(7, nil)), of size 5. Only cons(0, cons(7, _)) was inspected.",
  ]
}
