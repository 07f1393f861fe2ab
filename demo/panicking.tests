import sim
import system { FakeLog, FakeStdout }

test "the demo of finding a panic prints what README.md shows" {
  sim.allow_panics(1)
  var stdout = FakeStdout.new()
  code = with Console = edit stdout, Log = FakeLog.new() { main() }
  expect code == 0
  expect stdout.out.utf8_lossy().lines() == [
    "size 1: 0 passed, 0 failed, 1 discarded, in 1 run",
    "size 3: 0 passed, 0 failed, 10 discarded, in 1 run",
    "size 5: 90 passed, 10 failed, 0 discarded, in 10 runs",
    "Refuted by cons(0, cons(7, nil)), of size 5. Only cons(_, cons(7, _)) was inspected.",
  ]
}
