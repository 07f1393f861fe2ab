import system { FakeLog, FakeStdout }

test "the overflow demo prints what README.md shows" {
  var stdout = FakeStdout.new()
  code = with Console = edit stdout, Log = FakeLog.new() { main() }
  expect code == 0
  expect stdout.out.utf8_lossy().lines() == [
    "size 3: 2 passed, 1 failed, 1 discarded, in 4 runs",
    "Refuted by Span(9223372036854775807, 9223372036854775807), of size 3.",
  ]
}
