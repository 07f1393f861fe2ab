import system { FakeLog, FakeStdout }

test "the demo finds the bug, and clears the mended search" {
  var stdout = FakeStdout.new()
  code = with Console = edit stdout, Log = FakeLog.new() { main() }
  printed = stdout.out.utf8_lossy()
  expect code == 0
  expect printed.contains("\nRefuted by Query(cons(0, cons(1, nil)), 0), of size 7.\n")

  // There are 252 rising lists of five digits, and ten digits to look for in each.
  expect printed.contains("\nsize 13: 2520 passed, 0 failed, 997480 discarded, in 5,743 runs\n")
  expect printed.ends_with("\nHeld. Covered 11111111111110 values, up to size 27.\n")
}
