import system { FakeLog, FakeStdout }

test "the demo shows a clash, a twist and a refusal" {
  var stdout = FakeStdout.new()
  code = with Console = edit stdout, Log = FakeLog.new() { main() }
  expect code == 0

  printed = stdout.out.utf8_lossy()
  lines = printed.lines()
  expect lines.has("  Links (0, 1) and (3, 4) are only 1.0 apart.")
  expect lines.has("Twisting (4, 5) swings the tail to (5.0, -1.2, 0.1).")
  expect lines.has("Twisting (1, 2) is refused: the link is part of the closed ring [1, 0, 3, 2].")
}
