import system { FakeLog, FakeStdout }

test "the demo learns its rates, and explains a verdict" {
  var stdout = FakeStdout.new()
  code = with Console = edit stdout, Log = FakeLog.new() { main() }
  expect code == 0

  printed = stdout.out.utf8_lossy()
  expect printed.contains("Day 5: 19 builds for 100 changes, 4 rejected\n")
  expect printed.contains("migration  38.3% bad\n")
  expect printed.contains("feature-597 is bad, because:\n  build 73 failed: ")
}
