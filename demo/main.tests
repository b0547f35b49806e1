import system { FakeLog, FakeStdout }

test "the demo draws the floor and reports what's left over" {
  var stdout = FakeStdout.new()
  with Console = edit stdout, Log = FakeLog.new() { _ = main() }
  lines = stdout.out.utf8_lossy().lines().map(line => "{line}")
  expect lines[0] == "aaaaaaaaaaaa#bbbbddccc#ccccccc"
  expect lines[9] == "A has 48 minutes of work, and had 13 before trades"
  expect lines[13] == "12 cells can't be reached"
  expect lines[14] == "9 narrow cells (*) keep A from helping B"
}
