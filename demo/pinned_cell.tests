import system { FakeLog, FakeStdout }

test "the example leaves the pinned cell with its crew" {
  var stdout = FakeStdout.new()
  with Console = edit stdout, Log = FakeLog.new() { _ = main() }
  expect stdout.out.utf8_lossy().trim() == """
    crew 0 has cells [0, 1, 2, 3]
    crew 1 has cells [4, 5]
    """
}
