import system { FakeLog, FakeStdout }

test "the example shares the street by capacity, and lists the island" {
  var stdout = FakeStdout.new()
  with Console = edit stdout, Log = FakeLog.new() { _ = main() }
  expect stdout.out.utf8_lossy().trim() == """
    crew 0 has cells [0, 1] and a load of 3
    crew 1 has cells [2, 3, 4] and a load of 9
    out of reach: [5]
    """
}
