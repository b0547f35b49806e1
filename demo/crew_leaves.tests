import system { FakeLog, FakeStdout }

test "the example shares out the cells of the crew that leaves" {
  var stdout = FakeStdout.new()
  with Console = edit stdout, Log = FakeLog.new() { _ = main() }
  expect stdout.out.utf8_lossy().trim() == """
    cell 3 is forced from nobody to crew 0
    cell 4 is forced from nobody to crew 1
    cell 5 is forced from nobody to crew 1
    cell 8 is traded from crew 1 to crew 2
    loads: [4, 4, 4]
    held back by the limit: false
    """
}
