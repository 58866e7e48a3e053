import system { FakeLog, FakeStdout }

test "it prints what README.md shows" {
  var stdout = FakeStdout.new()
  code = with Console = edit stdout, Log = FakeLog.new() { main() }
  expect code == 0
  expect stdout.out.utf8_lossy().trim_end() == """
    to 10 with 100: promises 110
    to 20 with 2: promises 110
    to 110 with 2: promises 112
    """
}
