import system { FakeLog, FakeStdout }

test "every subscriber catches up after the rush" {
  var stdout = FakeStdout.new()
  code = with Console = edit stdout, Log = FakeLog.new() { main() }
  output = stdout.out.utf8_lossy()
  expect code == 0 and output.contains("\n    80       0       0       0\n")
  expect output.count("has 500 of 500 stations right") == 3
}
