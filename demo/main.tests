import system { FakeLog, FakeStdout }

test "the sea chest is possibly, but not certainly, from the 18th century" {
  var stdout = FakeStdout.new()
  code = with Console = edit stdout, Log = FakeLog.new() { main() }
  expect code == 0
  output = stdout.out.utf8_lossy()
  expect output.contains("certainly in the 18th century:\n  Delft tulip vase\n  Silver teapot\n\n")
  expect output.contains("possibly in the 18th century:\n  Whaler's sea chest\n")
  expect output.ends_with("\"before 1850\" conflicts with \"about 1860\"\n")
}
