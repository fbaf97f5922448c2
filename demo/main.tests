import system { FakeLog, FakeStdout }

test "the demo prints what it stored" {
  var stdout = FakeStdout.new()
  code = with Console = edit stdout, Log = FakeLog.new() { main() }
  expect code == 0
  expect stdout.out.utf8_lossy().lines() == [
    "7 sizes take 16 bytes, instead of 28",
    "record 2 has 70000 bytes",
    "the last five have [3, 19500000, 512, 41, 300]",
    "a truncated copy is rejected: the lengths call for 13 data bytes, not 12",
  ]
}
