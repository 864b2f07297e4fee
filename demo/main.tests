import system { FakeEnv, FakeLog, FakeStdout }

test "the sample is recognized as an Amex number" {
  var stdout = FakeStdout.new()
  code = with Console = edit stdout, Log = FakeLog.new(), Env = FakeEnv.new() { main() }
  printed = stdout.out.utf8_lossy()
  lines = printed.lines()
  expect code == 0 and lines.size == 16
  expect lines[1] == "3                        incomplete  0467        Amex? Diners?"
  expect lines[14] == "3782 822463 1000         incomplete  5           Amex"
  expect lines[15] == "3782 822463 10005        complete                Amex"
}
