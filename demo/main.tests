import system { FakeLog, FakeStdout }

test "the backup's rhythm is found on its fifth run, and its silence is counted" {
  var stdout = FakeStdout.new()
  code = with Console = edit stdout, Log = FakeLog.new() { main() }
  expect code == 0

  output = stdout.out.utf8_lossy()
  lines = output.lines()
  expect lines[4] == "day 1 at 19:59  no rhythm yet"
  expect lines[5] == "day 2 at 02:00  every 6.0 h, missed 0 of 5, next on day 2 at 07:59"
  expect lines.last() == "day 4 at 18:00  every 6.0 h, missed 4 of 15, next on day 4 at 19:59"
}
