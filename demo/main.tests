import system { FakeLog, FakeStdout }

test "the map shows as many cells as the demo reports, and the descents meet at the fork" {
  var stdout = FakeStdout.new()
  code = with Console = edit stdout, Log = FakeLog.new() { main() }
  expect code == 0

  printed = stdout.out.utf8_lossy()
  lines = printed.lines()
  expect lines[..height].sum(line => line.count("#") + line.count("P")) == 116
  expect lines[height].starts_with("116 cells")
  expect printed.ends_with("meet at (31, 19) (X).\n")
}
