import system { FakeLog, FakeStdout }

test "the demo shows ordinary quadrature closing in on the two stationary points" {
  var stdout = FakeStdout.new()
  code = with Console = edit stdout, Log = FakeLog.new() { main() }
  expect code == 0

  text = stdout.out.utf8_lossy()
  lines = text.lines()
  expect lines[3].starts_with("      100  -0.17641285389  -0.00015143535")
  expect lines[6].ends_with("  ..............#.............#.....................")
  expect lines[8] == "The phase stands still at [-1, 1]."
}
