import system { FakeLog, FakeStdout }

test "the demo compares B with C through A" {
  var stdout = FakeStdout.new()
  code = with Console = edit stdout, Log = FakeLog.new() { main() }
  printed = stdout.out.utf8_lossy()
  expect code == 0
  expect printed.contains("  C  the    -      moon   -      over   the    waves\n")
  expect printed.contains("  rose faces a gap between moon and over\n  sea faces waves\n")
  expect printed.contains("  pale moon rose over faces moon over\n")
}
