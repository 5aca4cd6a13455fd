import system { FakeLog, FakeStdout }

test "the wear is found, though the pump's average draw has gone down" {
  var stdout = FakeStdout.new()
  code = with Console = edit stdout, Log = FakeLog.new() { main() }
  report = stdout.out.utf8_lossy()
  expect code == 0
  expect report.contains("When new: 14.28 kW") and report.contains("A year later: 12.67 kW")
  expect report.contains("  4.0% worse\n")
}
