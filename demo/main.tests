import system { FakeLog, FakeStdout }

test "the demo marks the spike, and counts what arrives during the pan" {
  var stdout = FakeStdout.new()
  code = with Console = edit stdout, Log = FakeLog.new() { main() }
  expect code == 0
  printed = stdout.out.utf8_lossy()
  expect printed.contains("web went above the chart, to 900")
  expect printed.contains("35s to 95s, inspecting, 140 unseen")
  expect printed.contains("131s to 191s, following, 0 unseen")
}
