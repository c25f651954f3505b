import system { FakeLog, FakeStdout }

test "the demo marks the spike, counts what arrives during the pan, and reports the dead feed" {
  var stdout = FakeStdout.new()
  code = with Console = edit stdout, Log = FakeLog.new() { main() }
  expect code == 0
  printed = stdout.out.utf8_lossy()
  expect printed.contains("web went above the chart, to 900")
  expect printed.contains("35s to 95s, inspecting, 140 unseen")
  expect printed.contains("131s to 191s, following, 0 unseen")
  expect printed.contains(
    "156s to 216s, following, 0 unseen\n       batch has been stale since 191s"
  )
  expect printed.count("stale") == 1
}
