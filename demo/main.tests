import system { FakeLog, FakeStdout }

test "the demo finds the stale read, and how fragile the degraded store is" {
  var stdout = FakeStdout.new()
  with Console = edit stdout, Log = FakeLog.new() { main() }
  expect stdout.out.utf8_lossy().lines()[1..] == [
    "  There are 27 smallest groups, such as east1 east2 north1 north2.",
    "  Writes survive any 3 losses.",
    "If reads need any one site:",
    "  A read of east1 east2 can miss a write to north1 north2 west1 west2.",
    "If reads need the dual of writes:",
    "  Every read sees the last write.",
    "With north1, north2 and east3 down, writes need 2 of (2 of (east1, east2), 2 of (west1, west2, west3)).",
    "  They can be stopped by one loss.",
  ]
}
