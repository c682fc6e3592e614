import system { FakeLog, FakeStdout }

test "the demo prints what the README shows" {
  var stdout = FakeStdout.new()
  code = with Console = edit stdout, Log = FakeLog.new() { main() }
  expect code == 0
  expect stdout.out.utf8_lossy().lines() == [
    "Run home > cart > item > cart > item > cart > paid",
    "  covers home > cart > item",
    "  covers cart > item > cart",
    "  covers item > cart > item",
    "  covers item > cart > paid",
    "Can't cover home > cart > paid: it contains an impossible sequence",
  ]
}
