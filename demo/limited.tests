import system { FakeLog, FakeStdout }

test "the demo of a time limit prints what the README shows" {
  var stdout = FakeStdout.new()
  code = with Console = edit stdout, Log = FakeLog.new() { main() }
  expect code == 0
  expect stdout.out.utf8_lossy().lines() == [
    "9 minutes: home > item > cart > paid",
    "10 minutes: home > cart > item > cart > paid",
    "Can't cover home > cart > paid: it contains an impossible sequence",
    "Can't cover item > cart > item: the quickest walk through it takes 12",
  ]
}
