import system { FakeLog, FakeStdout }

test "the demo fits its thermometer" {
  var stdout = FakeStdout.new()
  code = with Console = edit stdout, Log = FakeLog.new() { main() }
  expect code == 0
  expect stdout.out.utf8_lossy().contains("Order 3 fits best: 1.33, -0.36, -0.22\n")
}
