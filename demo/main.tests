import system { FakeLog, FakeStdout }

test "the scanner finds products, and rejects a stranger" {
  var stdout = FakeStdout.new()
  code = with Console = edit stdout, Log = FakeLog.new() { main() }
  expect code == 0
  expect stdout.out.utf8_lossy().lines() == [
    "90,000 products in 132,683 bytes",
    "11.79 bits per key",
    "0.29% of unknown names get an aisle",
    "apple no. 7: fruit",
    "cheese no. 29999: dairy",
    "umbrella: not sold here",
  ]
}
