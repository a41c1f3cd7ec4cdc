import system { FakeLog, FakeStdout }

// The two totals were worked out separately, with Python's integers.
test "the demo accepts two totals, rejects a third and refuses a fourth" {
  var stdout = FakeStdout.new()
  code = with Console = edit stdout, Log = FakeLog.new() { main() }
  expect code == 0
  expect stdout.out.utf8_lossy().lines() == [
    "sum of 25000..50000: accepted 3749012500",
    "sum_of_squares of 0..100000: accepted 4332065818350000",
    "The server loses a cent from entry 31,337.",
    "sum of 25000..50000: round 20 failed: the reply doesn't match the checksum",
    "sum of 0..10: no fresh checksum remains",
  ]
}
