import system { FakeLog, FakeStdout }

test "the panel ends with the most wanted articles, and the pin" {
  var stdout = FakeStdout.new()
  code = with Console = edit stdout, Log = FakeLog.new() { main() }
  expect code == 0
  expect stdout.out.contains("Visit 3000: Reset password | Track an order | Refunds | Contact us\n")
}
