import system { FakeLog, FakeStdout }

test "the demo prints a plan that refuses the hijack" {
  var stdout = FakeStdout.new()
  expect (with Console = edit stdout, Log = FakeLog.new() { main() }) == 0
  expect stdout.out.utf8_lossy().lines() == [
    "publish AS64500 198.18.0.0/22-23",
    "publish AS64500 198.18.3.0/24-24",
    "publish AS64500 2001:db8::/32-32",
    "publish AS64501 2001:db8:10::/47-48",
    "not held: AS64501 203.0.113.0/24",
    "forged AS64500 198.18.1.0/24 is invalid",
  ]
}
