import system { FakeLog, FakeStdout }

test "the demo prints its feed, its events and its story" {
  var stdout = FakeStdout.new()
  code = with Console = edit stdout, Log = FakeLog.new() { main() }
  expect code == 0
  expect stdout.out.utf8_lossy().lines() == [
    "Your order has been sent out.",
    "Two photos have been tagged.",
    "Your password has been reset.",
    "Ann picked you up.",
    "You were picked up by Ann.",
    "Ann just joined.",
    "The train doesn't stop, and she's running away, and she's lied to him.",
    "The train didn't stop, and she was running away, and she'd lied to him.",
  ]
}
