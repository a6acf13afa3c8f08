import system { FakeLog, FakeStdout }

test "the demo releases most of its frames, and still finds its message" {
  var stdout = FakeStdout.new()
  code = with Console = edit stdout, Log = FakeLog.new() { main() }
  expect code == 0
  expect stdout.out.utf8_lossy() == "before: 200 frames\nafter: 20 frames\nmessage 5000\n"
}
