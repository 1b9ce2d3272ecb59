import system { FakeStdout }

test "the hand reaches its target" {
  var stdout = FakeStdout.new()
  with Console = edit stdout { main() }
  expect stdout.out.utf8_lossy().ends_with("the hand is at (0.2000, 0.5000)\n")
}
