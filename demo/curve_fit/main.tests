import system { FakeStdout }

// The readings are within 0.3 degrees of 20 + 70 exp(-t / 10).
test "the fit finds the curve behind the readings" {
  var stdout = FakeStdout.new()
  with Console = edit stdout { main() }
  expect stdout.out.utf8_lossy().ends_with("error of 0.079:\n20.1 + 70.0 exp(-t / 10.0)\n")
}
