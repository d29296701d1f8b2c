import system { FakeLog, FakeStdout }

test "the demo holds the part until its bad bolts are replaced" {
  var stdout = FakeStdout.new()
  code = with Console = edit stdout, Log = FakeLog.new() { main() }
  output = stdout.out.utf8_lossy()
  expect code == 0
  expect output.count("passed") == 4
  expect ["crossed", "stripped", "torque_low"].all(fault => output.count(fault) == 1)
  expect output.contains("Held: there's no passing result for rear left, rear right.")
  expect output.contains("Released.")
}
