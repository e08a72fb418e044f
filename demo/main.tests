import system { FakeLog, FakeStdout }

test "the demo finds each formula's fault, and clears its mended form" {
  var stdout = FakeStdout.new()
  code = with Console = edit stdout, Log = FakeLog.new() { main() }
  lines = stdout.out.utf8_lossy().lines().map(line => Text(line.trim()))
  expect code == 0
  expect lines.has("sqrt(x*x + y*y): may be infinite")
  expect lines.has("the same by way of F64: always finite")
  expect lines.has("rise / (end - start): may be infinite or NaN")
  expect lines.has("the same if end - start > 0: always finite")
  expect lines.has("\{[0.01, 1]}")
}
