import system { FakeLog, FakeStdout }

test "the bloom and the leaf are a line each" {
  var stdout = FakeStdout.new()
  code = with Console = edit stdout, Log = FakeLog.new() { main() }
  svg = stdout.out.utf8_lossy()
  expect code == 0 and svg.starts_with("<svg ") and svg.count("<polyline ") == 2
}
