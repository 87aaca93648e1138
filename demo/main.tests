import system { FakeLog, FakeStdout }

test "the cloth meets the tent's peak first, and comes to rest with nothing too close" {
  var stdout = FakeStdout.new()
  code = with Console = edit stdout, Log = FakeLog.new() { main() }
  printed = stdout.out.utf8_lossy()
  expect code == 0 and not printed.contains("too close")
  expect printed.starts_with("moved 33.0% of the way, until vertex 3 and face 12 met\n")
  expect printed.ends_with("moved 100.0% of the way, and came to rest\n")
}
