import system { FakeLog, FakeStdout }

test "the cloth meets the tent's peak first with nothing too close, and the bead slides off" {
  var stdout = FakeStdout.new()
  code = with Console = edit stdout, Log = FakeLog.new() { main() }
  printed = stdout.out.utf8_lossy()
  expect code == 0 and not printed.contains("too close") and not printed.contains("out of budget")
  expect printed.starts_with("33.0% of the way, vertex 3 and face 12 met\n")
  expect printed.ends_with("""
    5 vertices fell all the way
    the bead got to height 0.699
    the bead got to height -0.721

    """)
}
