import system { FakeLog, FakeStdout }

test "the bookcase comes from one sheet, apart from a rail that's too long" {
  var stdout = FakeStdout.new()
  _ = with Console = edit stdout, Log = FakeLog.new() { main() }
  printed = stdout.out.utf8_lossy()
  expect printed.count("Take one") == 1 and printed.count("shelf:") == 4
  expect printed.ends_with("= 2976800\nNot placed: 1 rail (too_large)\n")
}
