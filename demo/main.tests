import system { FakeLog, FakeStdout }

test "both fingers keep their numbers, and the dust gets none" {
  var stdout = FakeStdout.new()
  code = with Console = edit stdout, Log = FakeLog.new() { main() }
  expect code == 0

  printed = stdout.out.utf8_lossy()
  expect printed.count("is down") == 2
  expect printed.contains("frame 6: finger 1 is seen at (71, 49)\n")
  expect printed.ends_with("""
    frame 9: finger 2 is up, having moved 51 in frames 1 to 6
    at the end: finger 1 is up, having moved 91 in frames 0 to 9

    """)
}
