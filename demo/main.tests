import system { FakeLog, FakeStdout }

test "the demo prints a best plan" {
  var stdout = FakeStdout.new()
  code = with Console = edit stdout, Log = FakeLog.new() { main() }
  expect code == 0
  printed = stdout.out.utf8_lossy()
  expect printed.starts_with("  put in red, brown, white, black\nRobin\n  take out black\n")
  expect printed.ends_with(
    "6 swaps, down from 11 in the listed order.\nNo order has fewer than 6.\n"
  )
}
