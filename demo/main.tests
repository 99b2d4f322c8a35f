import system { FakeLog, FakeStdout }

test "everyone ends up with the server's world, however much they missed" {
  var stdout = FakeStdout.new()
  code = with Console = edit stdout, Log = FakeLog.new() { main() }
  printed = stdout.out.utf8_lossy()
  expect code == 0
  expect printed.contains("Seoyeon: 44 bytes since 2")
  expect printed.contains("Jiho: 4081 bytes in full")
  expect printed.ends_with("3 of 3 players have the server's world\n")
}
