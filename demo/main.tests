import system { FakeLog, FakeStdout }

test "Life ends up repeating, and the fire burns out" {
  var stdout = FakeStdout.new()
  code = with Console = edit stdout, Log = FakeLog.new() { main() }
  printed = stdout.out.utf8_lossy()
  expect code == 0
  expect printed.lines().filter(line => line.starts_with("At generation"))
    == ["At generation 47, it repeats every 15 steps", "At generation 34, it has frozen"]
}
